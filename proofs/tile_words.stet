// Proves that what a tile packs into a word comes out unchanged, even when the tile is full.

part of tile

// These cover a full tile's sites, its frame's corners, and the triangles of both.
type AnySite = u32 where it < max_sites + 4
type AnySlot = u32 where it < 2 * max_sites + 4
type Side = u32 where it < 3

// The first claim says that a tile has room for them.
pub proof fn links_unpack(slot: AnySlot, side: Side, origin: AnySite, tile: Tile) {
  claim origin < tile.spots.size and (slot + 1) * words_per_slot <= tile.words.size

  spec (start, edge) = (slot * words_per_slot, slot * words_per_slot + side)
  claim edge << 15 <= Link.max_value()
  claim edge_of(link_to(edge, origin)) == edge and slot_of(link_to(edge, origin)) == slot
  claim site_of(link_to(edge, origin)) == origin
  claim edge_after(link_to(edge, origin)) == start + (side + 1) % 3
  claim edge_before(link_to(edge, origin)) == start + (side + 2) % 3
  claim edge_of(link_to(edge, origin)) | claim_word == start + 3
}

pub proof fn lanes_unpack(site: AnySite, last: AnySite) {
  claim last << 18 <= Lane.max_value()
  claim site_of(lane(site, last)) == site and is_last(lane(site, last)) == (site == last)
  claim if site < last { advanced(lane(site, last)) == lane(site + 1, last) }
}

// The sites are taken from words that may have anything in their other bits.
pub proof fn borders_unpack(end: u32, site: u32, own: AnySlot, previous: AnySlot) {
  claim site_of(end) << 18 <= u32.max_value() and own << 17 <= u32.max_value()
  claim end_of(sites_word(end, site)) == site_of(end)
  claim site_of(sites_word(end, site)) == site_of(site)
  claim own_slot(slots_word(own, previous)) == own
  claim previous_slot(slots_word(own, previous)) == previous
}

pub proof fn claims_unpack(round: u32, site: AnySite, other: AnySite) {
  require round <= max_rounds

  claim round << 14 <= u32.max_value()
  claim round_of(claim_of(round, site)) == round and site_of(claim_of(round, site)) == site
  claim (claim_of(round, site) < claim_of(round, other)) == (site < other)
  claim loss_word(claim_of(round, site)) == 2 * site * words_per_slot + 3
}

pub proof fn spots_unpack(x: i32, y: i32) {
  require -1 <= x <= 1 << 23, -1 <= y <= 1 << 23

  claim identical(x_of(spot_at(x, y)), F32(x)) and identical(y_of(spot_at(x, y)), F32(y))
}
