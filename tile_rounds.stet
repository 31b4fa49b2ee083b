// Inserts a tile's sites in rounds, by deterministic reservations, as rounds.stet does for a
// triangulation that threads share. A tile's triangles all have one owner, so nothing is posted,
// and a round's insertions run side by side in vectors.
//
// 1. Locate: each lane walks toward its next site, until it's on a triangle that would be replaced.
// 2. Explore: the lanes that arrived find the rest of their cavities, and the borders of those.
// 3. Judge: each claims its cavity and its neighbours, and the highest site wins
//    (tile_claims.stet).
// 4. Apply: those that lost nowhere fill their cavities and move on. The others try again.
//
// Each step works through queues with a column for each field, and packs its results into other
// queues. So it doesn't branch on what it finds, which is where one insertion at a time is slow.

part of tile

const max_lanes = 64
const fewest_lanes = 8
const usual_lane_size = 32  // Lanes that are any closer often want the same triangles.
const steps_per_round = 3   // A lane that needs more walks on in the next round.

// A cavity has about six borders. If one alone outgrows queues of this size, the tile gives up.
const max_borders = 2048

// It also gives up if there are far more rounds than sites, and so before a claim could overflow.
const max_rounds = 1 << 16

// A lane has its next site, and its last one.
type Lane = u32

fn lane(site: Int, last: Int) -> Lane {
  require 0 <= site < site_room, 0 <= last < site_room

  Lane(last << 18 | site)
}

inline fn is_last(lane: Lane) -> Bool { site_of(lane) == lane >> 18 }
inline fn advanced(lane: Lane) -> Lane { (lane >> 18) << 18 | (site_of(lane) + 1) }

type LaneColumn = [u32; max_lanes + rows.width]

// Some lanes, each with a link to the triangle that it's on.
type Walks {
  lanes: LaneColumn = [0; max_lanes + rows.width],
  links: LaneColumn = [0; max_lanes + rows.width],
}

type Column = [u32; max_borders + rows.width]

// Edges on the border of a cavity, as far as it has been explored. Each may become the first side
// of a new triangle, whose third corner is the site.
type Borders {
  links: Column = [0; max_borders + rows.width],  // The edge's start, and the triangle outside it.
  sites: Column = [0; max_borders + rows.width],  // The edge's end, and the site that's going in.
  slots: Column = [0; max_borders + rows.width],  // The new triangle, and the one before it.
}

type BorderRow { links: Row, sites: Row, slots: Row }

inline fn sites_word(end: u32, site: u32) -> u32 { site_of(end) << 18 | site_of(site) }
inline fn end_of(sites: u32) -> u32 { sites >> 18 }

inline fn slots_word(own: u32, previous: u32) -> u32 { own << 17 | previous }
inline fn own_slot(slots: u32) -> u32 { slots >> 17 }
inline fn previous_slot(slots: u32) -> u32 { slots & 0x7fff }

inline fn Borders.row_at(self, at: Size) -> BorderRow {
  BorderRow { links: load(@links, at), sites: load(@sites, at), slots: load(@slots, at) }
}

inline fn Borders.pack(edit self, at: Size, borders: BorderRow, chosen: Mask) {
  pack(edit @links, at, borders.links, chosen)
  pack(edit @sites, at, borders.sites, chosen)
  pack(edit @slots, at, borders.slots, chosen)
}

inline fn Borders.set(edit self, at: Size, link: Link, sites: u32, slots: u32) {
  (@links[at], @sites[at], @slots[at]) = (link, sites, slots)
}

// How many borders are in each of the queues of these names.
type Counts { crossed: Size = 0, kept: Size = 0, doubtful: Size = 0 }

type Rounds {
  walking: Walks = Walks {},
  arrived: Walks = Walks {},
  crossed: Borders = Borders {},  // The triangle outside each of these is in the cavity too.
  kept: Borders = Borders {},  // These are borders of the whole cavity.
  doubtful: Borders = Borders {},  // Floats couldn't tell which kind these are.
  far_links: Column = [0; max_borders + rows.width],  // The last side beyond each crossed border.
  losers: Column = [0; max_borders + rows.width],
  patches: [Column; 4] = [[0; max_borders + rows.width]; 4],
  number: u32 = 0,
}

// Inserts the sites from coarse to fine. Each level is cut into lanes, which start as room is made
// for them. Returns false if it gave up.
fn Tile.insert_all(edit self) -> Bool {
  @start_lane(0, lane(0, 0))
  var busy = @run_round(1) else return false
  var first = 1
  for level in reverse 0..(@site_count - 1).bit_width() {
    end = @site_count.ceil_div(1 << level)
    size = end - first
    lanes = min((size / usual_lane_size).clamp(fewest_lanes, max_lanes), size / 4 + 1)
    span = size.ceil_div(lanes)
    for site in first..end by span {
      while busy >= lanes { busy = @run_round(busy) else return false }
      @start_lane(busy, lane(site, min(site + span, end) - 1))
      busy += 1
    }

    first = end
  }

  while busy > 0 { busy = @run_round(busy) else return false }
  true
}

// Each level is twice as long as the last, so half of a site's number is a coarser one that's near
// it. The lane starts at such a site, once it's found one that's in already.
fn Tile.start_lane(edit self, at: Size, lane: Lane) {
  var near = Int(site_of(lane)) / 2
  while near > 0 and @words[2 * near * words_per_slot] == 0 { near /= 2 }
  slot = if near > 0 { 2 * near } else { @frame_slot() }
  @rounds.walking.lanes[at] = lane
  @rounds.walking.links[at] = link_to(u32(slot * words_per_slot), 0)
}

// Returns how many lanes are still busy, or none to give up.
simd fn Tile.run_round(edit self, busy: Size) -> Size? {
  require busy <= max_lanes

  simd.enable_gathers()
  simd512.enable()
  if @rounds.number >= max_rounds { return none }
  @rounds.number += 1
  (walking, arrived) = @locate(busy)
  var racing = arrived
  loop {
    if @explore(racing) is some(counts) {
      @judge(racing, counts)
      @apply(counts.kept)
      return @move_lanes_on(walking, arrived)
    }

    // The cavities don't all fit in the queues, so only the first one goes ahead.
    if racing == 1 { return none }
    for i in 1..racing {
      mark_lost(edit @words, @rounds.arrived.lanes[i], @rounds.number)
    }

    racing = 1
  }
}

// The links of a row of triangles.
inline fn Tile.sides(self, links: Row) -> (Row, Row, Row) {
  (
    row(k => @words[slot_of(links[k]) * words_per_slot]),
    row(k => @words[slot_of(links[k]) * words_per_slot + 1]),
    row(k => @words[slot_of(links[k]) * words_per_slot + 2]),
  )
}

// Returns how many lanes are still walking, and how many have arrived.
inline fn Tile.locate(edit self, busy: Size) -> (Size, Size) {
  var walking = busy, arrived: Size = 0
  for _ in 0..steps_per_round {
    var moved: Size = 0
    for at in 0..walking by rows.width {
      (lanes, links) = (load(@rounds.walking.lanes, at), load(@rounds.walking.links, at))
      (first, second, third) = @sides(links)
      (p, a, b, c) = (@spots_of(lanes), @spots_of(first), @spots_of(second), @spots_of(third))
      next = row(k => {
        (u, v, w) = (offset(a[k], p[k]), offset(b[k], p[k]), offset(c[k], p[k]))
        next_link(u, v, w, links[k], (first[k], second[k], third[k]))
      })

      live = rows.first(walking - at)
      moves = bitmask_x16(k => next[k] != links[k]) & live
      @rounds.walking.pack(moved, lanes, next, moves)
      moved += moves.count_ones()
      @rounds.arrived.pack(arrived, lanes, links, live & ~moves)
      arrived += (live & ~moves).count_ones()
    }

    walking = moved
  }

  (walking, arrived)
}

// A walk crosses any edge that has the site beyond it, and stops early in any circle that clearly
// holds the site. This takes the offsets from the site to the corners of the triangle `here`.
inline fn next_link(
  u: Offset,
  v: Offset,
  w: Offset,
  here: Link,
  sides: (Link, Link, Link),
) -> Link {
  depth = rows.circle_depth(u, v, w)
  past_third = if rows.turns_right(w, u) { sides.2 } else { here }
  past_second = if rows.turns_right(v, w) { sides.1 } else { past_third }
  past_any = if rows.turns_right(u, v) { sides.0 } else { past_second }
  if depth.value > depth.error { here } else { past_any }
}

inline fn Walks.pack(edit self, at: Size, lanes: Row, links: Row, chosen: Mask) {
  pack(edit @lanes, at, lanes, chosen)
  pack(edit @links, at, links, chosen)
}

// Grows all of the cavities at once, a layer at a time. A cavity's triangles form a tree, so that
// needs no marks. Returns none if they outgrow the queues.
inline fn Tile.explore(edit self, arrived: Size) -> Counts? {
  var counts = Counts {}, done: Size = 0
  for at in 0..arrived by rows.width { @probe_roots(at, rows.first(arrived - at), edit counts) }
  loop {
    if counts.doubtful > 0 { counts = @settle_doubts(counts) }
    end = counts.crossed
    if done == end { return counts }
    if end + max(3 * arrived, 2 * (end - done)) > max_borders { return none }
    for at in done..end by rows.width { @probe_beyond(at, rows.first(end - at), edit counts) }
    done = end
  }
}

// A cavity starts as the triangle that its lane is on. Its three borders get that triangle's slot
// and the site's own two.
//
// Here and below, everything is fetched before anything is queued, since a gather waits for the
// stores that come before it.
inline fn Tile.probe_roots(edit self, at: Size, live: Mask, edit counts: Counts) {
  (lanes, roots) = (load(@rounds.arrived.lanes, at), load(@rounds.arrived.links, at))
  (first, second, third) = @sides(roots)
  (far_1, far_2, far_3) = (@far_links(first), @far_links(second), @far_links(third))
  (p, a, b, c) = (@spots_of(lanes), @spots_of(first), @spots_of(second), @spots_of(third))
  (apex_1, apex_2, apex_3) = (@spots_of(far_1), @spots_of(far_2), @spots_of(far_3))
  side_1 = BorderRow {
    links: first,
    sites: row(k => sites_word(second[k], lanes[k])),
    slots: row(k => slots_word(slot_of(roots[k]), 2 * site_of(lanes[k]) + 1)),
  }

  side_2 = BorderRow {
    links: second,
    sites: row(k => sites_word(third[k], lanes[k])),
    slots: row(k => slots_word(2 * site_of(lanes[k]), slot_of(roots[k]))),
  }

  side_3 = BorderRow {
    links: third,
    sites: row(k => sites_word(first[k], lanes[k])),
    slots: row(k => slots_word(2 * site_of(lanes[k]) + 1, 2 * site_of(lanes[k]))),
  }

  @probe(side_1, far_1, (b, a, apex_1, p), live, edit counts)
  @probe(side_2, far_2, (c, b, apex_2, p), live, edit counts)
  @probe(side_3, far_3, (a, c, apex_3, p), live, edit counts)
}

// Replaces each crossed border with the other two sides of the triangle beyond it. The first gets
// that triangle's slot, and the second keeps the border's, which the next border refers to.
inline fn Tile.probe_beyond(edit self, at: Size, live: Mask, edit counts: Counts) {
  BorderRow { links, sites, slots } = @rounds.crossed.row_at(at)
  (first, second) = (row(k => @words[edge_after(links[k])]), load(@rounds.far_links, at))
  (far_2, far_1) = (@far_links(second), @far_links(first))
  (p, start, middle) = (@spots_of(sites), @spots_of(links), @spots_of(second))
  (apex_2, apex_1) = (@spots_of(far_2), @spots_of(far_1))
  end = @spots_of(row(k => end_of(sites[k])))
  side_2 = BorderRow {
    links: second,
    sites,
    slots: row(k => slots_word(own_slot(slots[k]), slot_of(links[k]))),
  }

  side_1 = BorderRow {
    links: first,
    sites: row(k => sites_word(second[k], sites[k])),
    slots: row(k => slots_word(slot_of(links[k]), previous_slot(slots[k]))),
  }

  @probe(side_2, far_2, (end, middle, apex_2, p), live, edit counts)
  @probe(side_1, far_1, (middle, start, apex_1, p), live, edit counts)
}

// The links that start at the far corners of the linked triangles.
inline fn Tile.far_links(self, links: Row) -> Row { row(k => @words[edge_before(links[k])]) }

// Tests whether p is in the circle of the triangle outside each border, and queues the border.
// `spots` has that triangle's corners, counterclockwise from the border's end, and then p.
inline fn Tile.probe(
  edit self,
  borders: BorderRow,
  far: Row,
  spots: (Spots, Spots, Spots, Spots),
  live: Mask,
  edit counts: Counts,
) {
  (inside, outside) = test_circles(spots.0, spots.1, spots.2, spots.3, live)
  doubtful = live & ~(inside | outside)
  if doubtful != 0 {
    @rounds.doubtful.pack(counts.doubtful, borders, doubtful)
    counts.doubtful += doubtful.count_ones()
  }

  @rounds.crossed.pack(counts.crossed, borders, inside)
  pack(edit @rounds.far_links, counts.crossed, far, inside)
  counts.crossed += inside.count_ones()
  @rounds.kept.pack(counts.kept, borders, outside)
  counts.kept += outside.count_ones()
}

// Returns where p is surely inside the circle through a, b and c, and where it's surely outside.
inline fn test_circles(a: Spots, b: Spots, c: Spots, p: Spots, live: Mask) -> (Mask, Mask) {
  claim every k in 0..rows.width {
    if has_bit(result.0, k) { has_bit(live, k) and is_sure(a[k], b[k], c[k], p[k], true) }
  }

  claim every k in 0..rows.width {
    if has_bit(result.1, k) { has_bit(live, k) and is_sure(a[k], b[k], c[k], p[k], false) }
  }

  var depth = [F32(0); rows.width], error = [F32(0); rows.width]
  for k in 0..rows.width {
    invariant every j in 0..k {
      identical(
        rows.Estimate { value: depth[j], error: error[j] },
        depth_at(a[j], b[j], c[j], p[j]),
      )
    }

    estimate = depth_at(a[k], b[k], c[k], p[k])
    (depth[k], error[k]) = (estimate.value, estimate.error)
  }

  inside = bitmask_x16(k => depth[k] > error[k]) & live
  outside = bitmask_x16(k => depth[k] < -error[k]) & live
  unclear = live & ~(inside | outside)
  if unclear == 0 { return (inside, outside) }

  // On a grid, about one test in ten is a tie, and its points are close together.
  near = unclear & bitmask_x16(k => rows.Estimate { value: depth[k], error: error[k] }.is_small())
  is_inside = test_near_circles(a, b, c, p)
  (inside | (near & is_inside), outside | (near & ~is_inside))
}

inline fn test_near_circles(a: Spots, b: Spots, c: Spots, p: Spots) -> Mask {
  claim every k in 0..rows.width { has_bit(result, k) == is_near_inside(a[k], b[k], c[k], p[k]) }

  // Making the mask in this loop too makes a grid take a tenth longer.
  var answers = [u32(0); rows.width]
  for k in 0..rows.width {
    invariant every j in 0..k { (answers[j] != 0) == is_near_inside(a[j], b[j], c[j], p[j]) }

    answers[k] = u32(is_near_inside(a[k], b[k], c[k], p[k]))
  }

  bitmask_x16(k => answers[k] != 0)
}

inline fn depth_at(a: Spot, b: Spot, c: Spot, p: Spot) -> rows.Estimate {
  rows.circle_depth(offset(a, p), offset(b, p), offset(c, p))
}

inline fn is_near_inside(a: Spot, b: Spot, c: Spot, p: Spot) -> Bool {
  rows.near_in_circle(offset(a, p), offset(b, p), offset(c, p))
}

// Moves each doubtful border to its proper queue, by the exact test and its rule for ties.
fn Tile.settle_doubts(edit self, counts: Counts) -> Counts {
  var crossed = counts.crossed, kept = counts.kept
  for i in 0..counts.doubtful {
    (link, sites, slots) =
      (@rounds.doubtful.links[i], @rounds.doubtful.sites[i], @rounds.doubtful.slots[i])
    far = @words[edge_before(link)]
    (start, end) = (@point_of(link), @point_of(end_of(sites)))
    is_inside = geometry.in_circle(end, start, @point_of(far), @point_of(sites))

    // Both queues are written and one is kept, since a branch here would be hard to predict.
    @rounds.crossed.set(crossed, link, sites, slots)
    @rounds.far_links[crossed] = far
    @rounds.kept.set(kept, link, sites, slots)
    crossed += Int(is_inside)
    kept += Int(not is_inside)
  }

  Counts { crossed, kept }
}

// Each of a winner's borders makes two pairs of links, and the links of a pair lead to each other.
// One pair is along the border, and one runs between the site and the border's start.
inline fn Tile.apply(edit self, border_count: Size) {
  var count: Size = 0
  round = @rounds.number
  for at in 0..border_count by rows.width {
    BorderRow { links, sites, slots } = @rounds.kept.row_at(at)
    lost_in = @lost_rounds(sites)
    won = bitmask_x16(k => lost_in[k] != round) & rows.first(border_count - at)
    back = row(k => link_to(own_slot(slots[k]) * words_per_slot, end_of(sites[k])))
    from_site = row(k => link_to(previous_slot(slots[k]) * words_per_slot + 1, site_of(sites[k])))
    to_site = row(k => link_to(own_slot(slots[k]) * words_per_slot + 2, site_of(links[k])))
    pack(edit @rounds.patches[0], count, links, won)
    pack(edit @rounds.patches[1], count, back, won)
    pack(edit @rounds.patches[2], count, from_site, won)
    pack(edit @rounds.patches[3], count, to_site, won)
    count += won.count_ones()
  }

  for i in 0..count {
    (out, back) = (@rounds.patches[0][i], @rounds.patches[1][i])
    (from_site, to_site) = (@rounds.patches[2][i], @rounds.patches[3][i])
    @words[edge_of(back)] = out
    @words[edge_of(to_site)] = from_site
    @words[edge_of(from_site)] = to_site
    @words[edge_of(out)] = back
  }
}

// Puts the lanes that arrived back among those that are walking, unless they've finished.
inline fn Tile.move_lanes_on(edit self, walking: Size, arrived: Size) -> Size {
  var busy = walking
  round = @rounds.number
  for at in 0..arrived by rows.width {
    (lanes, links) = (load(@rounds.arrived.lanes, at), load(@rounds.arrived.links, at))
    lost_in = @lost_rounds(lanes)
    next = row(k => if lost_in[k] == round { lanes[k] } else { advanced(lanes[k]) })
    go_on =
      bitmask_x16(k => (lost_in[k] == round) | (not is_last(lanes[k]))) & rows.first(arrived - at)
    @rounds.walking.pack(busy, next, links, go_on)
    busy += go_on.count_ones()
  }

  busy
}
