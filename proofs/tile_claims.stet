// The terms in which a tile's judging is proved.

part of tile

const slot_room = 2 * site_room

type SlotNumber = Int where 0 <= it < slot_room
type SiteNumber = Int where 0 <= it < site_room

// What judging supposes: the round is new, the triangles that are wanted exist, and the sites that
// want them aren't in yet.
spec fn Tile.can_be_judged(self, arrived: Size, counts: Counts) -> Bool {
  @rounds.number <= max_rounds
    and (every slot in 0..slot_room {
      is_empty(@words, slot) or round_of(claim_on(@words, slot)) != @rounds.number
    })
    and can_all_bid(@words, @rounds.arrived.links, @rounds.arrived.lanes, arrived)
    and can_all_bid(@words, @rounds.crossed.links, @rounds.crossed.sites, counts.crossed)
    and can_all_bid(@words, @rounds.kept.links, @rounds.kept.sites, counts.kept)
}

// Says whether the triangle in a slot was found to be in a site's cavity.
spec fn Tile.replaces(
  self,
  arrived: Size,
  counts: Counts,
  site: SiteNumber,
  slot: SlotNumber,
) -> Bool {
  is_queued(@rounds.arrived.links, @rounds.arrived.lanes, arrived, site, slot)
    or is_queued(@rounds.crossed.links, @rounds.crossed.sites, counts.crossed, site, slot)
}

// Says whether it was found to be beside the cavity.
spec fn Tile.borders(self, counts: Counts, site: SiteNumber, slot: SlotNumber) -> Bool {
  is_queued(@rounds.kept.links, @rounds.kept.sites, counts.kept, site, slot)
}

spec fn is_queued(links: [u32], sites: [u32], count: Size, site: Int, slot: Int) -> Bool {
  count <= links.size
    and count <= sites.size
    and any i in 0..count { slot_of(links[i]) == slot and site_of(sites[i]) == site }
}

spec fn claim_on(words: Words, slot: SlotNumber) -> u32 {
  words[slot * words_per_slot + claim_word]
}

// A real triangle's links are never both 0, since they start at different sites.
spec fn is_empty(words: Words, slot: SlotNumber) -> Bool {
  words[slot * words_per_slot] == 0 and words[slot * words_per_slot + 1] == 0
}

spec fn is_waiting(words: Words, site: SiteNumber) -> Bool { is_empty(words, 2 * site) }

spec fn has_lost(words: Words, site: SiteNumber, round: u32) -> Bool {
  round_of(claim_on(words, 2 * site)) == round
}

spec fn can_bid(words: Words, slot: SlotNumber, site: SiteNumber) -> Bool {
  is_waiting(words, site) and not is_empty(words, slot)
}

spec fn can_all_bid(words: Words, links: [u32], sites: [u32], count: Size) -> Bool {
  count <= links.size
    and count <= sites.size
    and every i in 0..count { can_bid(words, slot_of(links[i]), site_of(sites[i])) }
}

// Says whether this round's claims are all for waiting sites, so that no loss overwrites one.
spec fn is_sound(words: Words, round: u32) -> Bool {
  round <= max_rounds and every slot in 0..slot_room {
    held = claim_on(words, slot)
    is_empty(words, slot) or round_of(held) != round or is_waiting(words, site_of(held))
  }
}

// Says whether a site holds a slot, or has lost it to a higher one.
spec fn is_staked(words: Words, slot: SlotNumber, site: SiteNumber, round: u32) -> Bool {
  held = claim_on(words, slot)
  round_of(held) == round
    and (site_of(held) == site or (site_of(held) > site and has_lost(words, site, round)))
}

// Says whether `words` keeps the triangles, losses and stakes of `earlier`.
spec fn follows(words: Words, earlier: Words, round: u32) -> Bool {
  is_sound(words, round)
    and (every slot in 0..slot_room { is_empty(words, slot) == is_empty(earlier, slot) })
    and (every site in 0..site_room {
      if is_waiting(earlier, site) and has_lost(earlier, site, round) {
        has_lost(words, site, round)
      }
    })
    and every slot in 0..slot_room {
      every site in 0..site_room {
        if can_bid(earlier, slot, site) and is_staked(earlier, slot, site, round) {
          is_staked(words, slot, site, round)
        }
      }
    }
}

// Says whether a border's neighbour is held by no other site, or the lower of the two is a loser.
spec fn is_settled(words: Words, link: Link, site: u32, round: u32, losers: [u32]) -> Bool {
  held = claim_on(words, slot_of(link))
  round_of(held) != round
    or site_of(held) == site_of(site)
    or losers.has(min(site_of(held), site_of(site)))
}
