// Judges a tile's round: of the sites that want the same triangle, the highest wins.

part of tile

// A claim is the round's number above the site's, so those of earlier rounds need no clearing.
inline fn claim_of(round: u32, site: u32) -> u32 { round << 14 | site_of(site) }
inline fn round_of(word: u32) -> u32 { word >> 14 }

// A claim on a neighbour only has to keep it from being replaced, since two insertions that share a
// neighbour write different sides of it. So it's tested against the cavities, and isn't recorded.
inline fn Tile.judge(edit self, arrived: Size, counts: Counts) {
  // If a triangle is in one site's cavity, and in or beside another's, the lower site loses.
  claim if (old self).can_be_judged(arrived, counts) {
    every slot in 0..slot_room {
      every one in 0..site_room {
        every other in 0..site_room {
          if one != other
              and @replaces(arrived, counts, one, slot)
              and (@replaces(arrived, counts, other, slot) or @borders(counts, other, slot)) {
            has_lost(@words, min(one, other), @rounds.number)
          }
        }
      }
    }
  }

  round = @rounds.number
  stake_all(edit @words, @rounds.arrived.links, @rounds.arrived.lanes, arrived, round)
  stake_all(edit @words, @rounds.crossed.links, @rounds.crossed.sites, counts.crossed, round)
  loser_count = find_clashes(@words, @rounds.kept, counts.kept, round, edit @rounds.losers)
  mark_all_lost(edit @words, @rounds.losers, loser_count, round)
}

inline fn stake_all(edit words: Words, links: [u32], sites: [u32], count: Size, round: u32) {
  spec is_fair = is_sound(old words, round) and can_all_bid(old words, links, sites, count)
  claim if is_fair { follows(words, old words, round) }
  claim if is_fair {
    every i in 0..count {
      is_staked(words, slot_of(links[i]), site_of(sites[i]), round)
    }
  }

  for i in 0..count {
    invariant if is_fair { follows(words, old words, round) }
    invariant if is_fair {
      every j in 0..i {
        is_staked(words, slot_of(links[j]), site_of(sites[j]), round)
      }
    }

    stake(edit words, links[i], sites[i], round)
  }
}

// Claims the linked triangle for a site's cavity.
inline fn stake(edit words: Words, link: Link, claimant: u32, round: u32) {
  claim if is_sound(old words, round) and can_bid(old words, slot_of(link), site_of(claimant)) {
    follows(words, old words, round) and is_staked(words, slot_of(link), site_of(claimant), round)
  }

  (at, own) = (edge_of(link) | claim_word, claim_of(round, claimant))
  held = words[at]
  prove at == slot_of(link) * words_per_slot + claim_word
  if round_of(held) == round {
    mark_lost(edit words, min(held, own), round)
    words[at] = max(held, own)
  } else {
    words[at] = own
  }
}

// Lists the lower site wherever one borders a triangle that another holds, and returns how many.
inline fn find_clashes(
  words: Words,
  kept: Borders,
  count: Size,
  round: u32,
  edit losers: Column,
) -> Size {
  claim every i in 0..count {
    is_settled(words, kept.links[i], kept.sites[i], round, losers[..result])
  }

  claim if is_sound(words, round) and can_all_bid(words, kept.links, kept.sites, count) {
    every i in 0..result { is_waiting(words, site_of(losers[i])) }
  }

  var loser_count: Size = 0
  for at in 0..count by rows.width {
    invariant loser_count <= at
    invariant every i in 0..min(at, count) {
      is_settled(words, kept.links[i], kept.sites[i], round, losers[..loser_count])
    }

    invariant if is_sound(words, round) and can_all_bid(words, kept.links, kept.sites, count) {
      every i in 0..loser_count { is_waiting(words, site_of(losers[i])) }
    }

    (lower, clashes) = row_of_clashes(words, load(kept.links, at), load(kept.sites, at), round)
    chosen = clashes & rows.first(count - at)

    pack(edit losers, loser_count, lower, chosen)
    loser_count += chosen.count_ones()
  }

  loser_count
}

inline fn row_of_clashes(words: Words, links: Row, sites: Row, round: u32) -> (Row, Mask) {
  claim every k in 0..rows.width {
    held = claim_on(words, slot_of(links[k]))
    result.0[k] == min(site_of(held), site_of(sites[k]))
      and has_bit(result.1, k) == (round_of(held) == round and site_of(held) != site_of(sites[k]))
  }

  held = row(k => words[edge_of(links[k]) | claim_word])
  (
    row(k => min(site_of(held[k]), site_of(sites[k]))),
    bitmask_x16(k => (round_of(held[k]) == round) & (site_of(held[k]) != site_of(sites[k]))),
  )
}

inline fn mark_all_lost(edit words: Words, sites: [u32], count: Size, round: u32) {
  spec is_fair = is_sound(old words, round)
    and count <= sites.size
    and every i in 0..count { is_waiting(old words, site_of(sites[i])) }
  claim if is_fair {
    follows(words, old words, round)
      and every i in 0..count { has_lost(words, site_of(sites[i]), round) }
  }

  for i in 0..count {
    invariant if is_fair {
      follows(words, old words, round)
        and every j in 0..i { has_lost(words, site_of(sites[j]), round) }
    }

    mark_lost(edit words, sites[i], round)
  }
}

// A site's own slots are empty until it's in, so one of their claims can say when it last lost.
inline fn loss_word(site: u32) -> u32 { 2 * site_of(site) * words_per_slot + claim_word }

inline fn mark_lost(edit words: Words, site: u32, round: u32) {
  claim if is_sound(old words, round) and is_waiting(old words, site_of(site)) {
    follows(words, old words, round) and has_lost(words, site_of(site), round)
  }

  claim every at in 0..words.size {
    if at != loss_word(site) { words[at] == (old words)[at] }
  }

  words[loss_word(site)] = claim_of(round, 0)
}

inline fn Tile.lost_rounds(self, sites: Row) -> Row {
  row(k => round_of(@words[loss_word(sites[k])]))
}
