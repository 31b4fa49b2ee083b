// What regions.stet relies on about cells.

part of cell

// Two cells that share a position are nested, so only one of each level has it.
pub proof fn cells_are_nested(inner: Cell, outer: Cell, common: Point) {
  require inner.level <= outer.level, inner.has(common), outer.has(common)

  claim inner.lies_in(outer)
  claim if inner.level == outer.level { inner == outer }

  blocks_are_nested(inner.corner.x, inner.level / 2, outer.corner.x, outer.level / 2, common.x)
  blocks_are_nested(
    inner.corner.y,
    (inner.level + 1) / 2,
    outer.corner.y,
    (outer.level + 1) / 2,
    common.y,
  )
}

spec fn Cell.lies_in(self, other: Cell) -> Bool {
  other.corner.x <= @corner.x
    and @corner.x + @width() <= other.corner.x + other.width()
    and other.corner.y <= @corner.y
    and @corner.y + @height() <= other.corner.y + other.height()
}

proof fn blocks_are_nested(
  inner: i32,
  inner_bits: Bits,
  outer: i32,
  outer_bits: Bits,
  common: i32,
) {
  require inner == round_down(inner, inner_bits), outer == round_down(outer, outer_bits)
  require inner <= common < inner + (1 << inner_bits), outer <= common < outer + (1 << outer_bits)
  require inner_bits <= outer_bits

  claim outer <= inner and inner + (1 << inner_bits) <= outer + (1 << outer_bits) by bits
}

// Runs are divided between a cell's halves by rank, and that's the same as by position.
pub proof fn rank_picks_the_half(cell: Cell, point: Point) {
  require cell.level > 0, cell.has(point)

  spec (first, second) = (cell.halves()[0], cell.halves()[1])
  claim second.has(point) == (rank(point) >= rank(second.corner))

  ranks_are_consecutive(first.corner, first.level, point)
  ranks_are_consecutive(second.corner, second.level, point)
  halves_follow_each_other(cell.corner, cell.level, second.corner)
}

proof fn ranks_are_consecutive(corner: Point, level: Level, point: Point) {
  require corner.x == round_down(corner.x, level / 2),
    corner.y == round_down(corner.y, (level + 1) / 2)

  claim if 0 <= point.x - corner.x < 1 << (level / 2)
      and 0 <= point.y - corner.y < 1 << ((level + 1) / 2) {
    0 <= rank(point) - rank(corner) < 1 << level
  } by bits
}

proof fn halves_follow_each_other(corner: Point, level: Level, second: Point) {
  require level > 0
  require corner.x == round_down(corner.x, level / 2),
    corner.y == round_down(corner.y, (level + 1) / 2)
  require second.x == corner.x + if level % 2 == 0 { 1 << ((level - 1) / 2) } else { 0 }
  require second.y == corner.y + if level % 2 == 0 { 0 } else { 1 << (level / 2) }

  claim rank(second) == rank(corner) + (1 << (level - 1)) by bits
}
