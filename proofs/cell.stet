// What regions.stet relies on about cells.

part of cell

// Two cells that share a position are nested, so only one of each level has it.
pub proof fn cells_are_nested(inner: Cell, outer: Cell, common: Point) {
  require inner.level <= outer.level, inner.has(common), outer.has(common)

  claim inner.lies_in(outer)
  claim if inner.level == outer.level { inner == outer }

  blocks_are_nested(inner.corner.x, inner.level / 2, outer.corner.x, outer.level / 2, common.x)
  blocks_are_nested(
    inner.corner.y,
    (inner.level + 1) / 2,
    outer.corner.y,
    (outer.level + 1) / 2,
    common.y,
  )
}

spec fn Cell.lies_in(self, other: Cell) -> Bool {
  other.corner.x <= @corner.x
    and @corner.x + @width() <= other.corner.x + other.width()
    and other.corner.y <= @corner.y
    and @corner.y + @height() <= other.corner.y + other.height()
}

proof fn blocks_are_nested(
  inner: i32,
  inner_bits: Bits,
  outer: i32,
  outer_bits: Bits,
  common: i32,
) {
  require inner == round_down(inner, inner_bits), outer == round_down(outer, outer_bits)
  require inner <= common < inner + (1 << inner_bits), outer <= common < outer + (1 << outer_bits)
  require inner_bits <= outer_bits

  claim outer <= inner and inner + (1 << inner_bits) <= outer + (1 << outer_bits) by bits
}

// Runs are divided between a cell's halves by rank, and that's the same as by position.
pub proof fn rank_picks_the_half(cell: Cell, point: Point) {
  require cell.level > 0, cell.has(point)

  spec (first, second) = (cell.halves()[0], cell.halves()[1])
  claim second.has(point) == (rank(point) >= rank(second.corner))

  ranks_are_consecutive(first.corner, first.level, point)
  ranks_are_consecutive(second.corner, second.level, point)
  halves_follow_each_other(cell.corner, cell.level, second.corner)
}

proof fn ranks_are_consecutive(corner: Point, level: Level, point: Point) {
  require corner.x == round_down(corner.x, level / 2),
    corner.y == round_down(corner.y, (level + 1) / 2)

  claim if 0 <= point.x - corner.x < 1 << (level / 2)
      and 0 <= point.y - corner.y < 1 << ((level + 1) / 2) {
    0 <= rank(point) - rank(corner) < 1 << level
  } by bits
}

proof fn halves_follow_each_other(corner: Point, level: Level, second: Point) {
  require level > 0
  require corner.x == round_down(corner.x, level / 2),
    corner.y == round_down(corner.y, (level + 1) / 2)
  require second.x == corner.x + if level % 2 == 0 { 1 << ((level - 1) / 2) } else { 0 }
  require second.y == corner.y + if level % 2 == 0 { 0 } else { 1 << (level / 2) }

  claim rank(second) == rank(corner) + (1 << (level - 1)) by bits
}

// A triangle that's closed in a cell is never spoiled, or tied, by a sounding outside that cell.
pub proof fn nothing_outside_reaches_a_held_circle(
  cell: Cell,
  a: Point,
  b: Point,
  c: Point,
  p: Point,
) {
  require cell.level <= max_float_level, cell.holds_circle(a, b, c), not cell.has(p)

  claim geometry.orientation(a, b, c) > 0
  claim geometry.circle_side(a, b, c, p) < 0

  outside_the_circle(cell, a, b, c, p)
}

// The same answer, in the terms that a tile has: displacements from the first corner.
pub proof fn held_means_within(cell: Cell, a: Point, b: Point, c: Point) {
  require cell.level <= max_float_level

  spec (left, bottom) = (cell.corner.x - 1 - a.x, cell.corner.y - 1 - a.y)
  spec disc = disc_through(b.x - a.x, b.y - a.y, c.x - a.x, c.y - a.y)
  claim cell.holds_circle(a, b, c)
    == disc.is_within(left, bottom, left + 1 + cell.width(), bottom + 1 + cell.height())

  if cell.is_around(exact_disc(a, b, c)) {
    if not cell.has(a) { outside_the_circle(cell, a, b, c, a) }
    if not cell.has(b) { outside_the_circle(cell, a, b, c, b) }
    if not cell.has(c) { outside_the_circle(cell, a, b, c, c) }
  }
}

proof fn outside_the_circle(cell: Cell, a: Point, b: Point, c: Point, p: Point) {
  require cell.is_around(exact_disc(a, b, c)), not cell.has(p)

  claim geometry.exact_orientation(a, b, c) > 0 and geometry.exact_circle(a, b, c, p) < 0

  spec (ux, uy, vx, vy) = (b.x - a.x, b.y - a.y, c.x - a.x, c.y - a.y)
  spec (disc, from_a) = (exact_disc(a, b, c), disc_through(ux, uy, vx, vy))
  spec square = from_a.east * from_a.east + from_a.north * from_a.north
  spec (x, y) = (disc.scale * p.x - disc.east, disc.scale * p.y - disc.north)
  outside_is_beyond(cell, disc, p)
  beyond_the_root(x.abs(), square)
  beyond_the_root(y.abs(), square)
  prove x * x + y * y > square
  distance_gives_the_determinant(ux, uy, vx, vy, p.x - a.x, p.y - a.y)
  prove disc.scale * geometry.exact_circle(a, b, c, p) < 0
}

proof fn outside_is_beyond(cell: Cell, disc: Disc, p: Point) {
  require disc.radius >= 0, cell.is_around(disc), not cell.has(p)

  claim disc.scale > 0
  claim max((disc.scale * p.x - disc.east).abs(), (disc.scale * p.y - disc.north).abs())
    > disc.radius
}

proof fn distance_gives_the_determinant(ux: Int, uy: Int, vx: Int, vy: Int, px: Int, py: Int) {
  spec disc = disc_through(ux, uy, vx, vy)
  spec (east, north, scale) = (disc.east, disc.north, disc.scale)
  spec (x, y) = (scale * px - east, scale * py - north)
  claim east * east + north * north - (x * x + y * y)
    == 2 * scale * geometry.lifted_determinant(-px, -py, ux - px, uy - py, vx - px, vy - py)
}

pub proof fn beyond_the_root(length: Int, square: Int) {
  require square >= 0

  claim (length > root(square)) == (length > 0 and length * length > square)
}

// A seam's triangle can turn up again in a larger cell, and start at another corner. If it was
// closed before, it has to be recognized.
pub proof fn a_held_circle_stays_held(inner: Cell, outer: Cell, a: Point, b: Point, c: Point) {
  require inner.level <= outer.level <= max_float_level, outer.has(a)

  claim inner.holds_circle(a, b, c) == inner.holds_circle(b, c, a)
  claim if inner.holds_circle(a, b, c) { outer.holds_circle(a, b, c) }

  prove exact_disc(a, b, c) == exact_disc(b, c, a)

  if inner.holds_circle(a, b, c) {
    cells_are_nested(inner, outer, a)
    a_larger_cell_is_around_too(inner, outer, exact_disc(a, b, c))
  }
}

proof fn a_larger_cell_is_around_too(inner: Cell, outer: Cell, disc: Disc) {
  require disc.radius >= 0, inner.is_around(disc), inner.lies_in(outer)

  claim outer.is_around(disc)
}

// A tile measures from its cell's corner, and gets the same answers as in the grid's coordinates.
pub proof fn the_origin_doesnt_matter(one: Cell, other: Cell, here: [Point; 3], there: [Point; 3]) {
  require one.level == other.level <= max_float_level
  require every k in 0..3 { here[k].x - one.corner.x == there[k].x - other.corner.x }
  require every k in 0..3 { here[k].y - one.corner.y == there[k].y - other.corner.y }

  claim one.holds_circle(here[0], here[1], here[2])
    == other.holds_circle(there[0], there[1], there[2])
}
