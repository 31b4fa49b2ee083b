import big { Integer }
import random
import ./checks/surveys { at }

test "a position is in just one half of its cell, and its rank says which" (
  point: Point,
  level: Level,
) {
  cell = Cell.around(point, level)
  expect cell.has(point) and whole_grid.has(point)
  expect level_joining(rank(cell.corner), rank(point)) <= level
  if level == 0 { return }

  [first, second] = cell.halves()
  expect first.has(point) != second.has(point)
  expect second.has(point) == (rank(point) >= rank(second.corner))
  expect Cell.around(point, level - 1) == if first.has(point) { first } else { second }
}

test "two positions share the cells from their joining level up" (
  a: Point,
  b: Point,
  level: Level,
) {
  expect Cell.around(a, level).has(b) == (level >= level_joining(rank(a), rank(b)))
}

test "a circle that just touches a row or a column outside the cell isn't held" {
  level = each(10, 11, 30, 45, max_float_level)
  cell = Cell.around(each(whole_grid.corner, at(43_000_000, 570_000_000)), level)
  step = cell.width() / 16 + 1
  (radius, gap) = (5 * step, each(-1, 0, 1))
  (near, middle) = (radius - 1 + gap, cell.width() / 2)
  (x, y) = each(
    (near, middle),
    (middle, near),
    (cell.width() - 1 - near, middle),
    (middle, cell.height() - 1 - near),
  )

  corners = [(4, 3), (-3, 4), (3, -4)].map(((east, north)) => {
    at(cell.corner.x + x + east * step, cell.corner.y + y + north * step)
  })

  for turn in 0..3 {
    expect cell.holds_circle(corners[turn], corners[(turn + 1) % 3], corners[(turn + 2) % 3])
      == (gap > 0)
  }
}

test "big integers give the same answer, for triangles of any size and shape" (seed: u32) {
  var rng = random.new(seed)
  cell = Cell.around(at(0, 0), rng.between(2, max_float_level))
  for _ in 0..20 {
    a = at(rng.below(cell.width()), rng.below(cell.height()))
    b = at(rng.below(cell.width()), rng.below(cell.height()))
    reach = 1 << rng.below(24)
    c = at(b.x + rng.between(-reach, reach), b.y + rng.between(-reach, reach))
    if geometry.orientation(a, b, c) <= 0 { continue }
    expect cell.holds_circle(a, b, c) == cell.holds_exactly(a, b, c)
  }
}

test "big integers give the same answer for large circles that touch a cell's edge" (seed: u8) {
  for hoop in surveys.make(:hoops, 384, seed).chunks(3) {
    [a, b, c] = hoop else panic("there are three")
    if geometry.orientation(a, b, c) <= 0 { continue }
    cell = Cell.around(a, 40)
    expect cell.holds_circle(a, b, c) == cell.holds_exactly(a, b, c)
  }
}

// The plain version, in big integers.
fn Cell.holds_exactly(self, a: Point, b: Point, c: Point) -> Bool {
  if not (@has(a) and @has(b) and @has(c)) { return false }
  (ux, uy) = (i128(b.x) - a.x, i128(b.y) - a.y)
  (vx, vy) = (i128(c.x) - a.x, i128(c.y) - a.y)
  (u, v, scale) = (ux * ux + uy * uy, vx * vx + vy * vy, 2 * (ux * vy - uy * vx))
  (east, north) = (vy * u - uy * v, ux * v - vx * u)
  (x, y) = (Int(a.x) - @corner.x, Int(a.y) - @corner.y)
  (left, right, below, above) = (x + 1, @width() - x, y + 1, @height() - y)
  room = min(
    min(scale * left + east, scale * right - east),
    min(scale * below + north, scale * above - north),
  )

  room > 0 and big_square(room).compare(big_square(east).add(big_square(north))) > 0
}

fn big_square(n: i128) -> Integer { Integer.from_i128(n).mul(Integer.from_i128(n)) }
