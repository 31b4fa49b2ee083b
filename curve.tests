import ./checks/surveys { at }

test "the curve crosses a block of the grid one step at a time" {
  left = each(0, -64, 1 << 20, Int(i32.min_value()), Int(i32.max_value()) - 63)
  bottom = each(0, -64, 7 << 12)
  points = arrange(List.filled_by(64 * 64, i => at(left + i % 64, bottom + i / 64))).points
  expect points.size == 64 * 64
  for i in 1..points.size {
    expect (points[i].x - points[i - 1].x).abs() + (points[i].y - points[i - 1].y).abs() == 1
  }
}

test "only equal points are the same distance along" (a: Point, b: Point, bit: u8) {
  expect (distance_along(a) == distance_along(b)) == (a == b)

  flip = i32.wrap(1 << (Int(bit) % 32))
  expect distance_along(Point { ..a, x: a.x ^ flip }) != distance_along(a)
  expect distance_along(Point { ..a, y: a.y ^ flip }) != distance_along(a)
}

test "each sounding is a site, or a duplicate of the first at its position" (cells: List<u8>) {
  soundings = cells.map(cell => at(cell % 3, cell / 3 % 3))
  sites = arrange(soundings)
  var firsts = List<u32>(), duplicates = List<Duplicate>()
  for index, point in soundings {
    first = u32(soundings.find(point) else panic("it's in the list"))
    if first == index {
      firsts.push(first)
    } else {
      duplicates.push(Duplicate { index: u32(index), first })
    }
  }

  expect sites.duplicates == duplicates
  expect sites.sources.sorted() == firsts
  expect sites.points == sites.sources.map(source => soundings[source])
  expect arrange(soundings.reversed()).points == sites.points
}

fn line_of(count: Size) -> List<Point> { List.filled_by(count, i => at(i, 0)) }

// The points' indexes after mixing. Those at odd places are the finest level.
fn mixed_indexes(take points: List<Point>) -> List<u32> {
  var indexes = List.filled_by(points.size, i => u32(i))
  mix_levels(edit points, edit indexes)
  indexes
}

test "mixing keeps every item, and leaves each level's items in their own blocks" (size: u8) {
  plain = List.filled_by(size, i => u32(i))
  var points = line_of(size), mixed = copy plain
  mix_levels(edit points, edit mixed)
  expect mixed.sorted() == plain
  expect points == mixed.map(i => at(i, 0))
  for i in 1..mixed.size {
    block = 2 << i.trailing_zeros()
    expect mixed[i] / block == i / block
  }
}

test "a coarse level takes evenly from a pattern that repeats" {
  rows = mixed_indexes(line_of(8000)).map(i => i % 4)
  coarse = List.filled_by(1000, i => rows[8 * i])
  for row in 0..4 { expect 200 < coarse.count(found => found == row) < 300 }
}

fn with_a_bit_flipped(point: Point, bit: u8) -> Point {
  flip = u64(1) << (Int(bit) % 64)
  Point { x: point.x ^ i32.wrap(flip), y: point.y ^ i32.wrap(flip >> 32) }
}

test "the coarse levels take evenly from points that were moved to be in step with the mixing" (
  shape: surveys.Shape,
  seed: u8,
  bit: u8,
) {
  before = arrange(surveys.make(shape, 1000 + Int(seed), seed)).points
  var after = copy before
  for place, i in mixed_indexes(before) {
    if place % 2 == 1 { after[i] = with_a_bit_flipped(before[i], bit) }
  }

  coarse = mixed_indexes(after).chunks(2).map(pair => pair[0])
  expect coarse.size / 4 < coarse.count(i => after[i] != before[i]) < 3 * coarse.size / 4
}

test "no point can be moved without changing the mixing" (more: u8, pick: u16, bit: u8) {
  before = line_of(200 + 5 * Int(more))
  var after = copy before
  i = each(Int(pick) % before.size, before.size - 1)
  after[i] = with_a_bit_flipped(before[i], bit)
  expect mixed_indexes(after) != mixed_indexes(before)
}

test "the curve through a cell takes one step at a time, and reports repeats" {
  cell = Cell.around(each(at(0, 0), at(-1, 570_000_000)), each(0, 1, 5, 8, 9))
  size = cell.width() * cell.height()
  points = List.filled_by(size + 1, i => {
    at(cell.corner.x + i % cell.width(), cell.corner.y + i % size / cell.width())
  })

  var repeats = List<Duplicate>()
  order = order_in(cell, points, edit repeats)
  expect repeats == [Duplicate { index: u32(size), first: 0 }]
  expect order.sorted() == List.filled_by(size, i => u16(i))
  for i in 1..size {
    (from, to) = (points[order[i - 1]], points[order[i]])
    expect (to.x - from.x).abs() + (to.y - from.y).abs() == 1
  }
}

test "grouping by level keeps every item, and takes a level's from one block after another" (
  size: u8,
) {
  plain = List.filled_by(size, i => u16(i))
  levels = by_level(plain)
  expect levels.sorted() == plain
  for block in [2, 4, 8] {
    first = Int(size).ceil_div(block)
    for i in first..Int(size).ceil_div(block / 2) { expect levels[i] / block == i - first }
  }
}

test "grouping by level takes evenly from a pattern that repeats" {
  coarse = by_level(List.filled_by(8000, i => u16(i % 4))).first_items(1000).list()
  for row in 0..4 { expect 200 < coarse.count(found => found == row) < 300 }
}

test "points of a large cell are repeats only if they're equal" (point: Point, bit: u8) {
  cell = Cell.around(point, each(32, 33, 45, max_float_level))
  flip = i32(1 << (Int(bit) % (cell.level / 2)))
  points = [
    point,
    Point { ..point, x: point.x ^ flip },
    Point { ..point, y: point.y ^ flip },
    point,
  ]
  var repeats = List<Duplicate>()
  expect order_in(cell, points, edit repeats).sorted() == [0, 1, 2]
  expect repeats == [Duplicate { index: 3, first: 0 }]
}
