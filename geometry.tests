import big { Integer }
import ./checks/surveys { at }

const low = i32.min_value()
const high = i32.max_value()

// Expands a determinant along its first row, in integers of any size.
fn determinant(rows: [List<Integer>]) -> Integer {
  if rows.size == 1 { return rows[0][0] }
  var total = Integer.from_int(0)
  for column, entry in rows[0] {
    minor = rows[1..].map(row => row[..column].list() + row[column + 1..].list())
    term = entry.mul(determinant(minor))
    total = if column % 2 == 0 { total.add(term) } else { total.sub(term) }
  }

  total
}

fn plain_orientation(a: Point, b: Point, c: Point) -> Integer {
  determinant([a, b, c].map(p => [Int(p.x), Int(p.y), 1].map(n => Integer.from_int(n))))
}

fn plain_circle_side(a: Point, b: Point, c: Point, d: Point) -> Int {
  rows = [a, b, c, d].map(p => {
    (x, y) = (Integer.from_int(p.x), Integer.from_int(p.y))
    row: List<Integer> = [x, y, x.mul(x).add(y.mul(y)), Integer.from_int(1)]
    row
  })

  determinant(rows).sign()
}

test circle_side {
  at(0, 0), at(4, 0), at(0, 4), at(1, 1) => 1
  at(0, 0), at(4, 0), at(0, 4), at(4, 4) => 0
  at(0, 0), at(4, 0), at(0, 4), at(5, 4) => -1
}

test "both tests agree with big integers" (a: Point, b: Point, c: Point, p: Point) {
  expect "{orientation(a, b, c)}" == "{plain_orientation(a, b, c)}"
  expect circle_side(a, b, c, p) == plain_circle_side(a, b, c, p)
}

test "one step off a square's circle is noticed, at every size" {
  side = each(2, short_limit - 1, short_limit, short_limit + 1, 1 << 16, 1 << 31, (1 << 32) - 2)
  (left, right) = (Int(low), low + side)
  (a, b, c) = (at(left, left), at(right, left), at(left, right))
  expect circle_side(a, b, c, at(right, right - 1)) == 1
  expect circle_side(a, b, c, at(right, right)) == 0
  expect circle_side(a, b, c, at(right, right + 1)) == -1
}

test "the smallest turn is noticed across the whole grid" {
  expect orientation(at(low, low), at(high, high - 1), at(high - 1, high - 2)) == -1
  expect orientation(at(low, low), at(0, 0), at(high, high)) == 0
}

test "a distance of exactly the length is within it, at every size" {
  scale = each(1, 10, 1 << 14, 1 << 29, (1 << 30) - 1)
  (a, b) = (at(low, high), at(low + 3 * scale, high - 4 * scale))
  expect is_within(a, b, 5 * scale) and is_within(b, a, 5 * scale)
  expect not is_within(a, b, 5 * scale - 1)
}

test "lengths are exact from nothing to beyond the whole grid" {
  expect is_within(at(7, 7), at(7, 7), 0) and not is_within(at(7, 7), at(7, 8), 0)
  expect not is_within(at(low, 0), at(high, 1), (1 << 32) - 1)
  expect not is_within(at(low, low), at(high, high), 6_074_000_998)
  expect is_within(at(low, low), at(high, high), each(6_074_000_999, Int.max_value()))
}

test "of four points on a circle, the diagonal that avoids the last one is kept" {
  ring = [at(5, 0), at(3, 4), at(0, 5), at(-4, 3), at(-5, 0), at(-3, -4), at(0, -5), at(3, -4)]
  (i, j, k, l) = (each(0..5), each(1..6), each(2..7), each(3..8))
  if not i < j < k < l { return }
  quad = [ring[i], ring[j], ring[k], ring[l]]
  last = quad.find_max_by(p => (p.x, p.y)) else panic("there are four")
  for turn in 0..4 {
    is_on_diagonal = last % 2 == turn % 2
    expect in_circle(quad[turn], quad[(turn + 1) % 4], quad[(turn + 2) % 4], quad[(turn + 3) % 4])
      == is_on_diagonal
  }
}
