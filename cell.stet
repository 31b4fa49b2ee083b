// Rectangles of the grid that come from halving it again and again, by x and by y in turn. They
// depend on no survey, so a position and a level are enough to name one.

part proofs/cell

import big { Integer }
import ./geometry { Point }

// A cell of level n has 2^n positions.
pub type Level = Int where 0 <= it <= 64

// Floats can hold the distances within a cell of this level exactly. Its sides are 2^23 long.
pub const max_float_level = 46

// The corner has the least x and y.
pub type Cell { pub readonly corner: Point, pub readonly level: Level }
  claim @corner.x == round_down(@corner.x, @level / 2)
  claim @corner.y == round_down(@corner.y, (@level + 1) / 2)

pub const whole_grid = Cell { corner: Point { x: i32.min_value(), y: i32.min_value() }, level: 64 }

pub fn Cell.around(point: Point, level: Level) -> Cell {
  claim result.level == level and result.has(point)

  x = round_down(point.x, level / 2)
  y = round_down(point.y, (level + 1) / 2)
  Cell { corner: Point { x, y }, level }
}

type Bits = Int where 0 <= it <= 32

fn round_down(coordinate: i32, bits: Bits) -> i32 {
  i32((((Int(coordinate) - i32.min_value()) >> bits) << bits) + i32.min_value())
}

pub fn Cell.width(self) -> Int { 1 << (@level / 2) }
pub fn Cell.height(self) -> Int { 1 << ((@level + 1) / 2) }

pub fn Cell.has(self, point: Point) -> Bool {
  (x, y) = (Int(point.x) - @corner.x, Int(point.y) - @corner.y)
  (0 <= x < @width()) & (0 <= y < @height())
}

// Returns the halves in the order of `rank`.
pub fn Cell.halves(self) -> [Cell; 2] {
  require @level > 0

  // Each of the cell's positions is in just one half, and no other position is in either.
  claim every half in result { half.level == @level - 1 }
  claim every point: Point {
    Int(result[0].has(point)) + Int(result[1].has(point)) == Int(@has(point))
  }

  first = Cell { corner: @corner, level: @level - 1 }
  corner = if @level % 2 == 0 {
    Point { ..@corner, x: i32(@corner.x + first.width()) }
  } else {
    Point { ..@corner, y: i32(@corner.y + first.height()) }
  }

  [first, Cell { ..first, corner }]
}

// Numbers the positions so that those of any cell are consecutive, from its corner on.
pub fn rank(point: Point) -> Int {
  Int.wrap((spread(point.x) << 1 | spread(point.y)) ^ (1 << 63))
}

// Counts from the grid's edge, and puts a zero before each bit.
fn spread(coordinate: i32) -> u64 {
  var bits = u64(Int(coordinate) - i32.min_value())
  bits = (bits | bits << 16) & 0x0000_ffff_0000_ffff
  bits = (bits | bits << 8) & 0x00ff_00ff_00ff_00ff
  bits = (bits | bits << 4) & 0x0f0f_0f0f_0f0f_0f0f
  bits = (bits | bits << 2) & 0x3333_3333_3333_3333
  (bits | bits << 1) & 0x5555_5555_5555_5555
}

// Returns the level of the smallest cell that has the positions with these ranks.
pub fn level_joining(a: Int, b: Int) -> Level { u64.wrap(a ^ b).bit_width() }

// Says whether the circle through a, b and c, which run counterclockwise, stays short of the
// nearest rows and columns outside the cell. If so, no sounding outside the cell can affect their
// triangle. The answer is exact.
pub fn Cell.holds_circle(self, a: Point, b: Point, c: Point) -> Bool {
  require @level <= max_float_level

  if not (@has(a) & @has(b) & @has(c)) { return false }

  // From a, the centre is at (east, north) / scale. `margin` is how far the circle is from the
  // nearest of those rows and columns, times `scale`.
  (ux, uy) = (F64(b.x - a.x), F64(b.y - a.y))
  (vx, vy) = (F64(c.x - a.x), F64(c.y - a.y))
  (u, v, scale) = (ux * ux + uy * uy, vx * vx + vy * vy, 2.0 * (ux * vy - uy * vx))
  (east, north) = (vy * u - uy * v, ux * v - vx * u)
  [left, right, below, above] = @room_around(a)
  margin = min(
    min(scale * F64(left) + east, scale * F64(right) - east),
    min(scale * F64(below) + north, scale * F64(above) - north),
  ) - (east * east + north * north).sqrt()

  // Up to `east` and `north` nothing is rounded. After that, the errors in a margin that's near 0
  // add up to less than 2^-49 of this sum.
  magnitude = (vx.abs() + vy.abs()) * u + (ux.abs() + uy.abs()) * v
  if margin.abs() > magnitude / F64(1 << 46) { margin > 0.0 } else { @holds_exactly(a, b, c) }
}

fn Cell.room_around(self, point: Point) -> [Int; 4] {
  (x, y) = (Int(point.x) - @corner.x, Int(point.y) - @corner.y)
  [x + 1, @width() - x, y + 1, @height() - y]
}

fn Cell.holds_exactly(self, a: Point, b: Point, c: Point) -> Bool {
  (ux, uy) = (i128(b.x) - a.x, i128(b.y) - a.y)
  (vx, vy) = (i128(c.x) - a.x, i128(c.y) - a.y)
  (u, v, scale) = (ux * ux + uy * uy, vx * vx + vy * vy, 2 * (ux * vy - uy * vx))
  (east, north) = (vy * u - uy * v, ux * v - vx * u)
  [left, right, below, above] = @room_around(a)
  room = min(
    min(scale * left + east, scale * right - east),
    min(scale * below + north, scale * above - north),
  )

  room > 0 and squared(room).compare(squared(east).add(squared(north))) > 0
}

fn squared(n: i128) -> Integer {
  wide = Integer.from_int(Int(n >> 32)).mul_int(1 << 32).add_int(Int(n & 0xffff_ffff))
  wide.mul(wide)
}
