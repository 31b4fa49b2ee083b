// Rectangles of the grid that come from halving it again and again, by x and by y in turn. They
// depend on no survey, so a position and a level are enough to name one.

part proofs/cell

must not panic

import ./geometry { Point }

// A cell of level n has 2^n positions.
pub type Level = Int where 0 <= it <= 64

// Floats can hold the distances within a cell of this level exactly. Its sides are 2^23 long.
pub const max_float_level = 46

// The corner has the least x and y.
pub type Cell { pub readonly corner: Point, pub readonly level: Level }
  claim @corner.x == round_down(@corner.x, @level / 2)
  claim @corner.y == round_down(@corner.y, (@level + 1) / 2)

pub const whole_grid = Cell { corner: Point { x: i32.min_value(), y: i32.min_value() }, level: 64 }

pub fn Cell.around(point: Point, level: Level) -> Cell {
  claim result.level == level and result.has(point)

  x = round_down(point.x, level / 2)
  y = round_down(point.y, (level + 1) / 2)
  Cell { corner: Point { x, y }, level }
}

type Bits = Int where 0 <= it <= 32

fn round_down(coordinate: i32, bits: Bits) -> i32 {
  i32((((Int(coordinate) - i32.min_value()) >> bits) << bits) + i32.min_value())
}

pub fn Cell.width(self) -> Int { 1 << (@level / 2) }
pub fn Cell.height(self) -> Int { 1 << ((@level + 1) / 2) }

pub fn Cell.has(self, point: Point) -> Bool {
  (x, y) = (Int(point.x) - @corner.x, Int(point.y) - @corner.y)
  (0 <= x < @width()) & (0 <= y < @height())
}

// Returns the halves in the order of `rank`.
pub fn Cell.halves(self) -> [Cell; 2] {
  require @level > 0

  // Each of the cell's positions is in just one half, and no other position is in either.
  claim every half in result { half.level == @level - 1 }
  claim every point: Point {
    Int(result[0].has(point)) + Int(result[1].has(point)) == Int(@has(point))
  }

  first = Cell { corner: @corner, level: @level - 1 }
  corner = if @level % 2 == 0 {
    Point { ..@corner, x: i32(@corner.x + first.width()) }
  } else {
    Point { ..@corner, y: i32(@corner.y + first.height()) }
  }

  [first, Cell { ..first, corner }]
}

// Numbers the positions so that those of any cell are consecutive, from its corner on.
pub fn rank(point: Point) -> Int {
  Int.wrap((spread(point.x) << 1 | spread(point.y)) ^ (1 << 63))
}

// Counts from the grid's edge, and puts a zero before each bit.
fn spread(coordinate: i32) -> u64 {
  var bits = u64(Int(coordinate) - i32.min_value())
  bits = (bits | bits << 16) & 0x0000_ffff_0000_ffff
  bits = (bits | bits << 8) & 0x00ff_00ff_00ff_00ff
  bits = (bits | bits << 4) & 0x0f0f_0f0f_0f0f_0f0f
  bits = (bits | bits << 2) & 0x3333_3333_3333_3333
  (bits | bits << 1) & 0x5555_5555_5555_5555
}

// Returns the level of the smallest cell that has the positions with these ranks.
pub fn level_joining(a: Int, b: Int) -> Level { u64.wrap(a ^ b).bit_width() }

// Says whether the circle through a, b and c, which run counterclockwise, stays short of the
// nearest rows and columns outside the cell. If so, no sounding outside the cell can affect their
// triangle.
pub fn Cell.holds_circle(self, a: Point, b: Point, c: Point) -> Bool {
  require @level <= max_float_level

  claim result == (@has(a) and @has(b) and @has(c) and @is_around(exact_disc(a, b, c)))

  if not (@has(a) and @has(b) and @has(c)) { return false }
  (x, y) = (Int(a.x) - @corner.x, Int(a.y) - @corner.y)
  stays_short(
    Displacement { x: Int(b.x) - a.x, y: Int(b.y) - a.y },
    Displacement { x: Int(c.x) - a.x, y: Int(c.y) - a.y },
    Displacement { x: -1 - x, y: -1 - y },
    Displacement { x: @width() - x, y: @height() - y },
  )
}

// The way from one position to another, within a cell of `max_float_level` or just outside it.
pub data Displacement { x: Distance, y: Distance }

pub type Distance = Int where -max_distance <= it <= max_distance

pub const max_distance = (1 << (max_float_level / 2)) + 1

// Takes the displacements from a triangle's first corner to its others, and to a rectangle's least
// and greatest corners. Says whether the triangle's circle is strictly inside the rectangle.
fn stays_short(
  u: Displacement,
  v: Displacement,
  least: Displacement,
  greatest: Displacement,
) -> Bool {
  claim result
    == disc_through(u.x, u.y, v.x, v.y).is_within(least.x, least.y, greatest.x, greatest.y)

  (uu, vv) = (u.x * u.x + u.y * u.y, v.x * v.x + v.y * v.y)
  scale = i128(2 * (u.x * v.y - u.y * v.x))
  (east, north) = (i128(v.y) * uu - i128(u.y) * vv, i128(u.x) * vv - i128(v.x) * uu)
  room = min(
    min(east - scale * least.x, scale * greatest.x - east),
    min(north - scale * least.y, scale * greatest.y - north),
  )

  is_beyond(room, east, north)
}

type Wide = i128 where -(1 << 74) <= it <= 1 << 74

// Says whether `room` is more than the length of (east, north). The squares can take 148 bits, so
// they're added up as `high * 2^32 + low`.
fn is_beyond(room: Wide, east: Wide, north: Wide) -> Bool {
  claim result == (room > root(east * east + north * north))

  (room_high, room_low) = squared(room)
  (east_high, east_low) = squared(east)
  (north_high, north_low) = squared(north)
  high = room_high - east_high - north_high
  room > 0 and high > (east_low + north_low - room_low) >> 32
}

inline fn squared(n: Wide) -> (i128, i128) {
  claim result.0 * (1 << 32) + result.1 == n * n

  low = n & 0xffff_ffff
  ((n >> 32) * (n + low), low * low)
}

// A circle in unbounded integers, with every length multiplied by `scale`. Its centre is at `east`
// and `north`. The radius is rounded down, which doesn't change which whole numbers exceed it.
pub spec data Disc { east: Int, north: Int, radius: Int, scale: Int }

// The circle through the origin, u and v.
pub spec fn disc_through(ux: Int, uy: Int, vx: Int, vy: Int) -> Disc {
  (uu, vv) = (ux * ux + uy * uy, vx * vx + vy * vy)
  (east, north) = (vy * uu - uy * vv, ux * vv - vx * uu)
  Disc { east, north, radius: root(east * east + north * north), scale: 2 * (ux * vy - uy * vx) }
}

spec fn exact_disc(a: Point, b: Point, c: Point) -> Disc {
  disc = disc_through(b.x - a.x, b.y - a.y, c.x - a.x, c.y - a.y)
  Disc { ..disc, east: disc.east + disc.scale * a.x, north: disc.north + disc.scale * a.y }
}

pub spec fn Disc.is_within(self, left: Int, bottom: Int, right: Int, top: Int) -> Bool {
  @scale * left < @east - @radius
    and @east + @radius < @scale * right
    and @scale * bottom < @north - @radius
    and @north + @radius < @scale * top
}

spec fn Cell.is_around(self, disc: Disc) -> Bool {
  disc.is_within(@corner.x - 1, @corner.y - 1, @corner.x + @width(), @corner.y + @height())
}

// The square root, rounded down.
pub spec fn root(n: Int) -> Int {
  opaque

  claim result >= 0 and if n >= 0 { result * result <= n < (result + 1) * (result + 1) }

  if n <= 0 { return 0 }
  less = root(n - 1)
  if (less + 1) * (less + 1) <= n { less + 1 } else { less }
}
