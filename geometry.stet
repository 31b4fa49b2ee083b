// Exact tests on points of the grid. Nothing here rounds or overflows, for any 32-bit coordinates.

must not panic

pub data Point { x: i32, y: i32 }

// Orders points by x, and then by y.
pub fn Point.precedes(self, other: Point) -> Bool {
  @x < other.x or (@x == other.x and @y < other.y)
}

// Returns twice the area of the triangle. It's positive if a, b and c run counterclockwise,
// negative if they run clockwise, and 0 if they're on one line.
pub inline fn orientation(a: Point, b: Point, c: Point) -> i128 {
  cross(offset(b, a), offset(c, a))
}

// Returns 1 if p is inside the circle through a, b and c, 0 if it's on it and -1 if it's outside.
// The signs are the other way around if a, b and c run clockwise.
pub inline fn circle_side(a: Point, b: Point, c: Point, p: Point) -> Int {
  (u, v, w) = (offset(a, p), offset(b, p), offset(c, p))
  if u.is_short() & v.is_short() & w.is_short() {
    short_circle_side(u, v, w)
  } else {
    long_circle_side(u, v, w)
  }
}

// Says whether p is inside the circle through a, b and c, which run counterclockwise.
//
// If all four are on the circle, the last of them by `precedes` counts as just outside the circle
// through the other three. That depends only on positions, so a set of points has exactly one mesh.
pub inline fn in_circle(a: Point, b: Point, c: Point, p: Point) -> Bool {
  side = circle_side(a, b, c, p)
  if side != 0 { side > 0 } else { wins_tie(a, b, c, p) }
}

// Moving a corner outward makes the circle swell on that corner's side of the opposite edge.
fn wins_tie(a: Point, b: Point, c: Point, p: Point) -> Bool {
  last = later(later(a, b), later(c, p))
  if last == p { return false }
  if last == a { return orientation(b, c, p) > 0 }
  if last == b { return orientation(c, a, p) > 0 }
  orientation(a, b, p) > 0
}

fn later(a: Point, b: Point) -> Point {
  if a.precedes(b) { b } else { a }
}

type Difference = Int where -(1 << 32) < it < 1 << 32
type Offset { x: Difference, y: Difference }

fn offset(to: Point, from: Point) -> Offset {
  Offset { x: Int(to.x) - from.x, y: Int(to.y) - from.y }
}

fn cross(u: Offset, v: Offset) -> i128 { i128(u.x) * v.y - i128(u.y) * v.x }

// The in-circle determinant of offsets up to this size fits in 64 bits.
const short_limit = 1 << 14

fn Offset.is_short(self) -> Bool { (@x.abs() <= short_limit) & (@y.abs() <= short_limit) }

inline fn short_circle_side(u: Offset, v: Offset, w: Offset) -> Int {
  require u.is_short(), v.is_short(), w.is_short()

  determinant = (u.x * u.x + u.y * u.y) * (v.x * w.y - v.y * w.x)
    + (v.x * v.x + v.y * v.y) * (w.x * u.y - w.y * u.x)
    + (w.x * w.x + w.y * w.y) * (u.x * v.y - u.y * v.x)
  determinant.sign()
}

const digit_base = 1 << 32

// The determinant can take 132 bits, so it's added up as `high * digit_base + low`.
fn long_circle_side(u: Offset, v: Offset, w: Offset) -> Int {
  (u_high, u_low) = circle_term(u, v, w)
  (v_high, v_low) = circle_term(v, w, u)
  (w_high, w_low) = circle_term(w, u, v)
  low = u_low + v_low + w_low
  high = u_high + v_high + w_high + (low >> 32)
  if high != 0 { Int(high.sign()) } else { Int((low & (digit_base - 1)) != 0) }
}

// Returns u's squared length times the cross product of v and w, as a high and a low part.
inline fn circle_term(u: Offset, v: Offset, w: Offset) -> (i128, i128) {
  square = i128(u.x) * u.x + i128(u.y) * u.y
  area = cross(v, w)
  ((square >> 32) * area, (square & (digit_base - 1)) * area)
}
