// Exact tests on points of the grid. Nothing here rounds or overflows, for any 32-bit coordinates.

must not panic

pub data Point { x: i32, y: i32 }

// Orders points by x, and then by y.
pub fn Point.precedes(self, other: Point) -> Bool {
  @x < other.x or (@x == other.x and @y < other.y)
}

// Returns twice the area of the triangle. It's positive if a, b and c run counterclockwise,
// negative if they run clockwise, and 0 if they're on one line.
pub inline fn orientation(a: Point, b: Point, c: Point) -> i128 {
  claim result == exact_orientation(a, b, c)

  cross(offset(b, a), offset(c, a))
}

// Returns a number that's positive if the way from c to d heads to the left of the way from a to b,
// negative if it heads to the right, and 0 if they're parallel.
pub inline fn turn_between(a: Point, b: Point, c: Point, d: Point) -> i128 {
  claim result == exact_orientation(a, b, d) - exact_orientation(a, b, c)

  cross(offset(b, a), offset(d, c))
}

// Says whether p is on the segment from a to b, counting its ends.
pub fn is_on_segment(a: Point, b: Point, p: Point) -> Bool {
  p == a or p == b or (orientation(a, b, p) == 0 and a.precedes(p) == p.precedes(b))
}

// Says whether the segments from a to b and from c to d cross at one point that's an end of
// neither.
pub fn segments_cross(a: Point, b: Point, c: Point, d: Point) -> Bool {
  separates(a, b, c, d) and separates(c, d, a, b)
}

// Says whether p and q are on opposite sides of the line through a and b.
fn separates(a: Point, b: Point, p: Point, q: Point) -> Bool {
  (p_side, q_side) = (orientation(a, b, p), orientation(a, b, q))
  p_side < 0 < q_side or q_side < 0 < p_side
}

// A distance in grid units.
pub type Length = Int where it >= 0

// Says whether the straight distance from a to b is at most `length`.
pub inline fn is_within(a: Point, b: Point, length: Length) -> Bool {
  claim result == (squared_distance(a, b) <= length * length)

  way = offset(b, a)
  i128(way.x) * way.x + i128(way.y) * way.y <= i128(length) * length
}

// Returns 1 if p is inside the circle through a, b and c, 0 if it's on it and -1 if it's outside.
// The signs are the other way around if a, b and c run clockwise.
pub inline fn circle_side(a: Point, b: Point, c: Point, p: Point) -> Int {
  claim is_sign_of(result, exact_circle(a, b, c, p))

  (u, v, w) = (offset(a, p), offset(b, p), offset(c, p))
  if u.is_short() & v.is_short() & w.is_short() {
    short_circle_side(u.shortened(), v.shortened(), w.shortened())
  } else {
    long_circle_side(u, v, w)
  }
}

// Says whether p is inside the circle through a, b and c, which run counterclockwise.
//
// If all four are on the circle, the last of them by `precedes` counts as just outside the circle
// through the other three. That depends only on positions, so a set of points has exactly one mesh.
pub inline fn in_circle(a: Point, b: Point, c: Point, p: Point) -> Bool {
  claim if exact_circle(a, b, c, p) != 0 { result == (exact_circle(a, b, c, p) > 0) }

  side = circle_side(a, b, c, p)
  if side != 0 { side > 0 } else { wins_tie(a, b, c, p) }
}

// Moving a corner outward makes the circle swell on that corner's side of the opposite edge.
fn wins_tie(a: Point, b: Point, c: Point, p: Point) -> Bool {
  last = later(later(a, b), later(c, p))
  if last == p { return false }
  if last == a { return orientation(b, c, p) > 0 }
  if last == b { return orientation(c, a, p) > 0 }
  orientation(a, b, p) > 0
}

fn later(a: Point, b: Point) -> Point {
  if a.precedes(b) { b } else { a }
}

type Difference = Int where -(1 << 32) < it < 1 << 32
type Offset { x: Difference, y: Difference }

fn offset(to: Point, from: Point) -> Offset {
  Offset { x: Int(to.x) - from.x, y: Int(to.y) - from.y }
}

fn cross(u: Offset, v: Offset) -> i128 { i128(u.x) * v.y - i128(u.y) * v.x }

// The in-circle determinant of offsets up to this size fits in 64 bits.
const short_limit = 1 << 14

fn Offset.is_short(self) -> Bool { (@x.abs() <= short_limit) & (@y.abs() <= short_limit) }

type ShortDifference = Int where -short_limit <= it <= short_limit
type ShortOffset { x: ShortDifference, y: ShortDifference }

inline fn Offset.shortened(self) -> ShortOffset {
  require @is_short()

  ShortOffset { x: @x, y: @y }
}

inline fn short_circle_side(u: ShortOffset, v: ShortOffset, w: ShortOffset) -> Int {
  claim is_sign_of(result, lifted_determinant(u.x, u.y, v.x, v.y, w.x, w.y))

  determinant = (u.x * u.x + u.y * u.y) * (v.x * w.y - v.y * w.x)
    + (v.x * v.x + v.y * v.y) * (w.x * u.y - w.y * u.x)
    + (w.x * w.x + w.y * w.y) * (u.x * v.y - u.y * v.x)
  determinant.sign()
}

const digit_base = 1 << 32

// The determinant can take 132 bits, so it's added up as `high * digit_base + low`.
fn long_circle_side(u: Offset, v: Offset, w: Offset) -> Int {
  claim is_sign_of(result, lifted_determinant(u.x, u.y, v.x, v.y, w.x, w.y))

  (u_high, u_low) = circle_term(u, v, w)
  (v_high, v_low) = circle_term(v, w, u)
  (w_high, w_low) = circle_term(w, u, v)
  low = u_low + v_low + w_low
  high = u_high + v_high + w_high + (low >> 32)
  if high != 0 { Int(high.sign()) } else { Int((low & (digit_base - 1)) != 0) }
}

// Returns u's squared length times the cross product of v and w, as a high and a low part.
inline fn circle_term(u: Offset, v: Offset, w: Offset) -> (i128, i128) {
  claim result.0 * digit_base + result.1 == (u.x * u.x + u.y * u.y) * (v.x * w.y - v.y * w.x)

  square = i128(u.x) * u.x + i128(u.y) * u.y
  area = cross(v, w)
  ((square >> 32) * area, (square & (digit_base - 1)) * area)
}

// The textbook formulas, in unbounded integers.

pub spec fn exact_orientation(a: Point, b: Point, c: Point) -> Int {
  a.x * (b.y - c.y) + b.x * (c.y - a.y) + c.x * (a.y - b.y)
}

pub spec fn exact_circle(a: Point, b: Point, c: Point, p: Point) -> Int {
  lifted_determinant(a.x - p.x, a.y - p.y, b.x - p.x, b.y - p.y, c.x - p.x, c.y - p.y)
}

pub spec fn lifted_determinant(ux: Int, uy: Int, vx: Int, vy: Int, wx: Int, wy: Int) -> Int {
  (ux * ux + uy * uy) * (vx * wy - vy * wx)
    - (vx * vx + vy * vy) * (ux * wy - uy * wx)
    + (wx * wx + wy * wy) * (ux * vy - uy * vx)
}

spec fn is_sign_of(sign: Int, n: Int) -> Bool {
  sign == if n > 0 { 1 } else if n < 0 { -1 } else { 0 }
}

// The two triangles on an edge always agree about it, and it's kept exactly when the other diagonal
// of their quadrilateral wouldn't be. So no tie is left open, and none is decided both ways.
pub proof fn one_diagonal_is_kept(a: Point, b: Point, c: Point, d: Point) {
  require orientation(a, b, c) > 0, orientation(b, c, d) > 0
  require orientation(c, d, a) > 0, orientation(d, a, b) > 0

  claim in_circle(a, b, c, d) == in_circle(c, d, a, b)
  claim in_circle(a, b, c, d) != in_circle(b, c, d, a)
}

// An edge from a to b that fails the test can always be flipped, since neither of the two triangles
// on the other diagonal is flat or inside out.
pub proof fn a_flip_turns_nothing_over(a: Point, b: Point, c: Point, d: Point) {
  require orientation(a, b, c) > 0, orientation(b, a, d) > 0, in_circle(a, b, c, d)

  claim orientation(d, b, c) > 0 and orientation(d, c, a) > 0

  spec (above, below) = (exact_orientation(a, b, c), exact_orientation(b, a, d))
  spec depth = exact_circle(a, b, c, d)

  // Each new area, times the edge's squared length, is d's depth plus two positive terms.
  prove depth >= 0
  prove squared_distance(a, b) * exact_orientation(d, b, c)
    == depth + squared_distance(b, c) * below + squared_distance(b, d) * above
  prove squared_distance(a, b) * exact_orientation(d, c, a)
    == depth + squared_distance(a, c) * below + squared_distance(a, d) * above
}

// It doesn't matter which of a triangle's corners is named first.
pub proof fn any_corner_can_be_first(a: Point, b: Point, c: Point, p: Point) {
  require orientation(a, b, c) > 0

  claim in_circle(a, b, c, p) == in_circle(b, c, a, p)
}

// So a walk that ends on the triangle that holds a new point has found one that it replaces.
pub proof fn a_triangle_is_inside_its_circle(a: Point, b: Point, c: Point, p: Point) {
  require orientation(a, b, c) > 0, p != a, p != b, p != c
  require orientation(p, a, b) >= 0, orientation(p, b, c) >= 0, orientation(p, c, a) >= 0

  claim in_circle(a, b, c, p)

  spec (x, y, z) =
    (exact_orientation(p, b, c), exact_orientation(p, c, a), exact_orientation(p, a, b))

  // p cuts the triangle into three, and the determinant weights each part by a squared distance.
  prove x + y + z == exact_orientation(a, b, c)
  prove exact_circle(a, b, c, p)
    == squared_distance(a, p) * x + squared_distance(b, p) * y + squared_distance(c, p) * z
  prove squared_distance(a, p) * x >= x
  prove squared_distance(b, p) * y >= y
  prove squared_distance(c, p) * z >= z
}

pub spec fn squared_distance(a: Point, b: Point) -> Int {
  claim if a != b { result >= 1 }

  (a.x - b.x) * (a.x - b.x) + (a.y - b.y) * (a.y - b.y)
}
