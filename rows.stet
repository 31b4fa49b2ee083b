// Sixteen values side by side, which a `simd fn` keeps in vector registers, and the tests on points
// that are done a row at a time.

part proofs/offsets, proofs/circle_depth, proofs/near_circle, proofs/turn, proofs/clearance
part proofs/clearance_centre, proofs/clearance_scale, proofs/clearance_gap, proofs/clearance_radius

import masks { Lane16 }
import cpu/filters
import ./cell { Cell, Displacement, Distance }
import ./geometry { Point }
import ./proofs/bounds
import ./proofs/rounding { is_near, real }

pub const width = 16

pub type Row = [u32; width]
pub type Mask = u16  // A bit for each item of a row.

pub inline fn row(item: fn(Lane16) -> u32) -> Row {
  var items = [u32(0); width]
  for k in 0..width {
    invariant every j in 0..k { items[j] == item(j) }

    items[k] = item(k)
  }

  items
}

pub inline fn load(column: [u32], at: Size) -> Row {
  require at + width <= column.size

  row(k => column[at + k])
}

// Writes the chosen items one after another, and spoils the rest of a row's width.
pub inline fn pack(edit column: [u32], at: Size, items: Row, chosen: Mask) {
  require at + width <= column.size

  spec end = at + chosen.count_ones()
  claim every i in 0..at { column[i] == (old column)[i] }
  claim every k in 0..width {
    if has_bit(chosen, k) {
      any i in at..end { column[i] == items[k] }
    }
  }

  claim every i in at..end {
    any k in 0..width { has_bit(chosen, k) and column[i] == items[k] }
  }

  packed = filters.compress_u32(items, chosen)
  for k in 0..width { column[at + k] = packed[k] }
}

// Chooses the first `count` items, or all of them.
pub inline fn first(count: Size) -> Mask { Mask((1 << min(count, width)) - 1) }

pub inline fn each_chosen(chosen: Mask, visit: fn(Lane16)) {
  var rest = chosen
  while rest != 0 {
    visit(rest.trailing_zeros())
    rest &= rest - 1
  }
}

// The way from one point to another, in whole numbers of at most 2^24, which an F32 holds exactly.
pub data Offset { x: F32, y: F32 }

// Says whether v points to the right of u. The answer is exact: `product` is rounded, but its error
// is a whole number that's small enough to be found exactly, and rounding the other side can't take
// it past that number or onto it.
pub inline fn turns_right(u: Offset, v: Offset) -> Bool {
  product = u.y * v.x
  u.x.mul_add(v.y, -product) < u.y.mul_add(v.x, -product)
}

// The true value is within `error` of `value`.
pub data Estimate { value: F32, error: F32 }

// Estimates the in-circle determinant, given the offsets from a point to a triangle's corners. It's
// positive if they run counterclockwise and the point is inside their circle.
//
// The determinant is a sum of six products, which are each rounded at most seven times. Their sizes
// add up to at most `size`, since two offsets' cross terms are at most the mean of their squares.
pub inline fn circle_depth(u: Offset, v: Offset, w: Offset) -> Estimate {
  (uu, vv, ww) = (square(u), square(v), square(w))
  size = uu.mul_add(vv + ww, vv * ww)
  Estimate {
    value: uu.mul_add(cross(v, w), vv.mul_add(cross(w, u), ww * cross(u, v))),
    error: size * eight_roundings,
  }
}

// Says whether the determinant is surely below 2^31 in size, so that `near_in_circle` can be used.
pub inline fn Estimate.is_small(self) -> Bool { @value.abs() + @error < 2.14e9 }

// Gives `geometry.in_circle`'s answer, ties included, if the estimate for these offsets is small.
// It only works out the lowest 32 bits of each number, since those are then the whole answer.
pub inline fn near_in_circle(u: Offset, v: Offset, w: Offset) -> Bool {
  wrapping_in_circle(u.as_point(), v.as_point(), w.as_point())
}

inline fn Offset.as_point(self) -> Point { Point { x: whole(@x), y: whole(@y) } }
inline fn whole(x: F32) -> i32 { i32(x.to_int_clamped(-(1 << 24), 1 << 24)) }

inline fn wrapping_in_circle(a: Point, b: Point, c: Point) -> Bool {
  (facing_a, facing_b, facing_c) =
    (wrapping_cross(b, c), wrapping_cross(c, a), wrapping_cross(a, b))
  depth = wrapping_square(a) *% facing_a
    +% wrapping_square(b) *% facing_b
    +% wrapping_square(c) *% facing_c

  // A tie goes by which of the four is last, as in `geometry.wins_tie`.
  (later, facing) = if follows(a, b) { (a, facing_a) } else { (b, facing_b) }
  (last, tie) = if follows(later, c) { (later, facing) } else { (c, facing_c) }
  (depth > 0) | ((depth == 0) & follows(last, origin) & (tie > 0))
}

const origin = Point { x: 0, y: 0 }

inline fn wrapping_square(a: Point) -> i32 { a.x *% a.x +% a.y *% a.y }
inline fn wrapping_cross(a: Point, b: Point) -> i32 { a.x *% b.y -% a.y *% b.x }

// This is `b.precedes(a)`, with no branches.
inline fn follows(a: Point, b: Point) -> Bool { (a.x > b.x) | ((a.x == b.x) & (a.y > b.y)) }

const eight_roundings: F32 = 8.0 / F32(1 << 24)

inline fn square(u: Offset) -> F32 { u.x.mul_add(u.x, u.y * u.y) }
inline fn cross(u: Offset, v: Offset) -> F32 { u.x.mul_add(v.y, -(u.y * v.x)) }

// A triangle's circumcircle, with every length multiplied by `scale` so that nothing is divided.
// The centre is `east` and `north` of the first corner.
pub type Circle { east: F32, north: F32, radius: F32, scale: F32, error: F32 }

// Without this factor, which rounds nothing, the radius's square could overflow.
const shrink: F32 = 1.0 / F32(1 << 24)
const twice_shrink = 2.0 * shrink

// Takes the offsets from the first corner to the others, which run counterclockwise.
pub inline fn Circle.through(u: Offset, v: Offset) -> Circle {
  (uu, vv, product) = (square(u) * shrink, square(v) * shrink, u.y * v.x)
  (east, north) = (v.y * uu - u.y * vv, u.x * vv - v.x * uu)
  Circle {
    east,
    north,
    radius: (east * east + north * north).sqrt(),
    scale: (u.x.mul_add(v.y, -product) - u.y.mul_add(v.x, -product)) * twice_shrink,

    // The errors in a clearance that's near 0 add up to less than 32 roundings of this sum.
    error: ((v.x.abs() + v.y.abs()) * uu + (u.x.abs() + u.y.abs()) * vv) * (4.0 * eight_roundings),
  }
}

// Estimates how far the circle stays inside a rectangle, given the offsets from the first corner of
// the triangle to the rectangle's least and greatest corners. Only the sign means anything.
pub inline fn Circle.clearance(self, least: Offset, greatest: Offset) -> Estimate {
  across = lesser(@east - @scale * least.x, @scale * greatest.x - @east)
  along = lesser(@north - @scale * least.y, @scale * greatest.y - @north)
  Estimate { value: lesser(across, along) - @radius, error: @error }
}

// This is one instruction, where `min` has to allow for NaN.
inline fn lesser(a: F32, b: F32) -> F32 {
  if a < b { a } else { b }
}
