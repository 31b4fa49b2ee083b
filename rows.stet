// Sixteen values side by side, which a `simd fn` keeps in vector registers, and the tests on points
// that are done a row at a time.

import masks { Lane16 }
import cpu/filters

pub const width = 16

pub type Row = [u32; width]
pub type Mask = u16  // A bit for each item of a row.

pub inline fn row(item: fn(Lane16) -> u32) -> Row {
  var items = [u32(0); width]
  for k in 0..width { items[k] = item(k) }
  items
}

pub inline fn load(column: [u32], at: Size) -> Row {
  require at + width <= column.size

  row(k => column[at + k])
}

// Writes the chosen items one after another, and spoils the rest of a row's width.
pub inline fn pack(edit column: [u32], at: Size, items: Row, chosen: Mask) {
  require at + width <= column.size

  packed = filters.compress_u32(items, chosen)
  for k in 0..width { column[at + k] = packed[k] }
}

// Chooses the first `count` items, or all of them.
pub inline fn first(count: Size) -> Mask { Mask((1 << min(count, width)) - 1) }

// The step from one point to another, in whole numbers of at most 2^24, which an F32 holds exactly.
pub data Offset { x: F32, y: F32 }

// Says whether v points to the right of u. The answer is exact: `product` is rounded, but its error
// is a whole number that's small enough to be found exactly, and rounding the other side can't take
// it past that number or onto it.
pub inline fn turns_right(u: Offset, v: Offset) -> Bool {
  product = u.y * v.x
  u.x.mul_add(v.y, -product) < u.y.mul_add(v.x, -product)
}

// The true value is within `error` of `value`.
pub data Estimate { value: F32, error: F32 }

// Estimates the in-circle determinant, given the offsets from a point to a triangle's corners. It's
// positive if they run counterclockwise and the point is inside their circle.
//
// The determinant is a sum of six products, which are each rounded at most seven times. Their sizes
// add up to at most `size`, since two offsets' cross terms are at most the mean of their squares.
pub inline fn circle_depth(u: Offset, v: Offset, w: Offset) -> Estimate {
  (uu, vv, ww) = (square(u), square(v), square(w))
  size = uu.mul_add(vv + ww, vv * ww)
  Estimate {
    value: uu.mul_add(cross(v, w), vv.mul_add(cross(w, u), ww * cross(u, v))),
    error: size * eight_roundings,
  }
}

const eight_roundings: F32 = 8.0 / F32(1 << 24)

inline fn square(u: Offset) -> F32 { u.x.mul_add(u.x, u.y * u.y) }
inline fn cross(u: Offset, v: Offset) -> F32 { u.x.mul_add(v.y, -(u.y * v.x)) }
