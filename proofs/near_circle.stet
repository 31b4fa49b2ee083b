// Proves that `near_in_circle` gives the exact test's answer, though its arithmetic wraps.

part of rows

pub proof fn a_near_answer_is_exact(
  a: Point,
  b: Point,
  c: Point,
  p: Point,
  u: Offset,
  v: Offset,
  w: Offset,
) {
  require u.leads(p, a), v.leads(p, b), w.leads(p, c), circle_depth(u, v, w).is_small()
  require p != a, p != b, p != c, a != b, b != c, c != a

  claim near_in_circle(u, v, w) == geometry.in_circle(a, b, c, p)

  spec (r, s, t) = (between(p, a), between(p, b), between(p, c))
  small_numbers_fit(u, v, w, r, s, t)
  nothing_is_lost(u.as_point(), v.as_point(), w.as_point(), r, s, t)
  prove exact_depth(r, s, t) == geometry.exact_circle(a, b, c, p)
  prove exact_cross(s, t) == geometry.orientation(b, c, p)
  prove exact_cross(t, r) == geometry.orientation(c, a, p)
  prove exact_cross(r, s) == geometry.orientation(a, b, p)
}

spec fn fits(n: Int) -> Bool { -(1 << 31) < n < 1 << 31 }

spec fn all_fit(r: Displacement, s: Displacement, t: Displacement) -> Bool {
  fits(exact_depth(r, s, t))
    and fits(exact_cross(s, t))
    and fits(exact_cross(t, r))
    and fits(exact_cross(r, s))
}

proof fn small_numbers_fit(
  u: Offset,
  v: Offset,
  w: Offset,
  r: Displacement,
  s: Displacement,
  t: Displacement,
) {
  require u.is_exactly(r), v.is_exactly(s), w.is_exactly(t), circle_depth(u, v, w).is_small()
  require r != Displacement { x: 0, y: 0 },
    s != Displacement { x: 0, y: 0 },
    t != Displacement { x: 0, y: 0 }

  claim all_fit(r, s, t)

  spec (a, b, c) = (exact_square(r), exact_square(s), exact_square(t))
  depth_is_accurate(u, v, w, r, s, t)
  a_small_estimate_fits(circle_depth(u, v, w), exact_depth(r, s, t))

  // The three corners are alike.
  square_is_accurate(u, r)
  square_is_accurate(v, s)
  square_is_accurate(w, t)
  error_is_enough(square(u), square(v), square(w), a, b, c)
  products_are_small(a, b, c, F64(circle_depth(u, v, w).error))

  // So are the three cross products, which settle a tie.
  a_cross_fits(s, t)
  a_cross_fits(t, r)
  a_cross_fits(r, s)
}

proof fn a_small_estimate_fits(estimate: Estimate, n: Int) {
  require estimate.is_of(n), estimate.is_small()

  claim fits(n) and F64(estimate.error) <= 2.145e9

  prove real(n).abs() <= 2.145e9

  rounding.real_limits(n)
}

proof fn products_are_small(a: Square, b: Square, c: Square, error: F64) {
  require (most(a, b, c) + most(b, c, a) + most(c, a, b)) * 4.76e-7 <= error <= 2.145e9

  claim a * b <= 1 << 60 and b * c <= 1 << 60 and c * a <= 1 << 60

  a_product_is_small(a, b, c)
  a_product_is_small(b, c, a)
  a_product_is_small(c, a, b)
}

proof fn a_product_is_small(a: Square, b: Square, c: Square) {
  require most(a, b, c) <= 1e16

  claim a * b <= 1 << 60

  prove real(a * b).abs() <= 1e18

  rounding.real_limits(a * b)
}

proof fn a_cross_fits(s: Displacement, t: Displacement) {
  require exact_square(s) * exact_square(t) <= 1 << 60

  claim fits(exact_cross(s, t))

  spec (cross, dot) = (exact_cross(s, t), s.x * t.x + s.y * t.y)
  prove cross * cross + dot * dot == exact_square(s) * exact_square(t)
}

proof fn nothing_is_lost(
  a: Point,
  b: Point,
  c: Point,
  r: Displacement,
  s: Displacement,
  t: Displacement,
) {
  require a.x == r.x, a.y == r.y, b.x == s.x, b.y == s.y, c.x == t.x, c.y == t.y, all_fit(r, s, t)

  spec (x, y, z) = (wrapping_cross(b, c), wrapping_cross(c, a), wrapping_cross(a, b))
  claim x == exact_cross(s, t) and y == exact_cross(t, r) and z == exact_cross(r, s)
  claim wrapping_square(a) *% x +% wrapping_square(b) *% y +% wrapping_square(c) *% z
    == exact_depth(r, s, t)
}
