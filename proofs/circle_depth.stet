// Proves that `circle_depth` is never further from the determinant than its `error` says.
//
// One rounding is 5.97e-8 of an F32. The lemmas count seven, against the eight that are allowed.

part of rows

pub proof fn a_clear_depth_is_right(
  a: Point,
  b: Point,
  c: Point,
  p: Point,
  u: Offset,
  v: Offset,
  w: Offset,
) {
  require u.leads(p, a), v.leads(p, b), w.leads(p, c), p != a, p != b, p != c

  spec depth = circle_depth(u, v, w)
  claim if depth.value > depth.error { geometry.circle_side(a, b, c, p) == 1 }
  claim if depth.value < -depth.error { geometry.circle_side(a, b, c, p) == -1 }

  spec determinant = exact_depth(between(p, a), between(p, b), between(p, c))
  prove determinant == geometry.exact_circle(a, b, c, p)
  depth_is_accurate(u, v, w, between(p, a), between(p, b), between(p, c))
  sign_is_certain(depth, determinant)
}

spec fn exact_depth(r: Displacement, s: Displacement, t: Displacement) -> Int {
  exact_square(r) * exact_cross(s, t)
    + exact_square(s) * exact_cross(t, r)
    + exact_square(t) * exact_cross(r, s)
}

// Says whether n is within the estimate's error, with a little to spare.
spec fn Estimate.is_of(self, n: Int) -> Bool {
  rounding.has_bits(n, 102)
    and 1e-7 <= F64(@error) <= 1e30
    and F64(@value).abs() <= 1e32
    and is_near(F64(@value), real(n), F64(@error) * 0.97)
}

proof fn sign_is_certain(estimate: Estimate, n: Int) {
  require estimate.is_of(n)

  claim if estimate.value > estimate.error { n > 0 }
  claim if estimate.value < -estimate.error { n < 0 }
}

type Square = Int where 1 <= it <= 1 << 48
type Area = Int where -(1 << 48) <= it <= 1 << 48

proof fn depth_is_accurate(
  u: Offset,
  v: Offset,
  w: Offset,
  r: Displacement,
  s: Displacement,
  t: Displacement,
) {
  require u.is_exactly(r), v.is_exactly(s), w.is_exactly(t)
  require r != Displacement { x: 0, y: 0 },
    s != Displacement { x: 0, y: 0 },
    t != Displacement { x: 0, y: 0 }

  spec (a, b, c) = (exact_square(r), exact_square(s), exact_square(t))
  spec depth = circle_depth(u, v, w)
  claim depth.is_of(exact_depth(r, s, t))

  spec (uu, vv, ww) = (square(u), square(v), square(w))
  spec (x, y, z) = (cross(v, w), cross(w, u), cross(u, v))
  spec (d, e, f) = (exact_cross(s, t), exact_cross(t, r), exact_cross(r, s))

  // The three corners are alike.
  square_is_accurate(u, r)
  square_is_accurate(v, s)
  square_is_accurate(w, t)
  cross_is_accurate(v, w, s, t)
  cross_is_accurate(w, u, t, r)
  cross_is_accurate(u, v, r, s)
  term_is_accurate(uu, x, a, d, b, c)
  term_is_accurate(vv, y, b, e, c, a)
  term_is_accurate(ww, z, c, f, a, b)
  error_is_enough(uu, vv, ww, a, b, c)
  sum_is_accurate(
    depth,
    uu,
    vv,
    ww,
    x,
    y,
    z,
    a * d,
    b * e,
    c * f,
    most(a, b, c),
    most(b, c, a),
    most(c, a, b),
  )
}

// A square is rounded twice.
spec fn is_rounded_square(x: F32, n: Int) -> Bool {
  1 <= n <= 1 << 48 and 0.5 <= F64(x) <= 1e15 and is_near(F64(x), F64(n), F64(n) * 1.2e-7)
}

proof fn square_is_accurate(u: Offset, s: Displacement) {
  require u.is_exactly(s), s != Displacement { x: 0, y: 0 }

  claim is_rounded_square(square(u), exact_square(s))
}

// So is a cross product, and its terms add up to at most the mean of its two sides' squares.
spec fn is_rounded_cross(x: F32, n: Int, a: Square, b: Square) -> Bool {
  -(a + b) <= 2 * n <= a + b
    and F64(x).abs() <= 1e15
    and is_near(F64(x), F64(n), mean(a, b) * 1.25e-7)
}

spec fn mean(a: Square, b: Square) -> F64 { (F64(a) + F64(b)) * 0.50001 }

proof fn cross_is_accurate(u: Offset, v: Offset, s: Displacement, t: Displacement) {
  require u.is_exactly(s), v.is_exactly(t)
  require 1 <= exact_square(s) <= 1 << 48, 1 <= exact_square(t) <= 1 << 48

  claim is_rounded_cross(cross(u, v), exact_cross(s, t), exact_square(s), exact_square(t))

  spec (a, b, c, d) = (F64(u.x), F64(u.y), F64(v.x), F64(v.y))
  spec squares = a * a + b * b + c * c + d * d
  cross_in_floats(u, v)
  cross_in_integers(s.x, s.y, t.x, t.y)
  cross_errors_add_up(
    F64(cross(u, v)),
    a * d - b * c,
    F64(exact_cross(s, t)),
    squares,
    exact_square(s),
    exact_square(t),
  )
  cross_is_at_most_the_mean(s, t)
}

proof fn cross_in_floats(u: Offset, v: Offset) {
  spec (a, b, c, d) = (F64(u.x), F64(u.y), F64(v.x), F64(v.y))

  require a.abs() <= 1e7, b.abs() <= 1e7, c.abs() <= 1e7, d.abs() <= 1e7

  spec squares = a * a + b * b + c * c + d * d
  claim is_near(F64(cross(u, v)), a * d - b * c, squares * 0.6e-7 + 1e-20)
  claim F64(cross(u, v)).abs() <= 1e15 and (a * d - b * c).abs() <= 1e15 and 0.0 <= squares <= 1e15
}

proof fn cross_in_integers(sx: Distance, sy: Distance, tx: Distance, ty: Distance) {
  spec (a, b, c, d) = (F64(sx), F64(sy), F64(tx), F64(ty))
  spec squares = a * a + b * b + c * c + d * d
  claim is_near(a * d - b * c, F64(sx * ty - sy * tx), squares * 1e-14 + 1e-9)
  claim squares <= (F64(sx * sx + sy * sy) + F64(tx * tx + ty * ty)) * 1.00001 + 1e-9
}

proof fn cross_errors_add_up(x: F64, y: F64, z: F64, squares: F64, a: Square, b: Square) {
  require x.abs() <= 1e15, y.abs() <= 1e15, z.abs() <= 1e15, 0.0 <= squares <= 1e15
  require squares <= (F64(a) + F64(b)) * 1.00001 + 1e-9
  require is_near(x, y, squares * 0.6e-7 + 1e-20), is_near(y, z, squares * 1e-14 + 1e-9)

  claim is_near(x, z, mean(a, b) * 1.25e-7)
}

proof fn cross_is_at_most_the_mean(s: Displacement, t: Displacement) {
  spec sum = exact_square(s) + exact_square(t)
  claim -sum <= 2 * exact_cross(s, t) <= sum

  // The room on each side is a sum of squares.
  prove (s.x - t.y) * (s.x - t.y) + (s.y + t.x) * (s.y + t.x) >= 0
  prove (s.x + t.y) * (s.x + t.y) + (s.y - t.x) * (s.y - t.x) >= 0
}

// The most that the square a times a cross product can be, given the squares of its two sides.
spec fn most(a: Square, b: Square, c: Square) -> F64 {
  claim 0.9 <= result <= 1e29

  F64(a) * mean(b, c) * 1.0001
}

// A square times a cross product is off by four roundings.
spec fn is_rounded_term(square: F32, cross: F32, n: Int, most: F64) -> Bool {
  0.5 <= F64(square) <= 1e15
    and F64(cross).abs() <= 1e15
    and 0.9 <= most <= 1e29
    and rounding.has_bits(n, 96)
    and F64(square) * F64(cross).abs() <= most
    and bounds.is_about(F64(square) * F64(cross), n, most * 1.001, most * 2.47e-7 * 1.002)
}

proof fn term_is_accurate(uu: F32, x: F32, a: Square, d: Area, b: Square, c: Square) {
  require is_rounded_square(uu, a), is_rounded_cross(x, d, b, c)

  claim is_rounded_term(uu, x, a * d, most(a, b, c))

  term_in_floats(F64(uu), F64(x), F64(a), F64(d), mean(b, c))
  bounds.multiply(F64(uu) * F64(x), a, d, most(a, b, c), most(a, b, c) * 2.47e-7)
}

proof fn term_in_floats(x: F64, y: F64, a: F64, d: F64, mean: F64) {
  require 0.9 <= a <= 1e15, 0.9 <= mean <= 1e15, 0.5 <= x <= 1e15, y.abs() <= 1e15, d.abs() <= 1e15
  require is_near(x, a, a * 1.2e-7), d.abs() <= mean, is_near(y, d, mean * 1.25e-7)

  spec most = a * mean * 1.0001
  claim is_near(x * y, a * d, most * 2.47e-7)
  claim (a * d).abs() <= most and a.abs() * d.abs() <= most
  claim (x * y).abs() <= most and x * y.abs() <= most
}

proof fn error_is_enough(uu: F32, vv: F32, ww: F32, a: Square, b: Square, c: Square) {
  require is_rounded_square(uu, a), is_rounded_square(vv, b), is_rounded_square(ww, c)

  spec error = F64(uu.mul_add(vv + ww, vv * ww) * eight_roundings)
  claim (most(a, b, c) + most(b, c, a) + most(c, a, b)) * 4.76e-7 <= error <= 1e30
}

// Adding the terms up takes three more.
proof fn sum_is_accurate(
  depth: Estimate,
  uu: F32,
  vv: F32,
  ww: F32,
  x: F32,
  y: F32,
  z: F32,
  a: Int,
  b: Int,
  c: Int,
  p: F64,
  q: F64,
  r: F64,
) {
  require is_rounded_term(uu, x, a, p), is_rounded_term(vv, y, b, q), is_rounded_term(ww, z, c, r)
  require identical(depth.value, uu.mul_add(x, vv.mul_add(y, ww * z)))
  require (p + q + r) * 4.76e-7 <= F64(depth.error) <= 1e30

  claim depth.is_of(a + b + c)

  spec (first, second, third) = (F64(uu) * F64(x), F64(vv) * F64(y), F64(ww) * F64(z))
  spec (e, f, g) = (p * 2.47e-7 * 1.002, q * 2.47e-7 * 1.002, r * 2.47e-7 * 1.002)
  spec (s, h) = ((p * 1.001 + q * 1.001) * 1.001, (e + f) * 1.0015)
  bounds.add(first, a, p * 1.001, e, second, b, q * 1.001, f)
  bounds.add(first + second, a + b, s, h, third, c, r * 1.001, g)
  sum_in_floats(uu, vv, ww, x, y, z)
  sizes_add_up(
    F64(depth.value),
    first + second + third,
    F64(uu) * F64(x).abs(),
    F64(vv) * F64(y).abs(),
    F64(ww) * F64(z).abs(),
    p,
    q,
    r,
  )
  bounds.chain(
    F64(depth.value),
    first + second + third,
    real(a + b + c),
    (p + q + r) * 1.82e-7,
    (h + g) * 1.0015,
    F64(depth.error) * 0.97,
  )
}

proof fn sum_in_floats(uu: F32, vv: F32, ww: F32, x: F32, y: F32, z: F32) {
  require 0.5 <= F64(uu) <= 1e15, 0.5 <= F64(vv) <= 1e15, 0.5 <= F64(ww) <= 1e15
  require F64(x).abs() <= 1e15, F64(y).abs() <= 1e15, F64(z).abs() <= 1e15

  spec value = F64(uu.mul_add(x, vv.mul_add(y, ww * z)))
  spec size = F64(uu) * F64(x).abs() + F64(vv) * F64(y).abs() + F64(ww) * F64(z).abs()
  claim is_near(
    value,
    F64(uu) * F64(x) + F64(vv) * F64(y) + F64(ww) * F64(z),
    size * 1.81e-7 + 1e-30,
  )
  claim value.abs() <= 1e32
}

proof fn sizes_add_up(value: F64, sum: F64, a: F64, b: F64, c: F64, p: F64, q: F64, r: F64) {
  require 0.0 <= a <= p,
    0.0 <= b <= q,
    0.0 <= c <= r,
    0.9 <= p <= 1e29,
    0.9 <= q <= 1e29,
    0.9 <= r <= 1e29
  require is_near(value, sum, (a + b + c) * 1.81e-7 + 1e-30)

  claim is_near(value, sum, (p + q + r) * 1.82e-7)

  prove (a + b + c) * 1.81e-7 + 1e-30 <= (p + q + r) * 1.82e-7
}
