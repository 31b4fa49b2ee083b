// For clearance.stet: how far a circle's scale can be off.

part of rows

// The scale is a cross product, whose two terms are each at most half of the magnitude.
proof fn scale_is_accurate(
  u: Offset,
  v: Offset,
  s: Displacement,
  t: Displacement,
  a: Square,
  b: Square,
) {
  require u.is_exactly(s), v.is_exactly(t), a == exact_square(s), b == exact_square(t)

  spec (scale, magnitude) = (Circle.through(u, v).scale, magnitude_of(s, t, a, b))
  claim is_about_scale(scale, 2 * exact_cross(s, t), magnitude)

  spec cross = F64(s.x) * F64(t.y) - F64(s.y) * F64(t.x)
  terms_are_small(s, t, a, b)
  scale_in_floats(u.x, u.y, v.x, v.y, magnitude)
  scale_in_integers(s.x, s.y, t.x, t.y, magnitude)
  scale_errors_add_up(
    grown(scale),
    cross,
    F64(exact_cross(s, t)),
    F64(2 * exact_cross(s, t)),
    magnitude,
  )
}

spec fn is_small_term(x: F64, y: F64, magnitude: F64) -> Bool {
  2.0 <= magnitude <= 2e22
    and x.abs() <= 8.4e6
    and y.abs() <= 8.4e6
    and x.abs() * y.abs() <= magnitude * 0.501
}

// One term's rounding is taken out again, so only the square of a rounding is left of it.
proof fn scale_in_floats(ux: F32, uy: F32, vx: F32, vy: F32, magnitude: F64) {
  require is_small_term(F64(ux), F64(vy), magnitude), is_small_term(F64(uy), F64(vx), magnitude)

  spec (first, second, product) = (F64(ux) * F64(vy), F64(uy) * F64(vx), uy * vx)
  spec (left, right) = (ux.mul_add(vy, -product), uy.mul_add(vx, -product))
  spec scale = grown((left - right) * twice_shrink)
  claim is_near(scale * 0.5, first - second, scale.abs() * 9.2e-8 + magnitude * 6e-15)
  claim scale.abs() <= 1e15 and (first - second).abs() <= 2e14

  one_product(uy, vx, magnitude)
  one_rest(ux, vy, product, magnitude)
  one_rest(uy, vx, product, magnitude)
  rests_add_up(F64(left), F64(right), first, second, F64(product), magnitude)
  doubling_is_accurate(left, right, magnitude)
  doubling_adds_two(scale * 0.5, scale.abs(), F64(left) - F64(right), first - second, magnitude)
}

proof fn one_product(x: F32, y: F32, magnitude: F64) {
  require is_small_term(F64(x), F64(y), magnitude)

  claim F64(x * y).abs() <= magnitude * 0.52
  claim F64(x * y).abs() <= 7.1e13 and is_near(F64(x * y), F64(x) * F64(y), magnitude * 3e-8)

  prove F64(x * y).abs() <= F64(x).abs() * F64(y).abs() * 1.001 + 1e-30
  prove is_near(F64(x * y), F64(x) * F64(y), F64(x).abs() * F64(y).abs() * 5.97e-8 + 1e-30)
}

spec fn is_about_rest(rest: F64, exact: F64, product: F64, magnitude: F64) -> Bool {
  rest.abs() <= 2e14
    and exact.abs() <= 7.1e13
    and exact.abs() <= magnitude * 0.51
    and is_near(rest, exact - product, rest.abs() * 6.01e-8 + magnitude * 0.3e-15)
}

proof fn one_rest(x: F32, y: F32, product: F32, magnitude: F64) {
  require is_small_term(F64(x), F64(y), magnitude), F64(product).abs() <= 7.1e13
  require F64(product).abs() <= magnitude * 0.52

  spec (rest, exact) = (F64(x.mul_add(y, -product)), F64(x) * F64(y))
  claim is_about_rest(rest, exact, F64(product), magnitude)

  spec size = F64(x).abs() * F64(y).abs()
  prove exact.abs() <= size * 1.001 + 1e-30
  prove rest.abs() <= 2e14
  rest_in_floats(x, y, product)
  prove rest.abs() * 6e-8 + (size + F64(product).abs()) * 0.25e-15 + 1e-25
    <= rest.abs() * 6.01e-8 + magnitude * 0.3e-15
}

proof fn rest_in_floats(x: F32, y: F32, product: F32) {
  require F64(x).abs() <= 8.4e6, F64(y).abs() <= 8.4e6, F64(product).abs() <= 7.1e13

  spec (rest, size) =
    (F64(x.mul_add(y, -product)), F64(x).abs() * F64(y).abs() + F64(product).abs())
  claim is_near(
    rest,
    F64(x) * F64(y) - F64(product),
    rest.abs() * 6e-8 + size * 0.25e-15 + 1e-25,
  ) by {
    cases rest >= 0.0
  }
}

proof fn rests_add_up(
  left: F64,
  right: F64,
  first: F64,
  second: F64,
  product: F64,
  magnitude: F64,
) {
  require 2.0 <= magnitude <= 2e22,
    product.abs() <= 7.1e13,
    is_near(product, second, magnitude * 3e-8)
  require is_about_rest(left, first, product, magnitude),
    is_about_rest(right, second, product, magnitude)

  spec size = (left - right).abs()
  claim is_near(left - right, first - second, size * 6.1e-8 + magnitude * 5.5e-15)

  prove right.abs() <= magnitude * 3.01e-8
  prove left.abs() <= size * 1.0001 + magnitude * 3.02e-8
  spec (e, f) = (size * 6.03e-8 + magnitude * 2.2e-15, magnitude * 2.2e-15)
  prove left.abs() * 6.01e-8 + magnitude * 0.3e-15 <= e
  prove right.abs() * 6.01e-8 + magnitude * 0.3e-15 <= f
  differences_are_near(left, first - product, e, right, second - product, f)
  product_cancels(first, second, product, magnitude)
  chain(
    left - right,
    (first - product) - (second - product),
    first - second,
    (e + f) * 1.001,
    magnitude * 1e-15,
    size * 6.1e-8 + magnitude * 5.5e-15,
  )
}

proof fn differences_are_near(x: F64, a: F64, e: F64, y: F64, b: F64, f: F64) {
  require 1e-15 <= e <= 1e15,
    1e-15 <= f <= 1e15,
    x.abs() <= 1e15,
    a.abs() <= 1e15,
    y.abs() <= 1e15,
    b.abs() <= 1e15
  require is_near(x, a, e), is_near(y, b, f), x.abs() <= e * 1e9, y.abs() <= f * 1e9

  claim is_near(x - y, a - b, (e + f) * 1.001)

  prove a.abs() <= e * 1e10 and b.abs() <= f * 1e10
}

proof fn product_cancels(first: F64, second: F64, product: F64, magnitude: F64) {
  require 2.0 <= magnitude <= 2e22,
    first.abs() <= 7.1e13,
    second.abs() <= 7.1e13,
    product.abs() <= 7.1e13
  require first.abs() <= magnitude * 0.51, second.abs() <= magnitude * 0.51
  require is_near(product, second, magnitude * 3e-8)

  claim is_near((first - product) - (second - product), first - second, magnitude * 1e-15)

  prove product.abs() <= magnitude * 0.52
}

proof fn doubling_is_accurate(left: F32, right: F32, magnitude: F64) {
  require F64(left).abs() <= 2e14, F64(right).abs() <= 2e14, 2.0 <= magnitude <= 2e22

  spec exact = F64(left) - F64(right)
  spec scale = grown((left - right) * twice_shrink)
  claim scale.abs() <= 1e15 and exact.abs() <= 5e14
  claim is_near(scale * 0.5, exact, exact.abs() * 1.2e-7 + magnitude * 1.3e-16)

  spec rounded = F64(left - right)
  prove is_near(rounded, exact, exact.abs() * 5.97e-8 + 1e-20) by { cases left >= right }
  two_roundings(scale * 0.5, rounded, exact, magnitude)
}

proof fn two_roundings(x: F64, y: F64, z: F64, magnitude: F64) {
  require x.abs() <= 1e15, y.abs() <= 1e15, z.abs() <= 1e15, 2.0 <= magnitude <= 2e22
  require is_near(x, y, y.abs() * 5.97e-8 + 1e-20), is_near(y, z, z.abs() * 5.97e-8 + 1e-20)

  claim is_near(x, z, z.abs() * 1.2e-7 + magnitude * 1.3e-16)

  spec error = z.abs() * 5.99e-8 + magnitude * 0.6e-16
  chain(x, y, z, error, error, z.abs() * 1.2e-7 + magnitude * 1.3e-16)
}

proof fn doubling_adds_two(half: F64, size: F64, difference: F64, cross: F64, magnitude: F64) {
  require 2.0 <= magnitude <= 2e22,
    0.0 <= size <= 1e15,
    half.abs() <= 1e15,
    half.abs() <= size * 0.5001 + 1e-20
  require difference.abs() <= 5e14, cross.abs() <= 2e14
  require is_near(half, difference, difference.abs() * 1.2e-7 + magnitude * 1.3e-16)
  require is_near(difference, cross, difference.abs() * 6.1e-8 + magnitude * 5.5e-15)

  claim is_near(half, cross, size * 9.2e-8 + magnitude * 6e-15)

  prove difference.abs() <= size * 0.501 + magnitude * 2e-16

  chain(
    half,
    difference,
    cross,
    size * 6.05e-8 + magnitude * 1.4e-16,
    size * 3.1e-8 + magnitude * 5.6e-15,
    size * 9.2e-8 + magnitude * 6e-15,
  )
}

proof fn scale_in_integers(sx: Distance, sy: Distance, tx: Distance, ty: Distance, magnitude: F64) {
  require is_small_term(F64(sx), F64(ty), magnitude), is_small_term(F64(sy), F64(tx), magnitude)

  spec (cross, exact) = (F64(sx) * F64(ty) - F64(sy) * F64(tx), sx * ty - sy * tx)
  claim rounding.has_bits(2 * exact, 49) and F64(exact).abs() <= magnitude * 1.1
  claim is_near(cross, F64(exact), magnitude * 1.13e-15)
  claim is_near(F64(exact), F64(2 * exact) * 0.5, magnitude * 0.4e-15)

  converting_is_accurate(sx, ty, magnitude)
  converting_is_accurate(sy, tx, magnitude)  // The two terms are alike.
  conversions_add_up(F64(sx) * F64(ty), F64(sy) * F64(tx), sx * ty, sy * tx, magnitude)
}

spec fn is_converted(x: F64, n: Int, magnitude: F64) -> Bool {
  -(1 << 47) <= n <= 1 << 47
    and x.abs() <= 1e14
    and x.abs() <= magnitude * 0.51
    and F64(n).abs() <= magnitude * 0.52
    and is_near(x, F64(n), magnitude * 0.24e-15)
}

proof fn converting_is_accurate(a: Distance, b: Distance, magnitude: F64) {
  require is_small_term(F64(a), F64(b), magnitude)

  claim is_converted(F64(a) * F64(b), a * b, magnitude)

  spec size = F64(a).abs() * F64(b).abs()
  prove (F64(a) * F64(b)).abs() <= size * 1.001 + 1e-25
  prove is_near(F64(a) * F64(b), F64(a * b), size * 4.6e-16 + 1e-25)
}

proof fn conversions_add_up(x: F64, y: F64, a: Area, b: Area, magnitude: F64) {
  require 2.0 <= magnitude <= 2e22, is_converted(x, a, magnitude), is_converted(y, b, magnitude)

  claim F64(a - b).abs() <= magnitude * 1.1
  claim is_near(x - y, F64(a - b), magnitude * 1.13e-15)
  claim is_near(F64(a - b), F64(2 * (a - b)) * 0.5, magnitude * 0.4e-15)

  conversions_subtract(a, b, magnitude)
  prove is_near(x - y, F64(a) - F64(b), magnitude * 0.72e-15) by {
    cases x >= y
    cases a >= b
  }

  chain(
    x - y,
    F64(a) - F64(b),
    F64(a - b),
    magnitude * 0.72e-15,
    magnitude * 0.4e-15,
    magnitude * 1.13e-15,
  )
}

proof fn conversions_subtract(a: Area, b: Area, magnitude: F64) {
  require 2.0 <= magnitude <= 2e22,
    F64(a).abs() <= magnitude * 0.52,
    F64(b).abs() <= magnitude * 0.52

  claim F64(a - b).abs() <= magnitude * 1.1
  claim is_near(F64(a) - F64(b), F64(a - b), magnitude * 0.4e-15)
  claim is_near(F64(a - b), F64(2 * (a - b)) * 0.5, magnitude * 0.4e-15)

  doubling_an_integer(a - b)
}

proof fn doubling_an_integer(n: Int) {
  require -(1 << 49) <= n <= 1 << 49

  claim is_near(F64(n), F64(2 * n) * 0.5, F64(n).abs() * 0.35e-15 + 1e-20)
}

proof fn scale_errors_add_up(scale: F64, cross: F64, exact: F64, twice: F64, magnitude: F64) {
  require 2.0 <= magnitude <= 2e22,
    scale.abs() <= 1e15,
    cross.abs() <= 2e14,
    exact.abs() <= 1e15,
    twice.abs() <= 1e15
  require exact.abs() <= magnitude * 1.1,
    is_near(scale * 0.5, cross, scale.abs() * 9.2e-8 + magnitude * 6e-15)
  require is_near(cross, exact, magnitude * 1.13e-15),
    is_near(exact, twice * 0.5, magnitude * 0.4e-15)

  claim is_near(scale, twice, scale.abs() * 1.86e-7 + magnitude * 1.55e-14)

  spec error = scale.abs() * 9.25e-8 + magnitude * 7.55e-15
  chain(
    scale * 0.5,
    cross,
    exact,
    scale.abs() * 9.2e-8 + magnitude * 6e-15,
    magnitude * 1.13e-15,
    scale.abs() * 9.22e-8 + magnitude * 7.14e-15,
  )
  chain(
    scale * 0.5,
    exact,
    twice * 0.5,
    scale.abs() * 9.22e-8 + magnitude * 7.14e-15,
    magnitude * 0.4e-15,
    error,
  )
  prove twice.abs() <= magnitude * 2.3
}

proof fn terms_are_small(s: Displacement, t: Displacement, a: Square, b: Square) {
  require a == exact_square(s), b == exact_square(t)

  spec magnitude = magnitude_of(s, t, a, b)
  claim is_small_term(F64(s.x), F64(t.y), magnitude)
    and is_small_term(F64(s.y), F64(t.x), magnitude)

  a_term_is_small(s.x, t.y, b)
  a_term_is_small(t.y, s.x, a)
  a_term_is_small(s.y, t.x, b)
  a_term_is_small(t.x, s.y, a)
}

proof fn a_term_is_small(p: Distance, q: Distance, square: Square) {
  require q * q <= square

  claim F64(p).abs() * F64(q).abs() <= size_of(p, square) * 1.0001
  claim if p != 0 { size_of(p, square) >= 1.0 }

  prove -square <= q <= square
}

// This is `bounds.chain` for smaller numbers. The prover can't span both ranges at once.
proof fn chain(a: F64, b: F64, c: F64, first: F64, second: F64, total: F64) {
  require 1e-17 <= first <= 1e17, 1e-17 <= second <= 1e17, 1e-17 <= total <= 1e18
  require a.abs() <= 1e17, b.abs() <= 1e17, c.abs() <= 1e17
  require is_near(a, b, first), is_near(b, c, second), (first + second) * 1.0001 <= total

  claim is_near(a, c, total)
}
