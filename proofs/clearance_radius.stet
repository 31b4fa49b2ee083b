// For clearance.stet: how far a circle's radius can be off.

part of rows

proof fn radius_is_accurate(x: F32, east: Int, e: F64, y: F32, north: Int, n: F64, length: Int) {
  require is_about_centre(x, east, e),
    is_about_centre(y, north, n),
    e + n >= 2.0,
    rounding.has_bits(length, 75)

  spec radius = grown((x * x + y * y).sqrt())
  spec is_beyond = length > 0 and length * length > east * east + north * north
  claim 0.0 <= F64((x * x + y * y).sqrt()) <= 1e16 and radius <= (e + n) * 1.02
  claim if is_beyond {
    real(length) >= 0.0 and real(length) >= radius - (e + n) * 6.2e-7
  }

  claim if not is_beyond { real(length) <= radius + (e + n) * 6.2e-7 }

  spec (a, b) = (rounding.absolute(east), rounding.absolute(north))
  rounding.real_absolute(east)
  rounding.real_absolute(north)
  rounding.real_sign(length)
  root_in_floats(x, y)
  sizes_are_near(grown(x), real(east), real(a), e)
  sizes_are_near(grown(y), real(north), real(b), n)
  if length > 0 {
    rounding.real_length(a, b, length)
    prove a * a + b * b == east * east + north * north
    lengths_are_near(grown(x).abs(), grown(y).abs(), radius, real(a), real(b), real(length), e, n)
  } else {
    lengths_are_near(grown(x).abs(), grown(y).abs(), radius, real(a), real(b), 0.0, e, n)
  }
}

// Says whether r is at most the length of (x, y), or at least that, but for rounding.
spec fn is_at_most_length(r: F64, x: F64, y: F64) -> Bool {
  r * r <= (x * x + y * y) * 1.00000027 + 1e-17
}

spec fn is_at_least_length(r: F64, x: F64, y: F64) -> Bool {
  x * x + y * y <= r * r * 1.00000027 + 1e-17
}

proof fn root_in_floats(x: F32, y: F32) {
  require F64(x).abs() <= 1e15, F64(y).abs() <= 1e15

  spec radius = (x * x + y * y).sqrt()
  claim 0.0 <= F64(radius) <= 1e16 and 0.0 <= grown(radius) <= 1e24
  claim is_at_most_length(grown(radius), grown(x).abs(), grown(y).abs())
  claim is_at_least_length(grown(radius), grown(x).abs(), grown(y).abs())
}

spec fn are_close(x: F64, a: F64, size: F64) -> Bool {
  0.02 <= size <= 7e21
    and 0.0 <= x <= size * 1.01
    and 0.0 <= a <= size * 1.01
    and x <= a + size * 3.11e-7
    and a <= x + size * 3.11e-7
}

proof fn sizes_are_near(x: F64, exact: F64, absolute: F64, size: F64) {
  require 0.02 <= size <= 7e21,
    x.abs() <= size * 1.01,
    exact.abs() <= size * 1.01,
    is_near(x, exact, size * 3.1e-7)
  require absolute >= 0.0, exact == absolute or exact == -absolute

  claim are_close(x.abs(), absolute, size)
}

proof fn lengths_are_near(
  x: F64,
  y: F64,
  radius: F64,
  a: F64,
  b: F64,
  length: F64,
  e: F64,
  n: F64,
) {
  require are_close(x, a, e),
    are_close(y, b, n),
    e + n >= 2.0,
    0.0 <= radius <= 1e24,
    0.0 <= length <= 1e24
  require is_at_most_length(radius, x, y), is_at_least_length(radius, x, y)

  claim radius <= (e + n) * 1.02
  claim if length * length <= (a * a + b * b) * 1.00000000001 + 1e-18 {
    length <= radius + (e + n) * 6.2e-7
  }

  claim if a * a + b * b <= length * length * 1.00000000001 + 1e-18 {
    length >= radius - (e + n) * 6.2e-7
  }

  triangle_inequality(x, y, radius, 0.0, 0.0, 0.0, e * 1.01, n * 1.01)
  prove radius <= (e + n) * 1.02
  if length * length <= (a * a + b * b) * 1.00000000001 + 1e-18 {
    triangle_inequality(a, b, length, x, y, radius, e * 3.11e-7, n * 3.11e-7)
  }

  if a * a + b * b <= length * length * 1.00000000001 + 1e-18 {
    triangle_inequality(x, y, radius, a, b, length, e * 3.11e-7, n * 3.11e-7)
  }
}

// If (x, y) is at most (a, b) plus (d, e), it's longer by at most d + e.
proof fn triangle_inequality(x: F64, y: F64, r: F64, a: F64, b: F64, s: F64, d: F64, e: F64) {
  require 0.0 <= x <= 1e24, 0.0 <= y <= 1e24, 0.0 <= r <= 1e24, 0.0 <= d <= 1e24
  require 0.0 <= a <= 1e24, 0.0 <= b <= 1e24, 0.0 <= s <= 1e24, 0.0 <= e <= 1e24
  require x <= a + d, y <= b + e, is_at_most_length(r, x, y), is_at_least_length(s, a, b)

  claim r <= (s + d + e) * 1.00000028 + 2e-8

  spec t = s * 1.000000136 + 4e-9
  prove a * a + b * b <= t * t
  roots_keep_their_order(a, t)
  roots_keep_their_order(b, t)
  squares_grow(x, a, d, t)
  squares_grow(y, b, e, t)
  squares_add_up(x * x, y * y, a * a, b * b, t, d, e)
  spec w = (t + d + e) * 1.000000136 + 4e-9
  prove r * r <= w * w
  roots_keep_their_order(r, w)
}

proof fn roots_keep_their_order(x: F64, y: F64) {
  require 0.0 <= x <= 1e25, 0.0 <= y <= 1e25, x * x <= y * y

  claim x <= y * 1.000000000001 + 1e-20
}

proof fn squares_grow(x: F64, a: F64, d: F64, t: F64) {
  require 0.0 <= x <= 1e24, 0.0 <= a <= 1e24, 0.0 <= d <= 1e24, 0.0 <= t <= 2e24
  require x <= a + d, a <= t * 1.000000000001 + 1e-20

  claim x * x <= (a * a + 2.0 * t * d + d * d) * 1.0000000001 + 1e-19 * d + 1e-30
}

proof fn squares_add_up(xx: F64, yy: F64, aa: F64, bb: F64, t: F64, d: F64, e: F64) {
  require 0.0 <= xx <= 1e49, 0.0 <= yy <= 1e49, 0.0 <= aa <= 1e49, 0.0 <= bb <= 1e49
  require 4e-9 <= t <= 2e24, 0.0 <= d <= 1e24, 0.0 <= e <= 1e24, aa + bb <= t * t
  require xx <= (aa + 2.0 * t * d + d * d) * 1.0000000001 + 1e-19 * d + 1e-30
  require yy <= (bb + 2.0 * t * e + e * e) * 1.0000000001 + 1e-19 * e + 1e-30

  claim xx + yy <= (t + d + e) * (t + d + e) * 1.000000001
}
