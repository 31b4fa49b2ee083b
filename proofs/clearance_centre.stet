// For clearance.stet: how far a circle's centre can be off.

part of rows

spec fn is_shrunk_square(x: F32, n: Square) -> Bool {
  1e-8 <= F64(x) <= 1e8 and 0.5 <= grown(x) <= 1e15 and is_near(grown(x), F64(n), F64(n) * 1.81e-7)
}

proof fn shrinking_is_accurate(x: F32, n: Square) {
  require is_rounded_square(x, n)

  claim is_shrunk_square(shrunk(x), n)
}

// A coordinate of the centre is rounded five times.
proof fn centre_is_accurate(
  x: F32,
  p: Distance,
  uu: F32,
  a: Square,
  y: F32,
  q: Distance,
  vv: F32,
  b: Square,
) {
  require equals(x, p), equals(y, q), is_shrunk_square(uu, a), is_shrunk_square(vv, b)

  spec (s, t) = (size_of(p, a), size_of(q, b))
  claim is_about_centre(x * uu - y * vv, p * a - q * b, s + t)

  spec (first, second) = (F64(x) * grown(uu), F64(y) * grown(vv))
  product_is_accurate(p, grown(uu), a)
  product_is_accurate(q, grown(vv), b)
  bounds.subtract(
    first,
    p * a,
    s * 1.001 * 1.001,
    s * 1.82e-7 * 1.002,
    second,
    q * b,
    t * 1.001 * 1.001,
    t * 1.82e-7 * 1.002,
  )
  difference_in_floats(x, uu, y, vv)
  centre_errors_add_up(
    grown(x * uu - y * vv),
    first - second,
    real(p * a - q * b),
    F64(x).abs() * grown(uu),
    F64(y).abs() * grown(vv),
    s,
    t,
  )
}

proof fn product_is_accurate(p: Distance, x: F64, a: Square) {
  require 0.5 <= x <= 1e15, is_near(x, F64(a), F64(a) * 1.81e-7)

  spec size = size_of(p, a)
  claim bounds.is_about(F64(p) * x, p * a, size * 1.001 * 1.001, size * 1.82e-7 * 1.002)
  claim 0.0 <= F64(p).abs() * x <= size * 1.001 and rounding.has_bits(p * a, 72)

  bounds.multiply(F64(p) * x, p, a, size * 1.001, size * 1.82e-7)
}

proof fn difference_in_floats(x: F32, uu: F32, y: F32, vv: F32) {
  require F64(x).abs() <= 1e7, F64(y).abs() <= 1e7, 1e-8 <= F64(uu) <= 1e8, 1e-8 <= F64(vv) <= 1e8

  spec size = F64(x).abs() * grown(uu) + F64(y).abs() * grown(vv)
  claim is_near(
    grown(x * uu - y * vv),
    F64(x) * grown(uu) - F64(y) * grown(vv),
    size * 1.2e-7 + 1e-20,
  )
  claim grown(x * uu - y * vv).abs() <= 1e24
}

proof fn centre_errors_add_up(x: F64, y: F64, z: F64, p: F64, q: F64, s: F64, t: F64) {
  require 0.01 <= s <= 3e21, 0.01 <= t <= 3e21, 0.0 <= p <= s * 1.001, 0.0 <= q <= t * 1.001
  require x.abs() <= 1e24, is_near(x, y, (p + q) * 1.2e-7 + 1e-20)

  spec size = (s * 1.001 * 1.001 + t * 1.001 * 1.001) * 1.001
  spec error = (s * 1.82e-7 * 1.002 + t * 1.82e-7 * 1.002) * 1.002

  require y.abs() <= size, z.abs() <= size, is_near(y, z, error)

  claim is_near(x, z, (s + t) * 3.1e-7)
  claim x.abs() <= (s + t) * 1.01 and z.abs() <= (s + t) * 1.01

  prove (p + q) * 1.2e-7 + 1e-20 <= (s + t) * 1.21e-7
  prove size <= (s + t) * 1.005
  bounds.chain(x, y, z, (s + t) * 1.21e-7, error, (s + t) * 3.1e-7)
}
