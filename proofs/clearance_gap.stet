// For clearance.stet: how far the gap from a circle's centre to a side can be off.

part of rows

spec fn is_about_gap(x: F32, n: Int, magnitude: F64) -> Bool {
  rounding.has_bits(n, 75)
    and F64(x).abs() <= 1e17
    and is_near(grown(x), real(n), magnitude * 8.35e-7 + real(n).abs() * 3.2e-7)
}

proof fn gaps_are_accurate(
  centre: F32,
  c: Int,
  size: F64,
  scale: F32,
  s: Int,
  side: F32,
  distance: Distance,
  magnitude: F64,
) {
  require is_about_centre(centre, c, size), 2.0 <= magnitude <= 2e22, size <= magnitude
  require is_about_scale(scale, s, magnitude), equals(side, distance)

  claim is_about_gap(centre - scale * side, c - s * distance, magnitude)
  claim is_about_gap(scale * side - centre, s * distance - c, magnitude)

  spec (x, y) = (grown(centre), grown(scale) * F64(side))
  spec (t, f) = (
    (y.abs() * 1.001 + magnitude * 0.01) * 1.001,
    (y.abs() * 1.87e-7 + magnitude * 1.31e-7) * 1.002,
  )
  side_is_accurate(grown(scale), s, distance, magnitude)
  prove bounds.is_about(x, c, magnitude * 1.01, magnitude * 3.1e-7)
  bounds.subtract(x, c, magnitude * 1.01, magnitude * 3.1e-7, y, s * distance, t, f)
  bounds.subtract(y, s * distance, t, f, x, c, magnitude * 1.01, magnitude * 3.1e-7)
  gap_in_floats(centre, scale, side, magnitude)
  gap_errors_add_up(
    grown(centre - scale * side),
    x - y,
    real(c - s * distance),
    y.abs(),
    (magnitude * 3.1e-7 + f) * 1.002,
    magnitude,
  )
  gap_errors_add_up(
    grown(scale * side - centre),
    y - x,
    real(s * distance - c),
    y.abs(),
    (f + magnitude * 3.1e-7) * 1.002,
    magnitude,
  )
}

proof fn side_is_accurate(scale: F64, s: Int, distance: Distance, magnitude: F64) {
  require rounding.has_bits(s, 49), 2.0 <= magnitude <= 2e22, scale.abs() <= 1e15
  require is_near(scale, F64(s), scale.abs() * 1.86e-7 + magnitude * 1.55e-14)

  spec y = scale * F64(distance)
  spec (size, error) = (y.abs() * 1.001 + magnitude * 0.01, y.abs() * 1.87e-7 + magnitude * 1.31e-7)
  claim bounds.is_about(y, s * distance, size * 1.001, error * 1.002)
  claim rounding.has_bits(s * distance, 73) and y.abs() <= 1e22

  side_in_floats(scale, F64(s), F64(distance), magnitude)
  bounds.multiply(y, s, distance, size, error)
}

proof fn side_in_floats(x: F64, s: F64, distance: F64, magnitude: F64) {
  require x.abs() <= 1e15, s.abs() <= 1e15, distance.abs() <= 8.4e6, 2.0 <= magnitude <= 2e22
  require is_near(x, s, x.abs() * 1.86e-7 + magnitude * 1.55e-14)

  spec y = x * distance
  spec (size, error) = (y.abs() * 1.001 + magnitude * 0.01, y.abs() * 1.87e-7 + magnitude * 1.31e-7)
  claim is_near(y, s * distance, error)
  claim (s * distance).abs() <= size and s.abs() * distance.abs() <= size and y.abs() <= 1e22

  spec e = x.abs() * 1.86e-7 + magnitude * 1.55e-14
  size_of_product(x, distance)
  size_of_product(s, distance)
  errors_are_scaled(x, s, distance, e)
  scaled_error_is_small(x.abs(), distance.abs(), magnitude, y.abs())
}

proof fn size_of_product(x: F64, y: F64) {
  require x.abs() <= 1e15, y.abs() <= 1e7

  claim x.abs() * y.abs() <= (x * y).abs() * 1.0001 + 1e-25 by { cases x >= 0.0 }

  claim (x * y).abs() <= 1e23
}

proof fn errors_are_scaled(x: F64, s: F64, y: F64, error: F64) {
  require 1e-15 <= error <= 1e16, x.abs() <= 1e15, s.abs() <= 1e15, y.abs() <= 1e7
  require is_near(x, s, error), x.abs() <= error * 1e9

  claim is_near(x * y, s * y, error * y.abs() * 1.0001 + 1e-30)

  prove s.abs() <= error * 1e10
}

proof fn scaled_error_is_small(x: F64, distance: F64, magnitude: F64, product: F64) {
  require 0.0 <= x <= 1e15, 0.0 <= distance <= 8.4e6, 2.0 <= magnitude <= 2e22
  require 0.0 <= product <= 1e23, x * distance <= product * 1.0001 + 1e-25

  claim (x * 1.86e-7 + magnitude * 1.55e-14) * distance * 1.0001 + 1e-30
    <= product * 1.87e-7 + magnitude * 1.31e-7
}

proof fn gap_in_floats(centre: F32, scale: F32, side: F32, magnitude: F64) {
  require F64(centre).abs() <= 1e15, F64(scale).abs() <= 1e8, F64(side).abs() <= 1e7
  require 2.0 <= magnitude <= 2e22, grown(centre).abs() <= magnitude * 1.01

  spec (x, y, z) = (grown(centre), grown(scale) * F64(side), scale * side)
  spec error = magnitude * 0.61e-7 + y.abs() * 1.21e-7
  claim is_near(grown(centre - z), x - y, error) and is_near(grown(z - centre), y - x, error)
  claim F64(centre - z).abs() <= 1e17 and F64(z - centre).abs() <= 1e17
  claim y.abs() <= (x - y).abs() * 1.0001 + magnitude * 1.011
  claim y.abs() <= (y - x).abs() * 1.0001 + magnitude * 1.011

  prove F64(z).abs() <= 2e15 and y.abs() <= 1e24
  prove is_near(grown(z), y, y.abs() * 5.97e-8 + 1e-25) by {
    cases scale >= 0.0
    cases side >= 0.0
  }

  one_difference(centre, z)
  one_difference(z, centre)
  gap_roundings_add_up(grown(centre - z), grown(z - centre), x, grown(z), y, magnitude)
}

proof fn one_difference(x: F32, y: F32) {
  require F64(x).abs() <= 2e15, F64(y).abs() <= 2e15

  claim is_near(
    grown(x - y),
    grown(x) - grown(y),
    (grown(x).abs() + grown(y).abs()) * 6e-8 + 1e-12,
  ) by {
    cases x >= 0.0
    cases y >= 0.0
  }
}

proof fn gap_roundings_add_up(forward: F64, backward: F64, x: F64, z: F64, y: F64, magnitude: F64) {
  require forward.abs() <= 1e25,
    backward.abs() <= 1e25,
    x.abs() <= 1e24,
    y.abs() <= 1e24,
    z.abs() <= 1e24
  require 2.0 <= magnitude <= 2e22, x.abs() <= magnitude * 1.01
  require is_near(z, y, y.abs() * 5.97e-8 + 1e-25)
  require is_near(forward, x - z, (x.abs() + z.abs()) * 6e-8 + 1e-12)
  require is_near(backward, z - x, (z.abs() + x.abs()) * 6e-8 + 1e-12)

  spec error = magnitude * 0.61e-7 + y.abs() * 1.21e-7
  claim is_near(forward, x - y, error)
  claim is_near(backward, y - x, error)

  spec moved = magnitude * 1.1e-10 + y.abs() * 5.98e-8
  spec (first, second) = (magnitude * 0.607e-7 + y.abs() * 6.01e-8, moved * 1.0001)
  prove is_near(z, y, moved)
  prove z.abs() <= y.abs() * 1.0001 + magnitude * 1e-12
  moving_one_side(x, z, y, moved)
  bounds.chain(forward, x - z, x - y, first, second, error)
  bounds.chain(backward, z - x, y - x, first, second, error)
}

proof fn moving_one_side(x: F64, z: F64, y: F64, error: F64) {
  require 1e-15 <= error <= 1e32, x.abs() <= 1e33, y.abs() <= 1e33, z.abs() <= 1e33
  require is_near(z, y, error),
    x.abs() <= error * 1e10,
    y.abs() <= error * 1e10,
    z.abs() <= error * 1e10

  claim is_near(x - z, x - y, error * 1.0001) and is_near(z - x, y - x, error * 1.0001)
}

proof fn gap_errors_add_up(gap: F64, sum: F64, exact: F64, y: F64, error: F64, magnitude: F64) {
  require 2.0 <= magnitude <= 2e22, 0.0 <= y <= 1e22
  require gap.abs() <= 1e25, sum.abs() <= 1e32, exact.abs() <= 1e32
  require 1e-10 <= error <= y * 1.9e-7 + magnitude * 4.45e-7,
    y <= sum.abs() * 1.0001 + magnitude * 1.011
  require is_near(gap, sum, magnitude * 0.61e-7 + y * 1.21e-7), is_near(sum, exact, error)

  claim is_near(gap, exact, magnitude * 8.35e-7 + exact.abs() * 3.2e-7)

  prove sum.abs() <= (exact.abs() + error) * 1.0001

  bounds.chain(
    gap,
    sum,
    exact,
    magnitude * 0.61e-7 + y * 1.21e-7,
    error,
    magnitude * 5.07e-7 + y * 3.12e-7,
  )
  prove magnitude * 5.07e-7 + y * 3.12e-7 <= magnitude * 8.35e-7 + exact.abs() * 3.2e-7
}
