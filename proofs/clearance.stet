// Proves that when a circle's clearance is further from 0 than its error, it has the right sign.
//
// Each bound is a multiple of a *magnitude*, the sum that `Circle.through` takes its error from.
// That error is 19e-7 of it. The radius needs 6.2e-7, and the gap from the centre to a side
// 11.8e-7.

part of rows

pub proof fn a_clear_clearance_is_right(
  area: Cell,
  a: Point,
  b: Point,
  c: Point,
  u: Offset,
  v: Offset,
  least: Offset,
  greatest: Offset,
) {
  require area.level <= cell.max_float_level, geometry.orientation(a, b, c) > 0
  require u.leads(a, b), v.leads(a, c), lead_outside(least, greatest, a, area)

  spec clearance = Circle.through(u, v).clearance(least, greatest)
  spec is_clear = not clearance.value.abs() <= clearance.error
  claim if is_clear { (clearance.value > 0.0) == area.holds_circle(a, b, c) }
  claim if is_clear { (clearance.value < 0.0) == not area.holds_circle(a, b, c) }

  spec (left, bottom) = (area.corner.x - 1 - a.x, area.corner.y - 1 - a.y)
  spec (low, high) = (
    Displacement { x: left, y: bottom },
    Displacement { x: left + 1 + area.width(), y: bottom + 1 + area.height() },
  )
  cell.held_means_within(area, a, b, c)
  circle_is_accurate(u, v, between(a, b), between(a, c))
  clearance_is_accurate(
    Circle.through(u, v),
    between(a, b),
    between(a, c),
    least,
    greatest,
    low,
    high,
  )
}

// Undoes the factor that keeps a circle's numbers from overflowing.
spec fn grown(x: F32) -> F64 { F64(x) * 16_777_216.0 }
spec fn shrunk(x: F32) -> F32 { x * shrink }

// The size of one product in the centre's formula. It's padded so that it's never 0.
spec fn size_of(distance: Distance, square: Square) -> F64 {
  claim 0.01 <= result <= 3e21

  F64(distance).abs() * F64(square) + 0.01
}

spec fn is_about_centre(x: F32, n: Int, size: F64) -> Bool {
  0.02 <= size <= 7e21
    and rounding.has_bits(n, 73)
    and F64(x).abs() <= 1e15
    and grown(x).abs() <= size * 1.01
    and is_near(grown(x), real(n), size * 3.1e-7)
    and real(n).abs() <= size * 1.01
}

spec fn Circle.is_about(
  self,
  east: Int,
  north: Int,
  scale: Int,
  east_size: F64,
  north_size: F64,
) -> Bool {
  magnitude = east_size + north_size
  is_about_centre(@east, east, east_size)
    and is_about_centre(@north, north, north_size)
    and identical(@radius, (@east * @east + @north * @north).sqrt())
    and is_about_scale(@scale, scale, magnitude)
    and is_enough(@error, magnitude)
}

spec fn is_about_scale(x: F32, n: Int, magnitude: F64) -> Bool {
  rounding.has_bits(n, 49)
    and grown(x).abs() <= 1e15
    and is_near(grown(x), F64(n), grown(x).abs() * 1.86e-7 + magnitude * 1.55e-14)
}

spec fn is_enough(error: F32, magnitude: F64) -> Bool {
  2.0 <= magnitude <= 2e22 and F64(error).abs() <= 1e15 and grown(error) >= magnitude * 18.5e-7
}

spec fn Circle.is_through(self, s: Displacement, t: Displacement) -> Bool {
  (a, b, disc) = (exact_square(s), exact_square(t), cell.disc_through(s.x, s.y, t.x, t.y))
  1 <= a <= 1 << 48
    and 1 <= b <= 1 << 48
    and @is_about(
      disc.east,
      disc.north,
      disc.scale,
      size_of(t.y, a) + size_of(s.y, b),
      size_of(s.x, b) + size_of(t.x, a),
    )
}

proof fn circle_is_accurate(u: Offset, v: Offset, s: Displacement, t: Displacement) {
  require u.is_exactly(s), v.is_exactly(t), exact_cross(s, t) > 0

  claim Circle.through(u, v).is_through(s, t)

  spec (a, b) = (exact_square(s), exact_square(t))
  spec (uu, vv) = (shrunk(square(u)), shrunk(square(v)))
  square_is_accurate(u, s)
  square_is_accurate(v, t)
  shrinking_is_accurate(square(u), a)
  shrinking_is_accurate(square(v), b)  // The two sides are alike.
  centre_is_accurate(v.y, t.y, uu, a, u.y, s.y, vv, b)
  centre_is_accurate(u.x, s.x, vv, b, v.x, t.x, uu, a)
  scale_is_accurate(u, v, s, t, a, b)
  circles_error_is_enough(u, v, s, t, uu, vv, a, b)
}

spec fn magnitude_of(s: Displacement, t: Displacement, a: Square, b: Square) -> F64 {
  (size_of(t.y, a) + size_of(s.y, b)) + (size_of(s.x, b) + size_of(t.x, a))
}

proof fn circles_error_is_enough(
  u: Offset,
  v: Offset,
  s: Displacement,
  t: Displacement,
  uu: F32,
  vv: F32,
  a: Square,
  b: Square,
) {
  require u.is_exactly(s), v.is_exactly(t), a == exact_square(s), b == exact_square(t)
  require is_shrunk_square(uu, a), is_shrunk_square(vv, b)

  spec error =
    ((v.x.abs() + v.y.abs()) * uu + (u.x.abs() + u.y.abs()) * vv) * (4.0 * eight_roundings)
  claim is_enough(error, magnitude_of(s, t, a, b))

  terms_are_small(s, t, a, b)
  error_in_floats(u.x, u.y, v.x, v.y, uu, vv, F64(a), F64(b))
}

proof fn error_in_floats(ux: F32, uy: F32, vx: F32, vy: F32, uu: F32, vv: F32, a: F64, b: F64) {
  require F64(ux).abs() <= 1e7, F64(uy).abs() <= 1e7, F64(vx).abs() <= 1e7, F64(vy).abs() <= 1e7
  require 1e-8 <= F64(uu) <= 1e8, 1e-8 <= F64(vv) <= 1e8, 0.9 <= a <= 1e15, 0.9 <= b <= 1e15
  require grown(uu) >= a * 0.9999, grown(vv) >= b * 0.9999

  spec error = ((vx.abs() + vy.abs()) * uu + (ux.abs() + uy.abs()) * vv) * (4.0 * eight_roundings)
  spec magnitude = ((F64(vy).abs() * a + 0.01) + (F64(uy).abs() * b + 0.01))
    + ((F64(ux).abs() * b + 0.01) + (F64(vx).abs() * a + 0.01))
  claim F64(error).abs() <= 1e15 and grown(error) >= magnitude * 19e-7 - 0.8e-7
  claim if 2.0 <= magnitude <= 2e22 { is_enough(error, magnitude) }
}

proof fn clearance_is_accurate(
  circle: Circle,
  s: Displacement,
  t: Displacement,
  least: Offset,
  greatest: Offset,
  low: Displacement,
  high: Displacement,
) {
  require circle.is_through(s, t), least.is_exactly(low), greatest.is_exactly(high)

  spec disc = cell.disc_through(s.x, s.y, t.x, t.y)
  spec clearance = circle.clearance(least, greatest)
  claim clearance.error > 0.0 and F64(clearance.value).abs() <= 1e18
  claim if clearance.value > clearance.error { disc.is_within(low.x, low.y, high.x, high.y) }
  claim if clearance.value < -clearance.error { not disc.is_within(low.x, low.y, high.x, high.y) }

  spec (a, b) = (exact_square(s), exact_square(t))
  spec (e, n) = (size_of(t.y, a) + size_of(s.y, b), size_of(s.x, b) + size_of(t.x, a))
  spec (left, right) =
    (circle.east - circle.scale * least.x, circle.scale * greatest.x - circle.east)
  spec (below, above) =
    (circle.north - circle.scale * least.y, circle.scale * greatest.y - circle.north)
  gaps_are_accurate(circle.east, disc.east, e, circle.scale, disc.scale, least.x, low.x, e + n)
  gaps_are_accurate(circle.east, disc.east, e, circle.scale, disc.scale, greatest.x, high.x, e + n)
  gaps_are_accurate(circle.north, disc.north, n, circle.scale, disc.scale, least.y, low.y, e + n)
  gaps_are_accurate(
    circle.north,
    disc.north,
    n,
    circle.scale,
    disc.scale,
    greatest.y,
    high.y,
    e + n,
  )
  a_side_is_right(
    circle,
    disc.east,
    disc.north,
    disc.scale,
    e,
    n,
    left,
    disc.east - disc.scale * low.x,
  )
  a_side_is_right(
    circle,
    disc.east,
    disc.north,
    disc.scale,
    e,
    n,
    right,
    disc.scale * high.x - disc.east,
  )
  a_side_is_right(
    circle,
    disc.east,
    disc.north,
    disc.scale,
    e,
    n,
    below,
    disc.north - disc.scale * low.y,
  )
  a_side_is_right(
    circle,
    disc.east,
    disc.north,
    disc.scale,
    e,
    n,
    above,
    disc.scale * high.y - disc.north,
  )
  the_nearest_side_decides(left, right, below, above, circle.radius, circle.error)
}

proof fn a_side_is_right(
  circle: Circle,
  east: Int,
  north: Int,
  scale: Int,
  e: F64,
  n: F64,
  gap: F32,
  exact: Int,
) {
  require circle.is_about(east, north, scale, e, n), is_about_gap(gap, exact, e + n)

  spec radius = cell.root(east * east + north * north)
  claim if exact <= radius { not (gap - circle.radius > circle.error) }
  claim if exact > radius { not (gap - circle.radius < -circle.error) }
  claim 0.0 <= F64(circle.radius) <= 1e16

  radius_is_accurate(circle.east, east, e, circle.north, north, n, exact)
  errors_leave_the_sign(gap, circle.radius, circle.error, real(exact), e + n)
}

proof fn errors_leave_the_sign(gap: F32, radius: F32, error: F32, exact: F64, magnitude: F64) {
  require F64(gap).abs() <= 1e17, 0.0 <= F64(radius) <= 1e16, exact.abs() <= 1e32
  require is_enough(error, magnitude), grown(radius) <= magnitude * 1.02
  require is_near(grown(gap), exact, magnitude * 8.35e-7 + exact.abs() * 3.2e-7)

  claim if exact <= grown(radius) + magnitude * 6.2e-7 { not (gap - radius > error) }
  claim if exact >= 0.0 and exact >= grown(radius) - magnitude * 6.2e-7 {
    not (gap - radius < -error)
  }

  the_gap_stays_close(grown(gap), grown(radius), exact, magnitude)
}

proof fn the_gap_stays_close(gap: F64, radius: F64, exact: F64, magnitude: F64) {
  require 2.0 <= magnitude <= 2e22, 0.0 <= radius <= 1e24, radius <= magnitude * 1.02
  require gap.abs() <= 1e25,
    exact.abs() <= 1e32,
    is_near(gap, exact, magnitude * 8.35e-7 + exact.abs() * 3.2e-7)

  claim if exact <= radius + magnitude * 6.2e-7 { gap <= radius + magnitude * 18e-7 }
  claim if exact >= 0.0 and exact >= radius - magnitude * 6.2e-7 {
    gap >= radius - magnitude * 18e-7
  }

  if exact >= 0.0 {
    prove gap <= exact * 1.000000321 + magnitude * 8.36e-7
    prove gap >= exact * 0.999999679 - magnitude * 8.36e-7
  } else {
    prove gap <= magnitude * 8.36e-7
  }
}

proof fn the_nearest_side_decides(a: F32, b: F32, c: F32, d: F32, radius: F32, error: F32) {
  require F64(a).abs() <= 1e17, F64(b).abs() <= 1e17, F64(c).abs() <= 1e17, F64(d).abs() <= 1e17
  require 0.0 <= F64(radius) <= 1e16

  spec value = lesser(lesser(a, b), lesser(c, d)) - radius
  claim F64(value).abs() <= 1e18
  claim if value > error {
    a - radius > error and b - radius > error and c - radius > error and d - radius > error
  }

  claim if value < -error {
    a - radius < -error or b - radius < -error or c - radius < -error or d - radius < -error
  }
}
