// Proves that `turns_right` notices the smallest turn. For offsets that are in line it relies on a
// rounding being exact, which the prover can't follow, so that case is only tested.

part of rows

pub proof fn every_turn_is_noticed(a: Point, b: Point, p: Point, u: Offset, v: Offset) {
  require u.leads(p, a), v.leads(p, b), geometry.orientation(p, a, b) != 0

  claim turns_right(u, v) == (geometry.orientation(p, a, b) < 0)

  spec (s, t) = (between(p, a), between(p, b))
  prove geometry.orientation(p, a, b) == exact_cross(s, t)
  a_turn_in_integers(s.x, s.y, t.x, t.y)
  a_turn_in_floats(u.x, u.y, v.x, v.y)
}

proof fn a_turn_in_integers(sx: Distance, sy: Distance, tx: Distance, ty: Distance) {
  spec cross = F64(sx) * F64(ty) - F64(sy) * F64(tx)
  claim if sx * ty - sy * tx < 0 { cross <= -0.85 }
  claim if sx * ty - sy * tx > 0 { cross >= 0.85 }

  a_difference_is_close(F64(sx) * F64(ty), F64(sy) * F64(tx), sx * ty, sy * tx)
}

proof fn a_difference_is_close(x: F64, y: F64, a: Area, b: Area) {
  require x.abs() <= 7.1e13, y.abs() <= 7.1e13, is_near(x, F64(a), 0.04), is_near(y, F64(b), 0.04)

  claim if a < b { x - y <= -0.85 }
  claim if a > b { x - y >= 0.85 }
}

// The rounded product is within 2^22 of the true one, so what's left of each side is rounded by
// at most a quarter.
proof fn a_turn_in_floats(ux: F32, uy: F32, vx: F32, vy: F32) {
  require F64(ux).abs() <= 8.4e6,
    F64(uy).abs() <= 8.4e6,
    F64(vx).abs() <= 8.4e6,
    F64(vy).abs() <= 8.4e6

  spec (first, second, product) = (F64(ux) * F64(vy), F64(uy) * F64(vx), uy * vx)
  spec (left, right) = (ux.mul_add(vy, -product), uy.mul_add(vx, -product))
  claim if first - second <= -0.85 { left < right }
  claim if first - second >= 0.85 { left > right }

  prove is_near(second, F64(product), 4.3e6) and F64(product).abs() <= 7.1e13
  what_is_left(ux, vy, product)
  what_is_left(uy, vx, product)
  the_rests_keep_their_order(first, second, F64(product), F64(left), F64(right))
}

spec fn is_rounded_rest(rest: F64, exact: F64) -> Bool {
  rest.abs() <= 1e15 and is_near(rest, exact, exact.abs() * 6e-8 + 0.02)
}

proof fn what_is_left(x: F32, y: F32, product: F32) {
  require F64(x).abs() <= 8.4e6, F64(y).abs() <= 8.4e6, F64(product).abs() <= 7.1e13

  claim is_rounded_rest(F64(x.mul_add(y, -product)), F64(x) * F64(y) - F64(product)) by {
    cases F64(x) * F64(y) - F64(product) >= 0.0
  }

  claim (F64(x) * F64(y)).abs() <= 7.1e13
}

proof fn the_rests_keep_their_order(first: F64, second: F64, product: F64, left: F64, right: F64) {
  require first.abs() <= 7.1e13,
    second.abs() <= 7.1e13,
    product.abs() <= 7.1e13,
    is_near(second, product, 4.3e6)
  require is_rounded_rest(left, first - product), is_rounded_rest(right, second - product)

  claim if first - second <= -0.85 { left < right }
  claim if first - second >= 0.85 { left > right }
}
