// Carries a bound on a float's error through a sum. The prover only combines two or three
// inequalities between floats at a time, so each lemma here takes one small step.

import ./rounding { has_bits, is_near, real }

// Says whether x is within `error` of n, and both are at most `size`.
pub spec fn is_about(x: F64, n: Int, size: F64, error: F64) -> Bool {
  has_bits(n, 102)
    and 1e-10 <= error <= 1e31
    and 0.01 <= size <= 1e31
    and size <= error * 1e9
    and x.abs() <= 1e32
    and x.abs() <= size
    and real(n).abs() <= size
    and is_near(x, real(n), error)
}

pub proof fn add(x: F64, a: Int, s: F64, e: F64, y: F64, b: Int, t: F64, f: F64) {
  require is_about(x, a, s, e), is_about(y, b, t, f)
  require has_bits(a + b, 102), s + t <= 9e30, e + f <= 9e30

  claim is_about(x + y, a + b, (s + t) * 1.001, (e + f) * 1.0015)

  rounding.real_sum(a, b)
  sizes_add(x, y, s, t)
  sizes_add(real(a), real(b), s, t)
  errors_add(x, real(a), s, e, y, real(b), t, f)
  sum_is_close(real(a + b), real(a), s, e, real(b), t, f)
  chain(x + y, real(a) + real(b), real(a + b), (e + f) * 1.0001, (e + f) * 0.0002, (e + f) * 1.0015)
}

proof fn sizes_add(x: F64, y: F64, s: F64, t: F64) {
  require 0.01 <= s <= 1e31, 0.01 <= t <= 1e31, x.abs() <= 1e32, y.abs() <= 1e32
  require x.abs() <= s, y.abs() <= t

  claim (x + y).abs() <= (s + t) * 1.001
}

proof fn errors_add(x: F64, a: F64, s: F64, e: F64, y: F64, b: F64, t: F64, f: F64) {
  require 1e-10 <= e <= 1e31, 1e-10 <= f <= 1e31
  require x.abs() <= 1e32, a.abs() <= 1e32, y.abs() <= 1e32, b.abs() <= 1e32
  require x.abs() <= s, a.abs() <= s, s <= e * 1e9, y.abs() <= t, b.abs() <= t, t <= f * 1e9
  require is_near(x, a, e), is_near(y, b, f)

  claim is_near(x + y, a + b, (e + f) * 1.0001)
}

proof fn sum_is_close(sum: F64, a: F64, s: F64, e: F64, b: F64, t: F64, f: F64) {
  require 1e-10 <= e <= 1e31, 1e-10 <= f <= 1e31, 0.01 <= s <= 1e31, 0.01 <= t <= 1e31
  require sum.abs() <= 1e32, a.abs() <= 1e32, b.abs() <= 1e32
  require a.abs() <= s, s <= e * 1e9, b.abs() <= t, t <= f * 1e9
  require rounding.adds_up(a, b, sum)

  claim is_near(a + b, sum, (e + f) * 0.0002)
  claim sum.abs() <= (s + t) * 1.001
}

pub proof fn subtract(x: F64, a: Int, s: F64, e: F64, y: F64, b: Int, t: F64, f: F64) {
  require is_about(x, a, s, e), is_about(y, b, t, f)
  require has_bits(a - b, 102), s + t <= 9e30, e + f <= 8e30

  claim is_about(x - y, a - b, (s + t) * 1.001, (e + f) * 1.002)

  negate(y, b, t, f)
  add(x, a, s, e, -y, -b, t, f * 1.0001)
  prove (e + f * 1.0001) * 1.0015 <= (e + f) * 1.002
}

proof fn negate(x: F64, n: Int, size: F64, error: F64) {
  require is_about(x, n, size, error), error <= 9e30

  claim is_about(-x, -n, size, error * 1.0001)

  rounding.real_absolute(n)
  rounding.real_absolute(-n)
  prove real(-n) == -real(n)
}

pub proof fn chain(a: F64, b: F64, c: F64, first: F64, second: F64, total: F64) {
  require 1e-15 <= first <= 1e32, 1e-15 <= second <= 1e32, 1e-15 <= total <= 1e33
  require a.abs() <= 1e33, b.abs() <= 1e33, c.abs() <= 1e33
  require is_near(a, b, first), is_near(b, c, second), (first + second) * 1.0001 <= total

  claim is_near(a, c, total)
}

// Moves from a product of floats to the product of the integers that they're converted from.
pub proof fn multiply(x: F64, a: Factor, b: Factor, size: F64, error: F64) {
  require 1e-10 <= error <= 1e30, 0.01 <= size <= 1e30, size <= error * 1e9, x.abs() <= 1e32
  require x.abs() <= size, (F64(a) * F64(b)).abs() <= size, F64(a).abs() * F64(b).abs() <= size
  require is_near(x, F64(a) * F64(b), error)

  claim is_about(x, a * b, size * 1.001, error * 1.002)

  rounding.real_product(a, b)
  product_is_close(real(a * b), F64(a) * F64(b), F64(a).abs() * F64(b).abs(), size, error)
  chain(x, F64(a) * F64(b), real(a * b), error, error * 0.0002, error * 1.002)
}

type Factor = Int where -(1 << 50) <= it <= 1 << 50

proof fn product_is_close(exact: F64, x: F64, magnitude: F64, size: F64, error: F64) {
  require 1e-10 <= error <= 1e30, 0.01 <= size <= 1e30, size <= error * 1e9
  require exact.abs() <= 1e32, x.abs() <= 1e32, x.abs() <= size, 0.0 <= magnitude <= size
  require is_near(exact, x, magnitude * 1e-13 + 1e-19)

  claim is_near(x, exact, error * 0.0002) and exact.abs() <= size * 1.001
}
