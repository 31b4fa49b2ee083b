// Lets a proof compare floats with integers that are too large to convert.
//
// The prover knows how far each float operation can be off. But it only relates a float to an
// integer of up to 53 bits, and a determinant takes more. So `real` puts an integer together from
// two such digits, and the lemmas say that it follows sums, products and roots.

pub spec fn is_near(x: F64, y: F64, error: F64) -> Bool { (x - y).abs() <= error }

pub spec fn has_bits(n: Int, bits: Int) -> Bool { bits >= 0 and -(1 << bits) <= n <= 1 << bits }

// An integer as an F64.
pub spec fn real(n: Int) -> F64 {
  opaque

  require has_bits(n, 104)
  claim result.abs() <= 1e32

  if n < 0 { -joined(-n / base, -n % base) } else { joined(n / base, n % base) }
}

const base = 1 << 52
const float_base = F64(base)

type Digit = Int where -base <= it <= base
type Natural = Digit where it >= 0

spec fn joined(high: Digit, low: Digit) -> F64 { F64(high) * float_base + F64(low) }

pub proof fn real_sign(n: Int) {
  require has_bits(n, 104)

  claim if n > 0 {
    real(n) >= 0.9
  } else if n < 0 {
    real(n) <= -0.9
  } else {
    real(n).abs() <= 1e-20
  }
}

pub proof fn real_limits(n: Int) {
  require has_bits(n, 104)

  claim if real(n).abs() <= 2.145e9 { -(1 << 31) < n < 1 << 31 }
  claim if real(n).abs() <= 1e18 { has_bits(n, 60) }
}

// Says whether `sum` is x + y, but for the rounding in `real`.
pub spec fn adds_up(x: F64, y: F64, sum: F64) -> Bool {
  is_near(sum, x + y, (x.abs() + y.abs()) * 1e-13 + 1e-19)
}

pub proof fn real_sum(a: Int, b: Int) {
  require has_bits(a, 103), has_bits(b, 103)

  claim adds_up(real(a), real(b), real(a + b))

  // Of the three numbers, the largest in size is the other two added together.
  if a >= 0 and b >= 0 {
    natural_sum(a, b)
  } else if a < 0 and b < 0 {
    natural_sum(-a, -b)
  } else if a + b >= 0 {
    if a < 0 { natural_sum(-a, a + b) } else { natural_sum(-b, a + b) }
  } else {
    if a < 0 { natural_sum(b, -(a + b)) } else { natural_sum(a, -(a + b)) }
  }
}

pub spec fn absolute(n: Int) -> Int {
  if n < 0 { -n } else { n }
}

pub proof fn real_absolute(n: Int) {
  require has_bits(n, 104)

  claim real(absolute(n)) >= 0.0
  claim if n < 0 { identical(real(n), -real(-n)) }
  claim real(n) == if n < 0 { -real(absolute(n)) } else { real(absolute(n)) }
}

proof fn natural_sum(a: Int, b: Int) {
  require 0 <= a, 0 <= b, a + b <= 1 << 104

  claim adds_up_with_any_signs(real(a), real(b), real(a + b))

  spec sum = a + b
  signs_can_change(real(a), real(b), real(sum))
}

spec fn adds_up_with_any_signs(x: F64, y: F64, z: F64) -> Bool {
  adds_up(x, y, z)
    and adds_up(-x, -y, -z)
    and adds_up(-x, z, y)
    and adds_up(z, -x, y)
    and adds_up(x, -z, -y)
    and adds_up(-z, x, -y)
}

proof fn signs_can_change(x: F64, y: F64, z: F64) {
  require 0.0 <= x <= 1e32, 0.0 <= y <= 1e32, 0.0 <= z <= 1e32, is_near(x + y, z, z * 1e-14 + 1e-20)

  claim adds_up_with_any_signs(x, y, z)
}

pub proof fn real_product(a: Digit, b: Digit) {
  claim is_near(real(a * b), F64(a) * F64(b), F64(a).abs() * F64(b).abs() * 1e-13 + 1e-19)

  spec n = absolute(a) * absolute(b)
  prove absolute(a * b) == n
  real_absolute(a * b)
  digits_product(absolute(a), absolute(b), n / base, n % base)
  prove is_near(real(n), F64(a).abs() * F64(b).abs(), F64(a).abs() * F64(b).abs() * 2e-14 + 2e-20)
}

proof fn digits_product(a: Natural, b: Natural, high: Natural, low: Natural) {
  require a * b == high * base + low

  claim is_near(joined(high, low), F64(a) * F64(b), F64(a) * F64(b) * 1e-14 + 1e-20)
}

// Compares a length with that of the displacement (x, y), by their squares.
pub proof fn real_length(x: Int, y: Int, length: Int) {
  require 0 <= x <= 1 << 75, 0 <= y <= 1 << 75, 0 <= length <= 1 << 76

  spec (square, sum) = (real(length) * real(length), real(x) * real(x) + real(y) * real(y))
  claim if length * length <= x * x + y * y { square <= sum * 1.00000000001 + 1e-18 }
  claim if length * length >= x * x + y * y { sum <= square * 1.00000000001 + 1e-18 }

  real_square(x)
  real_square(y)
  real_square(length)
  squares_keep_their_order(x, y, length)
  close_order(
    long(x * x),
    long(y * y),
    long(length * length),
    real(x) * real(x),
    real(y) * real(y),
    square,
  )
}

proof fn close_order(a: F64, b: F64, c: F64, x: F64, y: F64, z: F64) {
  require 0.0 <= a <= 1e48, 0.0 <= b <= 1e48, 0.0 <= c <= 1e48
  require 0.0 <= x <= 1e49, 0.0 <= y <= 1e49, 0.0 <= z <= 1e49
  require is_near(x, a, a * 1e-13 + 1e-20),
    is_near(y, b, b * 1e-13 + 1e-20),
    is_near(z, c, c * 1e-13 + 1e-20)

  claim if c <= (a + b) * 1.000000000001 + 1e-20 { z <= (x + y) * 1.00000000001 + 1e-18 }
  claim if a + b <= c * 1.000000000001 + 1e-20 { x + y <= z * 1.00000000001 + 1e-18 }
}

// A square takes three digits.
spec fn long(n: Int) -> F64 {
  opaque

  require 0 <= n <= 1 << 156
  claim 0.0 <= result <= 1e48

  joined_3(n / base / base, n / base % base, n % base)
}

spec fn joined_3(top: Natural, high: Natural, low: Natural) -> F64 {
  (F64(top) * float_base + F64(high)) * float_base + F64(low)
}

proof fn squares_keep_their_order(x: Int, y: Int, length: Int) {
  require 0 <= x <= 1 << 75, 0 <= y <= 1 << 75, 0 <= length <= 1 << 76

  spec a = x * x
  spec b = y * y
  spec c = length * length
  claim if c <= a + b { long(c) <= (long(a) + long(b)) * 1.000000000001 + 1e-20 }
  claim if c >= a + b { long(a) + long(b) <= long(c) * 1.000000000001 + 1e-20 }

  digits_order(
    a / base / base,
    a / base % base,
    a % base,
    b / base / base,
    b / base % base,
    b % base,
    c / base / base,
    c / base % base,
    c % base,
  )
}

proof fn digits_order(
  a2: Natural,
  a1: Natural,
  a0: Natural,
  b2: Natural,
  b1: Natural,
  b0: Natural,
  c2: Natural,
  c1: Natural,
  c0: Natural,
) {
  spec excess = ((a2 + b2 - c2) * base + a1 + b1 - c1) * base + a0 + b0 - c0
  spec (sum, other) = (joined_3(a2, a1, a0) + joined_3(b2, b1, b0), joined_3(c2, c1, c0))
  claim if excess >= 0 { other <= sum * 1.000000000001 + 1e-20 }
  claim if excess <= 0 { sum <= other * 1.000000000001 + 1e-20 }
}

proof fn real_square(n: Int) {
  require 0 <= n <= 1 << 76

  claim 0 <= n * n <= 1 << 152 and 0.0 <= real(n) * real(n) <= 1e49
  claim is_near(real(n) * real(n), long(n * n), long(n * n) * 1e-13 + 1e-20)
}
