// Whole numbers that are kept in floats, as the vector code keeps them, and why they stay exact.
import ./money { Money, max_charge }

// From here to twice as much, the floats are just the whole numbers.
const two_52 = 1 << 52

pub spec fn is_exactly(x: F64, n: Int) -> Bool {
  opaque

  -two_52 <= n <= two_52 and x == F64(n)
}

pub inline fn to_float(n: Int) -> F64 {
  claim if -two_52 <= n <= two_52 { is_exactly(result, n) }

  F64(n)
}

pub inline fn to_money(cents: F64) -> Money { Money.units(to_whole(cents)) }

// The same, for what a tax pays too.
pub inline fn to_signed_money(cents: F64) -> Money {
  Money.units(to_whole(cents + to_float(max_charge)) - max_charge)
}

// AVX2 can't convert to 64-bit integers. Adding 2^52 leaves a whole number in the low 52 bits.
pub inline fn to_whole(x: F64) -> Int { Int((x + F64(two_52)).bits() & 0xf_ffff_ffff_ffff) }

pub proof fn converts_exactly(x: F64, n: Int) {
  require is_exactly(x, n), 0 <= n < two_52
  claim to_whole(x) == n and to_money(x).units == n

  prove F64(n) + F64(two_52) == F64(two_52 + n)

  // There are as many bit patterns from 2^52 to 2^53 as whole numbers, and both go in order.
  bits_are_at_least(n)
  bits_are_at_most(two_52 - n)
}

pub proof fn converts_with_sign(x: F64, n: Int) {
  require is_exactly(x, n), -max_charge <= n <= max_charge
  claim to_signed_money(x).units == n

  adds_exactly(x, to_float(max_charge), n, max_charge)
  converts_exactly(x + to_float(max_charge), n + max_charge)
}

proof fn bits_go_in_order(x: F64, y: F64) {
  require 0.0 < x <= y
  claim if x < y { x.bits() < y.bits() } else { x.bits() == y.bits() }
}

proof fn bits_are_at_least(n: Int) {
  require 0 <= n <= two_52
  claim F64(two_52 + n).bits() >= 0x4330_0000_0000_0000 + n

  if n > 0 {
    bits_are_at_least(n - 1)
    prove 0.0 < F64(two_52 + (n - 1)) < F64(two_52 + n)
  }
}

proof fn bits_are_at_most(n: Int) {
  require 0 <= n <= two_52
  claim F64(2 * two_52 - n).bits() <= 0x4340_0000_0000_0000 - n

  if n > 0 {
    bits_are_at_most(n - 1)
    bits_go_in_order(F64(2 * two_52 - n), F64(2 * two_52 - (n - 1)))
  }
}

pub proof fn adds_exactly(x: F64, y: F64, a: Int, b: Int) {
  require is_exactly(x, a), is_exactly(y, b), -two_52 <= a + b <= two_52
  claim is_exactly(x + y, a + b)

  prove F64(a) + F64(b) == F64(a + b)
}

pub proof fn subtracts_exactly(x: F64, y: F64, a: Int, b: Int) {
  require is_exactly(x, a), is_exactly(y, b), -two_52 <= a - b <= two_52
  claim is_exactly(x - y, a - b)

  prove x - y == F64(a) - F64(b)
}

pub proof fn floors_exactly(x: F64, n: Int) {
  require -(1 << 51) <= n <= 1 << 51, F64(n) < x < F64(n + 1)
  claim is_exactly(x.floor(), n)

  whole = Int(x.floor())
  prove x.floor() == F64(whole)
  prove x.floor() <= x
  prove whole == n
}
