// An upper bound on a number's size, which is cheap enough to update on every instruction.
//
// It's a small float that always rounds up. An exact bound would cost as much as the arithmetic
// that the lanes avoid, and a count of bits would double at every addition.
part proofs/bound

import big

const precision = 31
const smallest_full = 1 << (precision - 1)

type Mantissa = Int where 0 <= it < 1 << precision

// It stands for mantissa * 2^exponent. Each value has one form, so that two compare field by field.
pub type Bound { exponent: Size, mantissa: Mantissa }
  where exponent == 0 or mantissa >= smallest_full

pub spec fn Bound.value(self) -> Int { @mantissa * (1 << @exponent) }

pub spec fn Bound.covers(self, number: Int) -> Bool { -@value() <= number <= @value() }

// Rounds a size up to 31 significant bits. Every bound is exactly this, and never looser.
pub spec fn rounded_up(size: Int) -> Int {
  opaque

  decreases max(size, 0)
  claim result >= size

  if size < 1 << precision { size } else { 2 * rounded_up((size + 1) / 2) }
}

// One rounding adds less than a billionth, though a long chain of them can add much more.
pub proof fn rounding_is_slight(size: Int) {
  require size >= 0
  claim (rounded_up(size) - size) * 1_000_000_000 <= size

  prove rounded_up(size) - size < rounding_unit(size)
}

pub fn Bound.zero() -> Bound { Bound { exponent: 0, mantissa: 0 } }

// Returns the smallest bound that is at least `size`.
pub fn Bound.at_least(size: big.Nat) -> Bound {
  claim result.value() == rounded_up(size.value())

  below = Bound.at_most(size.checked_sub(big.Nat.from_u64(1)) else return Bound.zero())
  proof rounds_alike(size.value(), below.mantissa + 1, below.exponent)
  proof rounds_alike(
    (below.mantissa + 1) * (1 << below.exponent),
    below.mantissa + 1,
    below.exponent,
  )
  round_up(below.mantissa + 1, below.exponent)
}

// Returns the largest bound that is at most `size`.
pub fn Bound.at_most(size: big.Nat) -> Bound {
  claim result.value() <= size.value() < (result.mantissa + 1) * (1 << result.exponent)
  claim every other: Bound {
    (other.value() > result.value()) == (other.value() > size.value())
  }

  exponent = max(size.bit_length() - precision, 0)
  proof power_is_shift(exponent)
  proof top_bits_fit(size.value(), size.bit_length(), exponent)
  top = size.shr(exponent).to_u64() else panic("only the top 31 bits are left")
  below = Bound { exponent, mantissa: Int(top) }
  prove every other: Bound {
    other.value() <= below.value() or other.value() > size.value()
  } by {
    leaves_a_gap(below, other)
  }

  below
}

pub inline fn Bound.exceeds(self, other: Bound) -> Bool {
  claim result == (@value() > other.value())

  @exponent > other.exponent or (@exponent == other.exponent and @mantissa > other.mantissa)
}

// Bounds a sum or a difference.
pub inline fn Bound.plus(self, other: Bound) -> Bound {
  claim result.value() == rounded_up(@value() + other.value())

  (large, small) = if @exponent >= other.exponent { (self, other) } else { (other, self) }
  gap = min(large.exponent - small.exponent, precision)  // A longer shift gives the same answer.
  aligned = shift_up(small.mantissa, gap)
  proof sum_rounds_alike(large, small, gap, aligned)
  round_up(large.mantissa + aligned, large.exponent)
}

// Bounds a product.
pub inline fn Bound.times(self, other: Bound) -> Bound {
  claim result.value() == rounded_up(@value() * other.value())

  product = @mantissa * other.mantissa
  proof shift_of_sum(@exponent, other.exponent)
  if product == 0 { Bound.zero() } else { round_up(product, @exponent + other.exponent) }
}

// Bounds an exact quotient.
pub fn Bound.over(self, divisor: big.Nat) -> Bound {
  proved require divisor.value() > 0
  claim result.value() == rounded_up(@value() / divisor.value())

  proof power_is_shift(@exponent)
  size = big.Nat.from_u64(u64(@mantissa)).shl(@exponent)
  division = size.div_rem(divisor) else panic("the divisor isn't 0")
  Bound.at_least(division.quotient)
}

// Returns the smallest bound that is at least n * 2^exponent.
inline fn round_up(n: Int, exponent: Size) -> Bound {
  require 0 <= n < 1 << (2 * precision), exponent == 0 or n >= smallest_full
  claim result.value() == rounded_up(n * (1 << exponent))

  proof rounds_alike(n * (1 << exponent), n, exponent)
  if n < 1 << precision { return Bound { exponent, mantissa: n } }
  excess = n.bit_width() - precision
  mantissa = shift_up(n, excess)
  proof rounds_alike(n, mantissa, excess)
  prove rounded_up(mantissa) == mantissa
  if mantissa == 1 << precision {
    return Bound { exponent: exponent + excess + 1, mantissa: smallest_full }
  }

  Bound { exponent: exponent + excess, mantissa }
}

// Divides by 2^places, and rounds up.
inline fn shift_up(n: Int, places: Int) -> Int {
  require 0 <= n < 1 << (2 * precision), 0 <= places <= precision
  claim result >= 0, (result - 1) * (1 << places) < n <= result * (1 << places)

  (n + (1 << places) - 1) >> places
}

// A small bound is shown exactly, and a large one as a power of two, such as 2^40.50.
pub Bound is Shown {
  fn text(self) -> Text {
    if @exponent == 0 { return "{@mantissa}" }
    "2^{(F64(@exponent) + F64(@mantissa).log2()).to_fixed(2)}"
  }
}
