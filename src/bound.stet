// An upper bound on a number's size, which is cheap enough to update on every instruction.
//
// It's a small float that always rounds up. An exact bound would cost as much as the arithmetic
// that the lanes avoid, and a count of bits would double at every addition.
import big

const precision = 31
const smallest_full = 1 << (precision - 1)

type Mantissa = Int where 0 <= it < 1 << precision

// It stands for mantissa * 2^exponent. Each value has one form, so that two compare field by field.
pub type Bound { exponent: Size, mantissa: Mantissa }
  where exponent == 0 or mantissa >= smallest_full

pub spec fn Bound.value(self) -> Int { @mantissa * (1 << @exponent) }

pub fn Bound.zero() -> Bound { Bound { exponent: 0, mantissa: 0 } }

// Returns the smallest bound that is at least `size`.
pub fn Bound.at_least(size: big.Nat) -> Bound {
  claim result.value() >= size.value()

  below = Bound.at_most(size.checked_sub(big.Nat.from_u64(1)) else return Bound.zero())
  round_up(below.mantissa + 1, below.exponent)
}

// Returns the largest bound that is at most `size`.
pub fn Bound.at_most(size: big.Nat) -> Bound {
  claim result.value() <= size.value() < (result.mantissa + 1) * (1 << result.exponent)

  exponent = max(size.bit_length() - precision, 0)
  top = size.shr(exponent).to_u64() else panic("only the top 31 bits are left")
  proof power_is_shift(exponent)
  Bound { exponent, mantissa: Int(top) }
}

pub inline fn Bound.exceeds(self, other: Bound) -> Bool {
  claim result == (@value() > other.value())

  @exponent > other.exponent or (@exponent == other.exponent and @mantissa > other.mantissa)
}

// Bounds a sum or a difference.
pub inline fn Bound.plus(self, other: Bound) -> Bound {
  claim result.value() >= @value() + other.value()

  (large, small) = if @exponent >= other.exponent { (self, other) } else { (other, self) }
  gap = min(large.exponent - small.exponent, precision)  // A longer shift gives the same answer.
  aligned = shift_up(small.mantissa, gap)
  proof covers_after_shift(small.mantissa, small.exponent, aligned, gap, large.exponent)
  round_up(large.mantissa + aligned, large.exponent)
}

// Bounds a product.
pub inline fn Bound.times(self, other: Bound) -> Bound {
  claim result.value() >= @value() * other.value()

  product = @mantissa * other.mantissa
  if product == 0 { Bound.zero() } else { round_up(product, @exponent + other.exponent) }
}

// Returns the smallest bound that is at least n * 2^exponent.
inline fn round_up(n: Int, exponent: Size) -> Bound {
  require 0 <= n < 1 << (2 * precision), exponent == 0 or n >= smallest_full
  claim result.value() >= n * (1 << exponent)

  if n < 1 << precision { return Bound { exponent, mantissa: n } }
  excess = n.bit_width() - precision
  mantissa = shift_up(n, excess)
  proof covers_after_shift(n, exponent, mantissa, excess, exponent + excess)
  if mantissa == 1 << precision {
    return Bound { exponent: exponent + excess + 1, mantissa: smallest_full }
  }

  Bound { exponent: exponent + excess, mantissa }
}

// Divides by 2^places, and rounds up.
inline fn shift_up(n: Int, places: Int) -> Int {
  require 0 <= n < 1 << (2 * precision), 0 <= places <= precision
  claim result >= 0, result * (1 << places) >= n

  (n + (1 << places) - 1) >> places
}

// A small bound is shown exactly, and a large one as a power of two, such as 2^40.50.
pub Bound is Shown {
  fn text(self) -> Text {
    if @exponent == 0 { return "{@mantissa}" }
    "2^{(F64(@exponent) + F64(@mantissa).log2()).to_fixed(2)}"
  }
}

proof fn power_is_shift(n: Int) {
  require n >= 0
  claim big.power(2, n) == 1 << n
}

// A mantissa that was shifted and rounded up still covers the number, if its exponent grew as much.
proof fn covers_after_shift(n: Int, exponent: Int, shifted: Int, places: Int, new_exponent: Int) {
  require exponent >= 0, places >= 0, new_exponent >= exponent + places
  require shifted >= 0, shifted * (1 << places) >= n
  claim shifted * (1 << new_exponent) >= n * (1 << exponent)

  prove 1 << new_exponent >= 1 << (exponent + places)
}
