// Lemmas about rounding.
part of bound

proof fn power_is_shift(n: Int) {
  require n >= 0
  claim big.power(2, n) == 1 << n
}

proof fn top_bits_fit(size: Int, bits: Int, exponent: Int) {
  require bits >= 0, exponent == max(bits - precision, 0)
  require 0 <= size < big.power(2, bits), bits == 0 or big.power(2, bits - 1) <= size
  claim size / (1 << exponent) < 1 << precision
  claim exponent == 0 or size / (1 << exponent) >= smallest_full

  if bits > 0 { power_is_shift(bits - 1) }
}

// A size can be rounded up to whole units of 2^exponent first, if it has 31 bits above them.
proof fn rounds_alike(size: Int, units: Int, exponent: Int) {
  require exponent >= 0, (units - 1) * (1 << exponent) < size <= units * (1 << exponent)
  require exponent == 0 or size >= smallest_full * (1 << exponent)
  decreases exponent
  claim rounded_up(size) == rounded_up(units) * (1 << exponent)

  if exponent > 0 { rounds_alike((size + 1) / 2, units, exponent - 1) }
}

// Rounding the smaller bound up to the larger one's units doesn't change how their sum rounds.
proof fn sum_rounds_alike(large: Bound, small: Bound, gap: Int, aligned: Int) {
  require large.exponent >= small.exponent, gap == min(large.exponent - small.exponent, precision)
  require (aligned - 1) * (1 << gap) < small.mantissa <= aligned * (1 << gap)

  spec units = large.mantissa + aligned
  claim rounded_up(large.value() + small.value()) == rounded_up(units * (1 << large.exponent))

  shift_of_sum(small.exponent, gap)

  rounds_alike(large.value() + small.value(), units, large.exponent)
  rounds_alike(units * (1 << large.exponent), units, large.exponent)
}

// No bound lies between one bound and the next mantissa up.
proof fn leaves_a_gap(bound: Bound, other: Bound) {
  claim other.value() <= bound.value()
    or other.value() >= (bound.mantissa + 1) * (1 << bound.exponent)
}

// Returns the place of the last bit that rounding keeps.
spec fn rounding_unit(size: Int) -> Int {
  decreases max(size, 0)
  claim result >= 1 and rounded_up(size) - size < result
  claim result == 1 or (smallest_full - 1) * result < size

  if size < 1 << precision { 1 } else { 2 * rounding_unit((size + 1) / 2) }
}

// A size that a bound covers is still covered once it's rounded.
pub proof fn rounds_within(size: Int, bound: Bound) {
  require size <= bound.value()
  claim rounded_up(size) <= bound.value()

  rounding_keeps_order(size, bound.value())
  rounds_alike(bound.value(), bound.mantissa, bound.exponent)
}

pub proof fn rounding_keeps_order(small: Int, large: Int) {
  require small <= large
  decreases max(large, 0)
  claim rounded_up(small) <= rounded_up(large)

  if small >= 1 << precision { rounding_keeps_order((small + 1) / 2, (large + 1) / 2) }
}
