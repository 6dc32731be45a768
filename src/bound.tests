import big

fn exact(bound: Bound) -> big.Nat { big.Nat.from_u64(u64(bound.mantissa)).shl(bound.exponent) }

fn sized(n: u64, shift: u8) -> big.Nat { big.Nat.from_u64(n).shl(shift) }

fn bound_of(n: u64) -> Bound { Bound.at_least(big.Nat.from_u64(n)) }

// Whether the bound covers the size, with no more than one part in 2^29 to spare.
fn is_tight(bound: Bound, size: big.Nat) -> Bool {
  exact(bound).compare(size) >= 0 and exact(bound).compare(size.add(size.shr(29))) <= 0
}

test "small bounds are exact" {
  expect bound_of(6).plus(bound_of(7)) == bound_of(13)
  expect bound_of(6).times(bound_of(7)) == bound_of(42)
  expect bound_of(1 << 60).times(Bound.zero()) == Bound.zero()
  expect "{bound_of(2_147_483_647)}" == "2147483647"
}

test "rounding up can carry into the exponent" {
  expect bound_of((1 << 40) - 1) == bound_of(1 << 40)
  expect "{bound_of(3 << 40)}" == "2^41.58"
}

test "a size lies between its two nearest bounds" (n: u64, shift: u8) {
  size = sized(n, shift)
  expect is_tight(Bound.at_least(size), size)
  below = Bound.at_most(size)
  expect exact(below).compare(size) <= 0
  expect exact(below.plus(bound_of(1))).compare(size) > 0
}

test "sums and products are covered, with little to spare" (
  a: u64,
  a_shift: u8,
  b: u64,
  b_shift: u8,
) {
  x = Bound.at_least(sized(a, a_shift))
  y = Bound.at_least(sized(b, b_shift))
  expect is_tight(x.plus(y), exact(x).add(exact(y)))
  expect is_tight(x.times(y), exact(x).mul(exact(y)))
  expect x.exceeds(y) == (exact(x).compare(exact(y)) > 0)
}

test "a quotient's bound is rounded down to a whole number, and then up to 31 bits" {
  expect bound_of(472).over(sized(5, 0)) == bound_of(94)
  expect bound_of(4).over(sized(5, 0)) == Bound.zero()
  expect exact(bound_of(1 << 40).over(sized(3, 0))) == sized(1_431_655_766, 8)
  expect Bound.at_least(sized(21, 200)).over(sized(7, 199)) == bound_of(6)
}
