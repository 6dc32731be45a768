// The machine's moduli, one for each lane, and the range of numbers that they can represent.
part conversion

import big
import ./bound { Bound }
import ./lanes { Block, Group, group_size, max_modulus }

pub type Modulus = Int where 2 <= it <= max_modulus

pub data SharedFactor { first: Modulus, second: Modulus, factor: Int }

pub SharedFactor is Shown {
  fn text(self) -> Text {
    "the moduli {@first} and {@second} share the factor {@factor}"
  }
}

pub type Moduli {
  pub readonly values: List<Modulus>,
  // Spare lanes in the last group repeat the last modulus, so they need no special handling.
  pub readonly groups: List<Group>,
  // In each lane, the inverse of the product of the moduli before it.
  inverses: List<u32>,
  // limits[i] is the largest bound that lanes 0 to i can represent by themselves.
  limits: List<Bound>,
}

pub fn Moduli.new(values: [Modulus]) -> Moduli {
  require values.size > 0

  var product = big.Nat.from_u64(1), inverses = List<u32>(), limits = List<Bound>()
  for lane, modulus in values {
    // A modulus is coprime to all those before it exactly when their product has an inverse.
    inverse = inverse_of(remainder_of(product, modulus), modulus)
      else fail shared_factor(values[..lane], modulus)
    inverses.push(u32(inverse))
    product = product.mul(big.Nat.from_u64(u64(modulus)))
    limits.push(Bound.at_most(largest_size(product)))
  }

  groups = List.filled_by(values.size.ceil_div(group_size), index => group_at(values, index))
  Moduli { values, groups, inverses, limits }
}

// Returns the largest bound that a register may have.
pub fn Moduli.limit(self) -> Bound { @limits[@limits.size - 1] }

// The range is symmetric. With an even product, half of it has the same remainders as its
// negation, so neither is in the range.
fn largest_size(product: big.Nat) -> big.Nat {
  below = product.checked_sub(big.Nat.from_u64(1)) else panic("a product of moduli isn't 0")
  below.shr(1)
}

fn group_at(values: [Modulus], index: Int) -> Group {
  var moduli: Block = [0; group_size]
  for lane in 0..group_size {
    moduli[lane] = u32(values[min(index * group_size + lane, values.size - 1)])
  }

  Group(moduli)
}

fn remainder_of(n: big.Nat, modulus: Modulus) -> Int {
  division = n.div_rem(big.Nat.from_u64(u64(modulus))) else panic("a modulus isn't 0")
  Int(division.remainder.to_u64() else panic("a remainder is less than its modulus"))
}

// This is the extended Euclidean algorithm. It returns none if the two share a factor.
fn inverse_of(n: Int, modulus: Modulus) -> Int? {
  require 0 <= n < modulus

  var larger: Int = modulus, smaller = n, larger_multiple = 0, smaller_multiple = 1
  while smaller > 0 {
    quotient = larger / smaller
    (larger, smaller) = (smaller, larger % smaller)
    (larger_multiple, smaller_multiple) =
      (smaller_multiple, larger_multiple - quotient * smaller_multiple)
  }

  if larger == 1 { larger_multiple.floor_mod(modulus) } else { none }
}

fn shared_factor(earlier: [Modulus], second: Modulus) -> SharedFactor {
  for first in earlier {
    factor = Int(first).gcd(second)
    if factor > 1 { return SharedFactor { first, second, factor } }
  }

  panic("a prime that divides a product divides one of its factors")
}
