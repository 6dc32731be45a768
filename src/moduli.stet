// The machine's moduli, one for each lane, and the range of numbers that they can represent.
part conversion, proofs/digits, proofs/factors

import big
import ./bound { Bound }
import ./lanes { Block, Group, group_size, max_modulus }
import ./residues { Unbounded, residue }

pub type Modulus = Int where 2 <= it <= max_modulus

pub data SharedFactor { first: Modulus, second: Modulus, factor: Int }

pub SharedFactor is Shown {
  fn text(self) -> Text {
    "the moduli {@first} and {@second} share the factor {@factor}"
  }
}

pub type Moduli {
  pub readonly values: List<Modulus>,
  // Spare lanes in the last group repeat the last modulus, so they need no special handling.
  pub readonly groups: List<Group>,
  // In each lane, the inverse of the product of the moduli before it.
  inverses: List<u32>,
  // limits[i] is the largest bound that lanes 0 to i can represent by themselves.
  limits: List<Bound>,
}
  claim @limits.size == @values.size > 0
  claim @groups.size == (@values.size + group_size - 1) / group_size
  claim every index, group in @groups { is_group_at(group, @values, index) }
  claim @inverses.size == @values.size
  claim every lane, inverse in @inverses { is_inverse_at(inverse, @values, lane) }
  claim every later in 0..@values.size {
    every earlier in 0..later { are_coprime(@values[earlier], @values[later]) }
  }

  // No lanes are trusted with two numbers that are as far apart as their product, which is where
  // their remainders repeat.
  claim every lane, limit in @limits { 2 * limit.value() < product_of(@values[..lane + 1]) }

  // The limit is as high as it can be: a bound only passes it by being out of range.
  claim every bound: Bound {
    (bound.value() > @limits[@limits.size - 1].value())
      == (2 * bound.value() >= product_of(@values))
  }

pub spec fn are_coprime(a: Int, b: Int) -> Bool {
  every factor: Int { factor <= 1 or a % factor != 0 or b % factor != 0 }
}

// Whether some lane has no inverse for the number.
pub spec fn shares_factor(number: Int, values: [Modulus]) -> Bool {
  opaque

  any modulus in values { not are_coprime(number, modulus) }
}

// Whether the blocks are the number's remainders, in every lane.
pub spec fn Moduli.holds(self, blocks: [Block], number: Int) -> Bool {
  blocks.size == @groups.size
    and every index, group in @groups { group.holds(blocks[index], number) }
}

pub spec fn product_of(values: [Modulus]) -> Int {
  claim result >= 1

  last = values.last() else return 1
  product_of(values[..values.size - 1]) * last
}

pub fn Moduli.new(values: [Modulus]) -> Moduli {
  require values.size > 0
  claim never panics except ["deep recursion"]
  claim terminates
  claim if succeeds { result.values == values }
  claim if fails {
    any later in 0..values.size {
      any earlier in 0..later { not are_coprime(values[earlier], values[later]) }
    }
  }

  var product = big.Nat.from_u64(1), inverses = List<u32>(), limits = List<Bound>()
  for lane, modulus in values {
    invariant product.value() == product_of(values[..lane])
    invariant limits.size == lane and inverses.size == lane

    // Each lane so far has its inverse.
    invariant every at, inverse in inverses { is_inverse_at(inverse, values, at) }

    // The latest limit is as high as the product allows.
    invariant every bound: Bound {
      lane == 0 or bound.value() <= limits[lane - 1].value() or 2 * bound.value() >= product.value()
    }

    // The moduli that have been accepted share no factor.
    invariant every later in 0..lane {
      every earlier in 0..later { are_coprime(values[earlier], values[later]) }
    }

    // A modulus is coprime to all those before it exactly when their product has an inverse.
    proof product_is_coprime(values[..lane], modulus)
    inverse = inverse_of(remainder_of(product, modulus), modulus)
      else fail shared_factor(values[..lane], modulus)
    prove every earlier in 0..lane { are_coprime(values[earlier], modulus) } by {
      divides_product(values[..lane], earlier)
      coprime_by_inverse(product.value(), inverse, values[earlier], modulus)
    }

    inverses.push(u32(inverse))
    product = product.mul(big.Nat.from_u64(u64(modulus)))
    limits.push(Bound.at_most(largest_size(product)))
  }

  groups = List.filled_by(values.size.ceil_div(group_size), index => group_at(values, index))
  Moduli { values, groups, inverses, limits }
}

// Returns the largest bound that a register may have.
pub fn Moduli.limit(self) -> Bound {
  claim every bound: Bound {
    (bound.value() <= result.value()) == @has_room_for(bound.value())
  }

  @limits[@limits.size - 1]
}

// Returns how many of the first lanes it takes to represent a bound that's within the limit.
pub fn Moduli.lanes_for(self, bound: Bound) -> Size {
  @limits.partition_point(limit => bound.exceeds(limit)) + 1
}

// Whether the number that has these remainders has an inverse in every lane.
pub fn Moduli.can_invert(self, remainders: [u32], number: ProofOnly<Unbounded>) -> Bool {
  proved require remainders.size == @values.size
  proved require every lane, modulus in @values {
    remainders[lane] == residue(number.value, modulus)
  }

  claim result == not shares_factor(number.value, @values)

  for lane, modulus in @values {
    proof residue_keeps_coprime(number.value, modulus)
    if Int(remainders[lane]).gcd(modulus) > 1 { return false }
  }

  true
}

// The range is every number whose size is less than half of the moduli's product.
pub spec fn Moduli.has_room_for(self, size: Int) -> Bool { 2 * size < product_of(@values) }

// The range is symmetric. With an even product, half of it has the same remainders as its
// negation, so neither is in the range.
fn largest_size(product: big.Nat) -> big.Nat {
  claim 2 * result.value() < product.value() <= 2 * result.value() + 2

  below = product.checked_sub(big.Nat.from_u64(1)) else panic("a product of moduli isn't 0")
  below.shr(1)
}

spec fn is_group_at(group: Group, values: [Modulus], index: Int) -> Bool {
  values.size > 0 and index >= 0 and every lane in 0..group_size {
    group.moduli[lane] == values[min(index * group_size + lane, values.size - 1)]
  }
}

fn group_at(values: [Modulus], index: Int) -> Group {
  claim is_group_at(result, values, index)

  var moduli: Block = [0; group_size]
  for lane in 0..group_size {
    moduli[lane] = u32(values[min(index * group_size + lane, values.size - 1)])
  }

  Group(moduli)
}

spec fn is_inverse_at(inverse: Int, values: [Modulus], lane: Int) -> Bool {
  0 <= lane < values.size
    and 0 <= inverse < values[lane]
    and inverse * (product_of(values[..lane]) % values[lane]) % values[lane] == 1
}

fn remainder_of(n: big.Nat, modulus: Modulus) -> Int {
  claim result == n.value() % modulus

  division = n.div_rem(big.Nat.from_u64(u64(modulus))) else panic("a modulus isn't 0")
  Int(division.remainder.to_u64() else panic("a remainder is less than its modulus"))
}

// This is the extended Euclidean algorithm. It returns none if the two share a factor.
fn inverse_of(n: Int, modulus: Modulus) -> Int? {
  require 0 <= n < modulus
  claim if result is some(inverse) { 0 <= inverse < modulus and inverse * n % modulus == 1 }
  claim if result is none { not are_coprime(n, modulus) }
  claim never panics
  claim terminates

  var larger: Int = modulus, smaller = n, larger_multiple = 0, smaller_multiple = 1
  spec var larger_wraps = 1
  spec var smaller_wraps = 0
  while smaller > 0 {
    // Each remainder is its multiple of n, give or take whole moduli.
    invariant larger == larger_multiple * n + larger_wraps * modulus

    // The same goes for the smaller one.
    invariant smaller == smaller_multiple * n + smaller_wraps * modulus

    invariant 0 <= smaller < larger <= modulus

    // What divides both remainders divides the two numbers that they started as.
    invariant if are_coprime(n, modulus) { are_coprime(larger, smaller) }

    // The multiples alternate in sign, and never outgrow the modulus.
    invariant larger_multiple <= 0 < smaller_multiple or smaller_multiple < 0 < larger_multiple
    invariant (smaller_multiple * larger - larger_multiple * smaller).abs() == modulus

    quotient = larger / smaller
    spec next_wraps = larger_wraps - quotient * smaller_wraps
    spec larger_wraps = smaller_wraps
    spec smaller_wraps = next_wraps
    (larger, smaller) = (smaller, larger % smaller)
    (larger_multiple, smaller_multiple) =
      (smaller_multiple, larger_multiple - quotient * smaller_multiple)
  }

  if larger != 1 { return none }
  inverse = larger_multiple.floor_mod(modulus)
  spec wraps = -larger_wraps - larger_multiple.floor_div(modulus) * n
  prove inverse * n == wraps * modulus + 1
  inverse
}

fn shared_factor(earlier: [Modulus], second: Modulus) -> SharedFactor {
  proved require any first in earlier { not are_coprime(first, second) }
  claim earlier.has(result.first) and result.second == second
  claim result.factor > 1 and result.first % result.factor == 0 and second % result.factor == 0

  for first in earlier {
    factor = Int(first).gcd(second)
    if factor > 1 { return SharedFactor { first, second, factor } }
  }

  panic("a prime that divides a product divides one of its factors")
}
