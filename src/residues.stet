// The arithmetic of remainders, for proofs about numbers of any size and either sign.

// Lets a claim speak of integers of any size. `every n: Int` and `ProofOnly<Int>` only cover 64
// bits, but the Int in a spec type has no limit.
//
// The prover only tries an `every n: Unbounded` on values of this type that the proof mentions. So
// to apply such a claim to x, a step names `Unbounded { value: x }`, and says what follows for it.
pub spec data Unbounded { value: Int }

// The remainder that a lane keeps, which isn't negative even if the number is.
pub spec fn residue(n: Int, modulus: Int) -> Int {
  opaque

  require modulus > 0
  claim 0 <= result < modulus
  claim if 0 <= n < modulus { result == n }

  n - wraps(n, modulus) * modulus
}

// How many times the modulus goes into n, rounded down.
pub spec fn wraps(n: Int, modulus: Int) -> Int {
  require modulus > 0
  claim 0 <= n - result * modulus < modulus

  if n % modulus < 0 { n / modulus - 1 } else { n / modulus }
}

// A number has the same residue as any other that's a multiple of the modulus away.
pub proof fn differs_by_multiple(n: Int, other: Int, times: Int, modulus: Int) {
  require modulus > 0, other >= 0, n == times * modulus + other
  claim residue(n, modulus) == other % modulus
}

pub proof fn of_sum(a: Int, b: Int, modulus: Int) {
  require modulus > 0
  claim residue(a + b, modulus) == (residue(a, modulus) + residue(b, modulus)) % modulus
}

pub proof fn of_difference(a: Int, b: Int, modulus: Int) {
  require modulus > 0
  claim residue(a - b, modulus) == (residue(a, modulus) + modulus - residue(b, modulus)) % modulus
}

// `left` is either a or its residue, since a lane can multiply by a factor that isn't reduced.
pub proof fn of_product(a: Int, left: Int, b: Int, modulus: Int) {
  require modulus > 0, left >= 0, left == a or left == residue(a, modulus)
  claim residue(a * b, modulus) == left * residue(b, modulus) % modulus
}

// A number that's less than half the modulus in size can be read from its residue.
pub proof fn near_zero(n: Int, modulus: Int) {
  require -modulus < 2 * n < modulus
  claim residue(n, modulus) == if n < 0 { n + modulus } else { n }
}

// This is a step of Garner's algorithm. What's left over of n is a multiple of the unit, and the
// unit's inverse shows which multiple, as far as one more modulus can tell.
pub proof fn next_digit(n: Int, unit: Int, inverse: Int, modulus: Int) {
  require unit > 0, modulus > 0, inverse >= 0, inverse * (unit % modulus) % modulus == 1

  spec digit = residue(n - residue(n, unit), modulus) * inverse % modulus
  claim residue(n, modulus * unit) == residue(n, unit) + digit * unit

  spec units = wraps(n, unit)
  inverse_undoes(units, unit, inverse, modulus)
  differs_by_multiple(n, residue(n, unit) + digit * unit, wraps(units, modulus), modulus * unit)
}

proof fn inverse_undoes(n: Int, factor: Int, inverse: Int, modulus: Int) {
  require factor > 0, modulus > 0, inverse >= 0, inverse * (factor % modulus) % modulus == 1
  claim residue(n * factor, modulus) * inverse % modulus == residue(n, modulus)
}
