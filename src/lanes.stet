// Arithmetic on remainders, eight lanes at a time.
//
// No lane divides or looks at its neighbor, so each loop here becomes a few vector instructions.
// The wrapping operators keep overflow tests out of those loops, and the claims say that the
// answers are exact.
part proofs/lanes

import ./residues { Unbounded, residue }

pub const group_size = 8
const word_radix = 1 << 32

// With a spare bit in each lane, nothing has to be widened to 64 bits to be reduced.
pub const max_modulus = (1 << 31) - 1

// One number's remainders in a group of lanes.
pub type Block = [u32; group_size]

pub type Group {
  pub readonly moduli: Block,
  // The two halves of (2^64 - 1) / modulus.
  reciprocals_high: Block,
  reciprocals_low: Block,
  // The remainders of 2^32.
  word_base: Block,
}
  claim every lane in 0..group_size {
    is_reciprocal(@moduli[lane], @reciprocals_high[lane], @reciprocals_low[lane])
      and @word_base[lane] == word_radix % @moduli[lane]
  }

pub spec fn Group.is_reduced(self, block: Block) -> Bool {
  every lane in 0..group_size { block[lane] < @moduli[lane] }
}

// Whether the block is the number's remainders.
pub spec fn Group.holds(self, block: Block, number: Int) -> Bool {
  opaque

  every lane in 0..group_size { block[lane] == residue(number, @moduli[lane]) }
}

pub fn Group.new(moduli: Block) -> Group {
  require moduli.all(modulus => 2 <= modulus <= max_modulus)
  claim result.moduli == moduli

  var high = [u32(0); group_size], low = [u32(0); group_size], word_base = [u32(0); group_size]
  for lane, modulus in moduli {
    reciprocal = u64.max_value() / u64(modulus)
    high[lane] = u32(reciprocal >> 32)
    low[lane] = u32.wrap(reciprocal)
    word_base[lane] = u32(word_radix % Int(modulus))
  }

  Group { moduli, reciprocals_high: high, reciprocals_low: low, word_base }
}

pub inline fn Group.add(self, a: Block, b: Block) -> Block {
  claim if @is_reduced(a) and @is_reduced(b) {
    every lane in 0..group_size { result[lane] == (a[lane] + b[lane]) % @moduli[lane] }
  }

  var sum = [u32(0); group_size]
  for lane in 0..group_size { sum[lane] = add_mod(a[lane], b[lane], @moduli[lane]) }
  sum
}

pub inline fn Group.subtract(self, a: Block, b: Block) -> Block {
  claim if @is_reduced(a) and @is_reduced(b) {
    every lane in 0..group_size {
      result[lane] == (a[lane] + @moduli[lane] - b[lane]) % @moduli[lane]
    }
  }

  var difference = [u32(0); group_size]
  for lane in 0..group_size {
    difference[lane] = subtract_mod(a[lane], b[lane], @moduli[lane])
  }

  difference
}

// Only `b` has to hold remainders. `a` can hold anything up to `max_modulus`.
pub inline fn Group.multiply(self, a: Block, b: Block) -> Block {
  claim if @is_reduced(b) and (every factor in a { factor <= max_modulus }) {
    every lane in 0..group_size { result[lane] == a[lane] * b[lane] % @moduli[lane] }
  }

  var product = [u32(0); group_size]
  for lane in 0..group_size { product[lane] = @multiply_in(lane, a[lane], b[lane]) }
  product
}

// Returns the remainders of a * 2^32 + word.
pub inline fn Group.append_word(self, a: Block, word: u32) -> Block {
  claim every n: Unbounded {
    if @holds(a, n.value) { @holds(result, n.value * word_radix + word) }
  }

  var reduced = [u32(0); group_size]
  for lane in 0..group_size {
    invariant every done in 0..lane { reduced[done] == word % @moduli[done] }

    proof high_half(@moduli[lane], @reciprocals_high[lane], @reciprocals_low[lane])
    reduced[lane] = word_mod(word, @moduli[lane], @reciprocals_high[lane])
  }

  prove every n: Unbounded {
    if @holds(a, n.value) {
      @holds(@add(@multiply(a, @word_base), reduced), n.value * word_radix + word)
    }
  } by {
    @multiplies(a, @word_base, n.value, word_radix)
    @adds(@multiply(a, @word_base), reduced, n.value * word_radix, word)
  }

  @add(@multiply(a, @word_base), reduced)
}

pub inline fn Group.multiply_in(self, lane: Int, a: u32, b: u32) -> u32 {
  require 0 <= lane < group_size
  claim if a <= max_modulus and b < @moduli[lane] { result == a * b % @moduli[lane] }

  multiply_mod(a, b, @moduli[lane], @reciprocals_high[lane], @reciprocals_low[lane])
}

inline fn add_mod(a: u32, b: u32, modulus: u32) -> u32 {
  claim if modulus <= max_modulus and a < modulus and b < modulus { result == (a + b) % modulus }

  reduce_once(a +% b, modulus)
}

inline fn subtract_mod(a: u32, b: u32, modulus: u32) -> u32 {
  claim if modulus <= max_modulus and a < modulus and b < modulus {
    result == (a + modulus - b) % modulus
  }

  reduce_once(a +% modulus -% b, modulus)
}

// This is Barrett's reduction. Its estimate of the quotient is short by at most 1.
inline fn multiply_mod(a: u32, b: u32, modulus: u32, high: u32, low: u32) -> u32 {
  claim if is_reciprocal(modulus, high, low) and a <= max_modulus and b < modulus {
    result == a * b % modulus
  }

  fraction = b *% high +% upper_product(b, low)  // This is about 2^32 * b / modulus.
  quotient = upper_product(a, fraction)
  prove if is_reciprocal(modulus, high, low) and a <= max_modulus and b < modulus {
    0 <= a * b - quotient * modulus < 2 * modulus
  } by {
    fraction_is_close(b, modulus, high, low)
    prove fraction == b * high + b * low / word_radix
    quotient_is_close(a, b, modulus, fraction)
  }

  remainder_from(a, b, quotient, modulus)
}

inline fn word_mod(word: u32, modulus: u32, high: u32) -> u32 {
  claim if 2 <= modulus <= max_modulus and high == u32.max_value() / modulus {
    result == word % modulus
  }

  quotient = upper_product(word, high)
  prove if 2 <= modulus <= max_modulus and high == u32.max_value() / modulus {
    0 <= word - quotient * modulus < 2 * modulus
  } by {
    quotient_is_close(word, 1, modulus, high)
  }

  remainder_from(word, 1, quotient, modulus)
}

// Finishes a reduction of a * b, from a quotient that's short by at most 1.
inline fn remainder_from(a: u32, b: u32, quotient: u32, modulus: u32) -> u32 {
  claim if modulus <= max_modulus and 0 <= a * b - quotient * modulus < 2 * modulus {
    result == a * b % modulus
  }

  excess = a *% b -% quotient *% modulus

  reduce_once(excess, modulus)
}

spec fn is_reciprocal(modulus: u32, high: u32, low: u32) -> Bool {
  2 <= modulus <= max_modulus and high * word_radix + low == ((1 << 64) - 1) / modulus
}

inline fn upper_product(a: u32, b: u32) -> u32 { u32((u64(a) * u64(b)) >> 32) }

// If n is below the modulus, the subtraction wraps to something larger, so n is kept.
inline fn reduce_once(n: u32, modulus: u32) -> u32 { min(n, n -% modulus) }

// The fraction is less than 2 below 2^32 * b / modulus.
proof fn fraction_is_close(b: u32, modulus: u32, high: u32, low: u32) {
  require is_reciprocal(modulus, high, low), b < modulus

  spec fraction = b * high + b * low / word_radix
  claim 0 <= b * word_radix - fraction * modulus <= 2 * modulus
  claim 0 <= fraction < word_radix

  spec reciprocal = high * word_radix + low
  spec shortfall = (1 << 64) - reciprocal * modulus
  prove 0 < shortfall <= modulus
  prove 0 <= b * shortfall <= word_radix * modulus
}

proof fn quotient_is_close(a: Int, b: Int, modulus: Int, fraction: Int) {
  spec shortfall = b * word_radix - fraction * modulus

  require a >= 0, fraction >= 0, modulus > 0, shortfall >= 0, a * shortfall <= word_radix * modulus

  claim 0 <= a * b - a * fraction / word_radix * modulus < 2 * modulus

  // The fraction's shortfall and the bits that the shift drops each cost at most one modulus.
  prove (a * b - a * fraction / word_radix * modulus) * word_radix
    == a * shortfall + a * fraction % word_radix * modulus
}
