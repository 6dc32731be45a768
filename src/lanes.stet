// Arithmetic on remainders, eight lanes at a time.
//
// No lane divides or looks at its neighbor, so each loop here becomes a few vector instructions.
// The wrapping operators keep overflow tests out of those loops, and the claims say that the
// answers are exact.

pub const group_size = 8

// With a spare bit in each lane, nothing has to be widened to 64 bits to be reduced.
pub const max_modulus = (1 << 31) - 1

// One number's remainders in a group of lanes.
pub type Block = [u32; group_size]

pub type Group {
  pub readonly moduli: Block,
  // The two halves of (2^64 - 1) / modulus.
  reciprocals_high: Block,
  reciprocals_low: Block,
  // The remainders of 2^32.
  word_base: Block,
}

pub fn Group.new(moduli: Block) -> Group {
  require moduli.all(modulus => 2 <= modulus <= max_modulus)

  var high = [u32(0); group_size], low = [u32(0); group_size], word_base = [u32(0); group_size]
  for lane, modulus in moduli {
    reciprocal = u64.max_value() / u64(modulus)
    high[lane] = u32(reciprocal >> 32)
    low[lane] = u32.wrap(reciprocal)
    word_base[lane] = u32((1 << 32) % Int(modulus))
  }

  Group { moduli, reciprocals_high: high, reciprocals_low: low, word_base }
}

pub inline fn Group.add(self, a: Block, b: Block) -> Block {
  var sum = [u32(0); group_size]
  for lane in 0..group_size { sum[lane] = add_mod(a[lane], b[lane], @moduli[lane]) }
  sum
}

pub inline fn Group.subtract(self, a: Block, b: Block) -> Block {
  var difference = [u32(0); group_size]
  for lane in 0..group_size {
    difference[lane] = subtract_mod(a[lane], b[lane], @moduli[lane])
  }

  difference
}

// Only `b` has to hold remainders. `a` can hold anything up to `max_modulus`.
pub inline fn Group.multiply(self, a: Block, b: Block) -> Block {
  var product = [u32(0); group_size]
  for lane in 0..group_size { product[lane] = @multiply_in(lane, a[lane], b[lane]) }
  product
}

// Returns the remainders of a * 2^32 + word.
pub inline fn Group.append_word(self, a: Block, word: u32) -> Block {
  var reduced = [u32(0); group_size]
  for lane in 0..group_size {
    reduced[lane] = word_mod(word, @moduli[lane], @reciprocals_high[lane])
  }

  @add(@multiply(a, @word_base), reduced)
}

pub inline fn Group.multiply_in(self, lane: Int, a: u32, b: u32) -> u32 {
  require 0 <= lane < group_size

  multiply_mod(a, b, @moduli[lane], @reciprocals_high[lane], @reciprocals_low[lane])
}

inline fn add_mod(a: u32, b: u32, modulus: u32) -> u32 {
  tested claim if modulus <= max_modulus and a < modulus and b < modulus {
    result == (a + b) % modulus
  }

  reduce_once(a +% b, modulus)
}

inline fn subtract_mod(a: u32, b: u32, modulus: u32) -> u32 {
  tested claim if modulus <= max_modulus and a < modulus and b < modulus {
    result == (a + modulus - b) % modulus
  }

  reduce_once(a +% modulus -% b, modulus)
}

// This is Barrett's reduction. Its estimate of the quotient is short by at most 1.
inline fn multiply_mod(a: u32, b: u32, modulus: u32, high: u32, low: u32) -> u32 {
  tested claim if is_reciprocal(modulus, high, low) and a <= max_modulus and b < modulus {
    result == a * b % modulus
  }

  fraction = b *% high +% upper_product(b, low)  // This is about 2^32 * b / modulus.
  reduce_once(a *% b -% upper_product(a, fraction) *% modulus, modulus)
}

inline fn word_mod(word: u32, modulus: u32, high: u32) -> u32 {
  tested claim if 2 <= modulus <= max_modulus and high == u32.max_value() / modulus {
    result == word % modulus
  }

  reduce_once(word -% upper_product(word, high) *% modulus, modulus)
}

spec fn is_reciprocal(modulus: u32, high: u32, low: u32) -> Bool {
  2 <= modulus <= max_modulus and high * (1 << 32) + low == ((1 << 64) - 1) / modulus
}

inline fn upper_product(a: u32, b: u32) -> u32 { u32((u64(a) * u64(b)) >> 32) }

// If n is below the modulus, the subtraction wraps to something larger, so n is kept.
inline fn reduce_once(n: u32, modulus: u32) -> u32 { min(n, n -% modulus) }
