// Arithmetic on remainders, eight lanes at a time.
//
// No lane divides or looks at its neighbor, so each loop here becomes a few vector instructions.
// The wrapping operators keep overflow tests out of those loops, and the claims say that the
// answers are exact.

pub const group_size = 8

// One number's remainders in a group of lanes.
pub type Block = [u32; group_size]

pub type Group {
  pub readonly moduli: Block,
  // The two halves of (2^64 - 1) / modulus.
  reciprocals_high: Block,
  reciprocals_low: Block,
  // The remainders of 2^32.
  word_base: Block,
}

pub fn Group.new(moduli: Block) -> Group {
  require moduli.all(modulus => modulus >= 2)

  var high = [u32(0); group_size], low = [u32(0); group_size], word_base = [u32(0); group_size]
  for lane, modulus in moduli {
    reciprocal = u64.max_value() / u64(modulus)
    high[lane] = u32(reciprocal >> 32)
    low[lane] = u32.wrap(reciprocal)
    word_base[lane] = u32((1 << 32) % Int(modulus))
  }

  Group { moduli, reciprocals_high: high, reciprocals_low: low, word_base }
}

pub inline fn Group.add(self, a: Block, b: Block) -> Block {
  var sum = [u32(0); group_size]
  for lane in 0..group_size { sum[lane] = add_mod(a[lane], b[lane], @moduli[lane]) }
  sum
}

pub inline fn Group.subtract(self, a: Block, b: Block) -> Block {
  var difference = [u32(0); group_size]
  for lane in 0..group_size {
    difference[lane] = subtract_mod(a[lane], b[lane], @moduli[lane])
  }

  difference
}

// Only `b` has to hold remainders. `a` can hold any words.
pub inline fn Group.multiply(self, a: Block, b: Block) -> Block {
  var product = [u32(0); group_size]
  for lane in 0..group_size { product[lane] = @multiply_in(lane, a[lane], b[lane]) }
  product
}

// Returns the remainders of a * 2^32 + word.
pub inline fn Group.append_word(self, a: Block, word: u32) -> Block {
  @add(@multiply(a, @word_base), @multiply([word; group_size], [1; group_size]))
}

pub inline fn Group.multiply_in(self, lane: Int, a: u32, b: u32) -> u32 {
  require 0 <= lane < group_size

  multiply_mod(a, b, @moduli[lane], @reciprocals_high[lane], @reciprocals_low[lane])
}

inline fn add_mod(a: u32, b: u32, modulus: u32) -> u32 {
  tested claim if a < modulus and b < modulus { result == (a + b) % modulus }

  subtract_mod(a, modulus -% b, modulus)
}

inline fn subtract_mod(a: u32, b: u32, modulus: u32) -> u32 {
  tested claim if a < modulus and b <= modulus { result == (a + modulus - b) % modulus }

  if a >= b { a -% b } else { a -% b +% modulus }
}

// This is Barrett's reduction. Its estimate of the quotient is short by at most 2.
inline fn multiply_mod(a: u32, b: u32, modulus: u32, high: u32, low: u32) -> u32 {
  tested claim if b < modulus and high * (1 << 32) + low == u64.max_value() / modulus {
    result == a * b % modulus
  }

  fraction = b *% high +% upper_product(b, low)  // This is about 2^32 * b / modulus.
  quotient = upper_product(a, fraction)
  excess = u64(a) * u64(b) -% u64(quotient) * u64(modulus)
  u32.wrap(reduce_once(reduce_once(excess, modulus), modulus))
}

inline fn upper_product(a: u32, b: u32) -> u32 { u32((u64(a) * u64(b)) >> 32) }

inline fn reduce_once(n: u64, modulus: u32) -> u64 {
  if n >= modulus { n - modulus } else { n }
}
