type Modulus = u32 where 2 <= it <= max_modulus

fn block_by(lane_value: fn(Int) -> u32) -> Block {
  var block = [u32(0); group_size]
  for lane in 0..group_size { block[lane] = lane_value(lane) }
  block
}

// Checks each operation against the processor's own division.
fn check_lanes(moduli: Block, words: Block, other_words: Block) {
  group = Group(moduli)
  var a = words, b = other_words
  for lane, modulus in moduli {
    a[lane] %= modulus
    b[lane] %= modulus
  }

  sum = group.add(a, b)
  difference = group.subtract(a, b)
  factors = block_by(lane => words[lane] >> 1)
  product = group.multiply(factors, b)
  appended = group.append_word(a, other_words[0])
  for lane, modulus in moduli {
    expect sum[lane] == (Int(a[lane]) + b[lane]) % modulus
    expect difference[lane] == (Int(a[lane]) - b[lane]).floor_mod(modulus)
    expect product[lane] == u64(factors[lane]) * u64(b[lane]) % modulus
    expect appended[lane] == ((u64(a[lane]) << 32) + other_words[0]) % modulus
    expect group.multiply(a, b)[lane] == u64(a[lane]) * u64(b[lane]) % modulus
  }
}

test "each lane agrees with plain division" (moduli: [Modulus; 8], a: Block, b: Block) {
  check_lanes(block_by(lane => moduli[lane]), a, b)
}

test "the extreme moduli and remainders" {
  moduli: Block = [2, 3, 65_536, 65_537, 1 << 30, (1 << 30) + 1, max_modulus - 1, max_modulus]
  edges: [Block; 5] = [
    [0; 8],
    [1; 8],
    [u32.max_value(); 8],
    block_by(lane => moduli[lane] / 2),
    block_by(lane => moduli[lane] - 1),
  ]

  for a in edges {
    for b in edges { check_lanes(moduli, a, b) }
  }
}
