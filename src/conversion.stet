// Splits a whole number into its remainders, and reconstructs it from them.
part of moduli

// Writes one block for each group of lanes.
pub simd fn Moduli.split(self, number: big.Integer, edit blocks: [Block]) {
  require blocks.size == @groups.size
  claim @holds(blocks, number.value())

  limbs = number.magnitude.limbs
  blocks.fill([0; group_size])
  for place, limb in reverse limbs {
    invariant @holds(blocks, big.limbs_value(limbs[place..]))

    spec above = big.limbs_value(limbs[place + 1..])
    spec total = big.limbs_value(limbs[place..])
    proof big.value_split_at_limb(limbs, place)
    for index, group in @groups {
      invariant every at, each in @groups {
        each.holds(blocks[at], if at < index { total } else { above })
      }

      upper = group.append_word(blocks[index], u32(limb >> 32))
      prove group.holds(upper, Whole { value: above }.value * (1 << 32) + (limb >> 32))
      blocks[index] = group.append_word(upper, u32.wrap(limb))
      prove group.holds(
        blocks[index],
        Whole { value: above * (1 << 32) + (limb >> 32) }.value * (1 << 32) + u32.wrap(limb),
      )
    }
  }

  if number.negative {
    spec size = number.magnitude.value()
    for index, group in @groups {
      invariant every at, each in @groups {
        each.holds(blocks[at], if at < index { -size } else { size })
      }

      proof group.subtracts([0; group_size], blocks[index], 0, size)
      blocks[index] = group.subtract([0; group_size], blocks[index])
    }
  }
}

// Returns the one number within the bound that has these remainders.
pub fn Moduli.reconstruct(self, blocks: [Block], bound: Bound) -> big.Integer {
  require blocks.size == @groups.size, not bound.exceeds(@limit())

  // A small number is settled by the first few lanes, so the emulator can skip the others.
  radixes = @values[..@limits.partition_point(limit => bound.exceeds(limit)) + 1]
  var digits = @mixed_radix_digits(blocks, radixes.size)
  if not is_upper_half(digits, radixes) { return from_digits(digits, radixes).to_integer() }

  // As in two's complement, the digits of a negative x are the complement of those of -x - 1.
  for lane, radix in radixes { digits[lane] = u32(radix - 1 - digits[lane]) }
  from_digits(digits, radixes).to_integer().bit_not()
}

// This is Garner's algorithm. It returns the digits of d0 + d1*m0 + d2*m0*m1 + …, which is the
// smallest natural number that has the remainders in the first `count` lanes.
simd fn Moduli.mixed_radix_digits(self, blocks: [Block], count: Size) -> List<u32> {
  group_count = count.ceil_div(group_size)
  var digits = List.filled(count, u32(0))

  // These are the remainders of what the digits so far leave over, and of the next digit's weight.
  var left_over = copy blocks[..group_count]
  var weights = List.filled(group_count, [u32(1); group_size])
  for lane in 0..count {
    (home, place) = (lane / group_size, lane % group_size)
    digit = @groups[home].multiply_in(place, left_over[home][place], @inverses[lane])
    digits[lane] = digit
    modulus = @groups[home].moduli[place]
    for index in (lane + 1) / group_size..group_count {
      group = @groups[index]
      weight = weights[index]
      left_over[index] =
        group.subtract(left_over[index], group.multiply([digit; group_size], weight))
      weights[index] = group.multiply([modulus; group_size], weight)
    }
  }

  digits
}

// Whether the number is larger than its complement, which means that it stands for a negative one.
fn is_upper_half(digits: [u32], radixes: [Modulus]) -> Bool {
  for lane, digit in reverse digits {
    complement = radixes[lane] - 1 - digit
    if digit != complement { return digit > complement }
  }

  false
}

// This is Horner's rule. It takes two digits at a time, since their radixes' product fits a limb.
fn from_digits(digits: [u32], radixes: [Modulus]) -> big.Nat {
  pair_count = digits.size / 2
  var limbs = List<u64>()
  limbs.reserve(pair_count + 1)
  if digits.size % 2 == 1 { limbs.push(digits[digits.size - 1]) }
  for pair in reverse 0..pair_count {
    (low, high) = (2 * pair, 2 * pair + 1)
    radix = u64(radixes[low]) * u64(radixes[high])
    multiply_add(edit limbs, radix, u64(digits[high]) * u64(radixes[low]) + digits[low])
  }

  big.Nat.from_limbs(limbs)
}

fn multiply_add(edit limbs: List<u64>, factor: u64, addend: u64) {
  var carry = addend
  for edit limb in limbs {
    low = limb *% factor +% carry
    carry = limb.mul_high(factor) + u64(low < carry)
    limb = low
  }

  if carry != 0 { limbs.push(carry) }
}
