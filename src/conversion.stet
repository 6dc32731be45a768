// Splits a whole number into its remainders, and reconstructs it from them.
part of moduli

// Writes one block for each group of lanes.
pub simd fn Moduli.split(self, number: big.Integer, edit blocks: [Block]) {
  require blocks.size == @groups.size
  claim @holds(blocks, number.value())

  limbs = number.magnitude.limbs
  blocks.fill([0; group_size])
  for place, limb in reverse limbs {
    invariant @holds(blocks, big.limbs_value(limbs[place..]))

    spec above = big.limbs_value(limbs[place + 1..])
    spec total = big.limbs_value(limbs[place..])
    proof big.value_split_at_limb(limbs, place)
    for index, group in @groups {
      invariant every at, each in @groups {
        each.holds(blocks[at], if at < index { total } else { above })
      }

      // Each step applies the claim of `append_word`, which is about every number, to the one that
      // the block held.
      spec before_upper = Unbounded { value: above }
      upper = group.append_word(blocks[index], u32(limb >> 32))
      prove group.holds(upper, before_upper.value * (1 << 32) + (limb >> 32))
      spec before_lower = Unbounded { value: above * (1 << 32) + (limb >> 32) }
      blocks[index] = group.append_word(upper, u32.wrap(limb))
      prove group.holds(blocks[index], before_lower.value * (1 << 32) + u32.wrap(limb))
    }
  }

  if number.negative {
    spec size = number.magnitude.value()
    for index, group in @groups {
      invariant every at, each in @groups {
        each.holds(blocks[at], if at < index { -size } else { size })
      }

      proof group.subtracts([0; group_size], blocks[index], 0, size)
      blocks[index] = group.subtract([0; group_size], blocks[index])
    }
  }
}

// Returns the one number within the bound that has these remainders.
pub fn Moduli.reconstruct(self, blocks: [Block], bound: Bound) -> big.Integer {
  require blocks.size == @groups.size, not bound.exceeds(@limit())
  proved require bound.value() <= @limit().value(), any n: Unbounded { @holds(blocks, n.value) }
  claim never panics
  claim every n: Unbounded {
    if @holds(blocks, n.value) and bound.covers(n.value) { result.value() == n.value }
  }

  // A small number is settled by the first few lanes, so the emulator can skip the others.
  radixes = @values[..@lanes_for(bound)]
  spec product = product_of(radixes)
  prove 2 * bound.value() < product
  var digits = @mixed_radix_digits(blocks, radixes.size)

  // The lanes can't tell a negative number from that number plus their product, but the bound can.
  spec natural = value_of(digits, radixes)
  prove every n: Unbounded {
    if @holds(blocks, n.value) and bound.covers(n.value) {
      n.value == if 2 * natural < product { natural } else { natural - product }
    }
  } by {
    residues.near_zero(n.value, product)
  }

  if not is_upper_half(digits, radixes) { return from_digits(digits, radixes).to_integer() }

  // As in two's complement, the digits of a negative x are the complement of those of -x - 1.
  spec before = digits
  for lane, radix in radixes { digits[lane] = u32(radix - 1 - digits[lane]) }

  proof complements_add_up(before, digits, radixes, radixes.size)
  from_digits(digits, radixes).to_integer().neg().sub_int(1)
}

// The number d0 + d1*m0 + d2*m0*m1 + …, of which this takes the first `count` terms.
spec fn value_below(digits: [u32], radixes: [Modulus], count: Int) -> Int {
  require 0 <= count <= digits.size, count <= radixes.size
  decreases count

  if count == 0 { return 0 }
  value_below(digits, radixes, count - 1) + digits[count - 1] * product_of(radixes[..count - 1])
}

spec fn value_of(digits: [u32], radixes: [Modulus]) -> Int {
  require digits.size == radixes.size

  value_below(digits, radixes, digits.size)
}

spec fn are_digits(digits: [u32], radixes: [Modulus]) -> Bool {
  digits.size == radixes.size and every lane, digit in digits { digit < radixes[lane] }
}

// This is Garner's algorithm. It returns the digits of the smallest natural number that has the
// remainders in the first `count` lanes.
simd fn Moduli.mixed_radix_digits(self, blocks: [Block], count: Size) -> List<u32> {
  proved require count <= @values.size, blocks.size == @groups.size
  spec radixes = @values[..count]
  claim result.size == count
  claim every n: Unbounded {
    if @holds(blocks, n.value) {
      are_digits(result, radixes)
        and value_of(result, radixes) == residue(n.value, product_of(radixes))
    }
  }

  group_count = count.ceil_div(group_size)
  var digits = List.filled(count, u32(0))

  // These are the remainders of what the digits so far leave over, and of the next digit's weight.
  var left_over = copy blocks[..group_count]
  var weights = List.filled(group_count, [u32(1); group_size])
  for lane in 0..count {
    // The next digit's weight is the product of the moduli before it.
    invariant every index in lane / group_size..group_count {
      @groups[index].holds(weights[index], product_of(radixes[..lane]))
    }

    // The digits so far give the number's residue under that product.
    invariant every n: Unbounded {
      if @holds(blocks, n.value) {
        (every at in 0..lane { digits[at] < radixes[at] })
          and value_below(digits, radixes, lane) == residue(n.value, product_of(radixes[..lane]))
          and every index in lane / group_size..group_count {
            @groups[index].holds(left_over[index], n.value - value_below(digits, radixes, lane))
          }
      }
    }

    spec (so_far, unit) = (value_below(digits, radixes, lane), product_of(radixes[..lane]))
    (home, place) = (lane / group_size, lane % group_size)
    digit = @groups[home].multiply_in(place, left_over[home][place], @inverses[lane])
    digits[lane] = digit
    modulus = @groups[home].moduli[place]
    prove modulus == radixes[lane] and product_of(radixes[..lane + 1]) == modulus * unit
    prove every n: Unbounded {
      if @holds(blocks, n.value) {
        digit < modulus and so_far + digit * unit == residue(n.value, modulus * unit)
      }
    } by {
      prove left_over[home][place] == residue(n.value - so_far, modulus)
      residues.next_digit(n.value, unit, @inverses[lane], modulus)
    }

    for index in (lane + 1) / group_size..group_count {
      invariant every at in (lane + 1) / group_size..group_count {
        @groups[at].holds(weights[at], if at < index { modulus * unit } else { unit })
      }

      invariant every n: Unbounded {
        if @holds(blocks, n.value) {
          every at in (lane + 1) / group_size..group_count {
            @groups[at].holds(
              left_over[at],
              n.value - so_far - if at < index { digit * unit } else { 0 },
            )
          }
        }
      }

      group = @groups[index]
      weight = weights[index]
      proof group.multiplies([modulus; group_size], weight, modulus, unit)
      prove every n: Unbounded {
        if @holds(blocks, n.value) {
          group.holds(
            group.subtract(left_over[index], group.multiply([digit; group_size], weight)),
            n.value - so_far - digit * unit,
          )
        }
      } by {
        group.multiplies([digit; group_size], weight, digit, unit)
        group.subtracts(
          left_over[index],
          group.multiply([digit; group_size], weight),
          n.value - so_far,
          digit * unit,
        )
      }

      left_over[index] =
        group.subtract(left_over[index], group.multiply([digit; group_size], weight))
      weights[index] = group.multiply([modulus; group_size], weight)
    }
  }

  digits
}

// Whether the number is larger than its complement, which means that it stands for a negative one.
fn is_upper_half(digits: [u32], radixes: [Modulus]) -> Bool {
  claim if are_digits(digits, radixes) {
    result == (2 * value_of(digits, radixes) >= product_of(radixes))
  }

  for lane, digit in reverse digits {
    invariant if are_digits(digits, radixes) {
      2 * value_of(digits, radixes) - product_of(radixes)
        == 2 * value_below(digits, radixes, lane) - product_of(radixes[..lane])
    }

    complement = radixes[lane] - 1 - digit
    proof if are_digits(digits, radixes) { top_digit_decides(digits, radixes, lane) }
    if digit != complement { return digit > complement }
  }

  false
}

// This is Horner's rule. It takes two digits at a time, since their radixes' product fits a limb.
fn from_digits(digits: [u32], radixes: [Modulus]) -> big.Nat {
  proved require digits.size == radixes.size
  claim result.value() == value_of(digits, radixes)

  pair_count = digits.size / 2
  var limbs = List<u64>()
  limbs.reserve(pair_count + 1)
  if digits.size % 2 == 1 { limbs.push(digits[digits.size - 1]) }
  for pair in reverse 0..pair_count {
    invariant value_of(digits, radixes)
      == value_below(digits, radixes, 2 * pair)
        + product_of(radixes[..2 * pair]) * big.limbs_value(limbs)

    (low, high) = (2 * pair, 2 * pair + 1)
    radix = u64(radixes[low]) * u64(radixes[high])
    multiply_add(edit limbs, radix, u64(digits[high]) * u64(radixes[low]) + digits[low])
  }

  big.Nat.from_limbs(limbs)
}

fn multiply_add(edit limbs: List<u64>, factor: u64, addend: u64) {
  claim big.limbs_value(limbs) == big.limbs_value(old limbs) * factor + addend

  var carry = addend
  for place, edit limb in limbs {
    invariant limbs.size == (old limbs).size and limbs[place..] == (old limbs)[place..]
    invariant big.limbs_value(limbs[..place]) + big.place_value(2 * place) * carry
      == big.limbs_value((old limbs)[..place]) * factor + addend

    proof big.prefix_value_step(old limbs, place)
    spec total = limb * factor + carry
    spec done = limbs[..place]
    low = limb *% factor +% carry
    carry = limb.mul_high(factor) + u64(low < carry)
    proof big.limb_and_carry_value(2 * place, low, carry, total)
    proof big.value_after_push(done, low)
    limb = low
  }

  if carry != 0 { limbs.push(carry) }
}
