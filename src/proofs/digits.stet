// Lemmas about mixed-radix digits.
part of moduli

proof fn one_more_radix(radixes: [Modulus], lane: Int) {
  require 0 <= lane < radixes.size
  claim product_of(radixes[..lane + 1]) == product_of(radixes[..lane]) * radixes[lane]
}

proof fn complements_add_up(a: [u32], b: [u32], radixes: [Modulus], count: Int) {
  require 0 <= count <= radixes.size, a.size == radixes.size, b.size == radixes.size
  require every lane, radix in radixes { a[lane] + b[lane] == radix - 1 }
  decreases count
  claim value_below(a, radixes, count) + value_below(b, radixes, count)
    == product_of(radixes[..count]) - 1

  if count > 0 { complements_add_up(a, b, radixes, count - 1) }
}

proof fn stays_below_product(digits: [u32], radixes: [Modulus], count: Int) {
  require are_digits(digits, radixes), 0 <= count <= radixes.size
  decreases count
  claim 0 <= value_below(digits, radixes, count) < product_of(radixes[..count])

  if count > 0 { stays_below_product(digits, radixes, count - 1) }
}

// A digit settles which half a number is in, unless it's its own complement.
proof fn top_digit_decides(digits: [u32], radixes: [Modulus], lane: Int) {
  require are_digits(digits, radixes), 0 <= lane < radixes.size

  spec lead = 2 * digits[lane] + 1 - radixes[lane]
  spec with_it = 2 * value_below(digits, radixes, lane + 1) - product_of(radixes[..lane + 1])
  spec without = 2 * value_below(digits, radixes, lane) - product_of(radixes[..lane])
  claim if lead == 0 { with_it == without } else { (with_it >= 0) == (lead > 0) }

  stays_below_product(digits, radixes, lane)
}

// This is the Chinese remainder theorem. Two numbers in the range are equal exactly when their
// remainders are.
pub proof fn Moduli.tells_apart(self, a: [Block], b: [Block], x: Int, y: Int) {
  require @holds(a, x), @holds(b, y), @has_room_for(max(x, -x)), @has_room_for(max(y, -y))
  claim (a == b) == (x == y)

  if x != y and a == b { @lanes_settle(a, x, y, @values.size) }
}

// The first few lanes settle a number's residue under their product.
proof fn Moduli.lanes_settle(self, blocks: [Block], x: Int, y: Int, count: Int) {
  require @holds(blocks, x), @holds(blocks, y), 0 <= count <= @values.size
  decreases count
  claim residue(x, product_of(@values[..count])) == residue(y, product_of(@values[..count]))

  if count > 0 {
    spec lane = count - 1
    spec (unit, modulus) = (product_of(@values[..lane]), @values[lane])
    @lanes_settle(blocks, x, y, lane)
    one_more_radix(@values, lane)
    prove @groups[lane / group_size].moduli[lane % group_size] == modulus
    prove residue(x, modulus) == blocks[lane / group_size][lane % group_size] == residue(y, modulus)
    residues.of_difference(x, residue(x, unit), modulus)
    residues.next_digit(x, unit, @inverses[lane], modulus)
    residues.next_digit(y, unit, @inverses[lane], modulus)
  }
}
