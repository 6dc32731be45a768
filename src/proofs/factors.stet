// Lemmas about shared factors.
part of moduli

proof fn divides_multiple(divisor: Int, n: Int, times: Int) {
  require divisor > 0, n >= 0, times >= 0, n % divisor == 0
  claim n * times % divisor == 0
}

proof fn divides_product(values: [Modulus], lane: Int) {
  require 0 <= lane < values.size
  decreases values.size
  claim product_of(values) % values[lane] == 0

  spec rest = values[..values.size - 1]
  if lane < rest.size { divides_product(rest, lane) }
}

proof fn coprime_by_inverse(product: Int, inverse: Int, earlier: Modulus, modulus: Modulus) {
  require product >= 0, inverse >= 0, product % earlier == 0
  require inverse * (product % modulus) % modulus == 1
  claim are_coprime(earlier, modulus)

  spec times = inverse * (product / earlier)
  spec wraps = inverse * (product / modulus) + inverse * (product % modulus) / modulus

  // The inverse gives two multiples that are 1 apart.
  prove earlier * times == modulus * wraps + 1
  prove every factor: Int {
    factor <= 1 or earlier % factor != 0 or modulus % factor != 0
  } by {
    not_both_multiples(factor, earlier, times, modulus, wraps)
  }
}

// No factor divides two numbers whose multiples are 1 apart.
proof fn not_both_multiples(factor: Int, a: Int, a_times: Int, b: Int, b_times: Int) {
  require a >= 0, a_times >= 0, b >= 0, b_times >= 0, a * a_times == b * b_times + 1
  claim factor <= 1 or a % factor != 0 or b % factor != 0

  if factor > 1 and a % factor == 0 and b % factor == 0 {
    divides_multiple(factor, a, a_times)
    divides_multiple(factor, b, b_times)
  }
}

// A step of Euclid's algorithm brings in no shared factor.
proof fn step_keeps_coprime(a: Int, b: Int) {
  require a >= 0, b > 0
  claim are_coprime(a, b) == are_coprime(b, a % b)
}

// A number of either sign shares the same factors with a modulus as its residue does.
proof fn residue_keeps_coprime(n: Int, modulus: Modulus) {
  claim are_coprime(n, modulus) == are_coprime(residue(n, modulus), modulus)
}

// This is Euclid's lemma, by way of his algorithm.
proof fn divides_cofactor(factor: Int, a: Int, b: Int, n: Int) {
  require factor > 0, 0 <= a <= max_modulus, 0 <= b <= max_modulus, n >= 0, are_coprime(a, b)
  require a * n % factor == 0, b * n % factor == 0
  decreases b
  claim n % factor == 0

  if b != 0 { divides_cofactor(factor, b, a % b, n) }
}

// A modulus that's coprime to each of some others is coprime to their product.
proof fn product_is_coprime(earlier: [Modulus], modulus: Modulus) {
  decreases earlier.size
  claim if every each in earlier { are_coprime(each, modulus) } {
    are_coprime(product_of(earlier) % modulus, modulus)
  }

  if earlier.size > 0 and (every each in earlier { are_coprime(each, modulus) }) {
    spec (rest, last) = (earlier[..earlier.size - 1], earlier[earlier.size - 1])
    product_is_coprime(rest, modulus)
    step_keeps_coprime(product_of(rest), modulus)
    prove every factor: Int {
      factor <= 1 or product_of(earlier) % factor != 0 or modulus % factor != 0
    } by {
      divides_cofactor(factor, last, modulus, product_of(rest))
    }
  }
}
