import big

type Small = Int where 2 <= it <= 40

fn share_a_factor(a: Int, b: Int) -> Bool {
  (min(a, b) + 1).any_below(d => d > 1 and a % d == 0 and b % d == 0)
}

test "a refusal names the two moduli and their factor" {
  expect Moduli([6, 35, 11, 21]) fails SharedFactor { first: 6, second: 21, factor: 3 }
  expect Moduli([7, 7]) fails SharedFactor { first: 7, second: 7, factor: 7 }
  expect Moduli([65_537, 2, 65_537 * 32_767]) fails SharedFactor { factor: 65_537, .. }
}

test "moduli are refused exactly when two share a factor" (first: Small, rest: List<Small>) {
  var values: List<Modulus> = [first]
  for value in rest {
    clashes = values.any(earlier => share_a_factor(earlier, value))
    if clashes {
      expect Moduli(values + [value]) fails SharedFactor { .. }
    } else {
      values.push(value)
      expect Moduli(values).values == values
    }
  }
}

test "the range is the same on both sides of zero" {
  expect "{Moduli([3, 5, 7]).limit()}" == "52"
  expect "{Moduli([7, 8, 9]).limit()}" == "251"
  expect "{Moduli([2]).limit()}" == "0"
}

test "an inverse undoes a multiplication" (word: u32, modulus: Modulus) {
  n = Int(word) % modulus
  match inverse_of(n, modulus) {
    some(inverse) => expect i128(n) * inverse % modulus == 1
    none => expect n.gcd(modulus) > 1
  }
}

// Splits the number, checks each remainder by long division, and reconstructs it.
fn check_round_trip(moduli: Moduli, number: big.Integer) {
  var blocks = List.filled(moduli.groups.size, [u32(9); group_size])
  moduli.split(number, edit blocks)
  for lane, modulus in moduli.values {
    expected = number.div_rem_floor(big.Integer.from_int(modulus))?.remainder
    expect expected == big.Integer.from_int(blocks[lane / group_size][lane % group_size])
  }

  // A tight bound uses as few lanes as it can, and the limit uses all of them.
  expect moduli.reconstruct(blocks, Bound.at_least(number.magnitude)) == number
  expect moduli.reconstruct(blocks, moduli.limit()) == number
}

test "every number in a small range comes back" {
  sets: List<List<Modulus>> = [[2], [3], [2, 3], [3, 2], [3, 5, 7], [7, 8, 9], [5, 9, 7, 2]]
  for values in sets {
    var product = 1
    for value in values { product *= value }
    moduli = Moduli(values)
    for n in -((product - 1) / 2)..=(product - 1) / 2 {
      check_round_trip(moduli, big.Integer.from_int(n))
    }
  }
}

test "numbers of every size come back, under any moduli" (candidates: [u32; 20], seed: Int) {
  set_time_limit(120s)
  var values: List<Modulus> = [max_modulus]
  for candidate in candidates {
    // Small candidates are the likeliest, so every other one counts down from the top.
    modulus =
      Modulus.of(if values.size % 2 == 0 { ~candidate >> 1 } else { candidate >> 1 }) else continue
    if values.all(earlier => earlier.gcd(modulus) == 1) { values.push(modulus) }
  }

  moduli = Moduli(values)
  var number = big.Integer.from_int(seed % 1000)
  for _ in 0..12 {
    if Bound.at_least(number.magnitude).exceeds(moduli.limit()) { break }
    check_round_trip(moduli, number)
    number = number.mul_int(seed).sub_int(1)
  }
}

test "powers of two and their neighbors come back, across three groups of lanes" {
  moduli = Moduli([64, 81, 25, 49, 11, 13, 17, 19, 23, 29, 31, 37, 41, 43, 47, 53, 59, 61, 67])
  for power in 0..=92 {
    for offset in -1..=1 {
      number = big.Integer.from_int(1).shl(power).add_int(offset)
      check_round_trip(moduli, number)
      check_round_trip(moduli, number.neg())
    }
  }
}
