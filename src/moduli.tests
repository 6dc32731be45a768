import big

type Small = Int where 2 <= it <= 40

fn share_a_factor(a: Int, b: Int) -> Bool {
  (min(a, b) + 1).any_below(d => d > 1 and a % d == 0 and b % d == 0)
}

test "a refusal names the two moduli and their factor" {
  expect Moduli([6, 35, 11, 21]) fails SharedFactor { first: 6, second: 21, factor: 3 }
  expect Moduli([7, 7]) fails SharedFactor { first: 7, second: 7, factor: 7 }
  expect Moduli([65_537, 2, 4_294_967_295]) fails SharedFactor { factor: 65_537, .. }
}

test "moduli are refused exactly when two share a factor" (first: Small, rest: List<Small>) {
  var values: List<Modulus> = [first]
  for value in rest {
    clashes = values.any(earlier => share_a_factor(earlier, value))
    if clashes {
      expect Moduli(values + [value]) fails SharedFactor { .. }
    } else {
      values.push(value)
      expect Moduli(values).values == values
    }
  }
}

test "the range is the same on both sides of zero" {
  expect "{Moduli([3, 5, 7]).limit()}" == "52"
  expect "{Moduli([7, 8, 9]).limit()}" == "251"
  expect "{Moduli([2]).limit()}" == "0"
}

test "an inverse undoes a multiplication" (word: u32, modulus: Modulus) {
  n = Int(word) % modulus
  match inverse_of(n, modulus) {
    some(inverse) => expect i128(n) * inverse % modulus == 1
    none => expect n.gcd(modulus) > 1
  }
}
