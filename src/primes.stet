// Chooses moduli for a user who only says how many lanes there are.
import ./lanes { max_modulus }
import ./moduli { Modulus }

// Returns the largest primes that fit in a lane, the largest first.
pub fn largest(count: Size) -> List<Modulus> {
  var primes = List<Modulus>(), candidate: u32 = max_modulus
  while primes.size < count {
    if is_prime(candidate) { primes.push(candidate) }
    candidate -= 2
  }

  primes
}

// This is the Miller-Rabin test. No composite below 4,759,123,141 passes it for all three bases.
fn is_prime(n: u64) -> Bool {
  require 61 < n <= u32.max_value(), n % 2 == 1

  passes(n, 2) and passes(n, 7) and passes(n, 61)
}

fn passes(n: u64, base: u64) -> Bool {
  twos = (n - 1).trailing_zeros()
  var power = power_mod(base, (n - 1) >> twos, n)
  if power == 1 { return true }
  for _ in 0..twos {
    if power == n - 1 { return true }
    power = power * power % n
  }

  false
}

fn power_mod(base: u64, exponent: u64, n: u64) -> u64 {
  var power: u64 = 1
  for bit in reverse 0..exponent.bit_width() {
    power = power * power % n
    if (exponent >> bit) & 1 == 1 { power = power * base % n }
  }

  power
}

expect largest(4) == [(1 << 31) - 1, (1 << 31) - 19, (1 << 31) - 61, (1 << 31) - 69]

// This is 151 * 751 * 28351, which passes for the bases 2 and 7.
expect not is_prime(3_215_031_751)

test "it agrees with trial division" {
  for n in 63..3000 by 2 {
    expect is_prime(u64(n)) == not 60.any_below(d => d > 1 and n % d == 0)
  }
}
