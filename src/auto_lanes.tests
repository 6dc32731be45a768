import big
import ./helpers { program_of }

// Runs the program on 20 lanes, and returns the fewest that will do.
fn fewest_lanes(source: Str) -> Size {
  ended = rerun(program_of(source), 20, History()) else panic("20 lanes are enough")
  narrowest(ended, History()).lane_count()
}

fn power_of_two(exponent: Size) -> big.Integer { big.Integer.from_int(1).shl(exponent) }

test "each lane adds nearly 31 bits" {
  expect fewest_lanes("") == 1
  for lanes in 1..20 {
    expect fewest_lanes("set r1, {power_of_two(31 * lanes - 2)}") == lanes
    expect fewest_lanes("set r1, -{power_of_two(31 * lanes - 1)}") == lanes + 1
  }
}

test "it's the bounds that have to fit, and only those of the instructions that run" {
  large = power_of_two(100)
  expect fewest_lanes("set r1, {large} / sub r1, r1, r1 / mul r1, r1, r1") == 7
  expect fewest_lanes("set r1, {large} / sub r1, r1, r1 / tighten r1 / mul r1, r1, r1") == 4
  expect fewest_lanes("halt / set r1, {large}") == 1
  expect fewest_lanes("set r1, {large} / div r2, r1, r0 / mul r1, r1, r1") == 4
}

// The quotient is 0. Its bound is 2^70, whose eighth power needs 19 lanes, unless the divisor is
// one of the moduli. Then the largest bound is 2^101, which needs 4.
test "a lane whose modulus is the divisor can save many more" {
  for lane, prime in primes.largest(20) {
    source = "set r1, {power_of_two(100)} / sub r1, r1, r1 / set r2, {prime} / exdiv r1, r1, r2"
    expect fewest_lanes(source + " / mul r1, r1, r1".repeat(3)) == (lane + 1).clamp(4, 19)
  }
}
