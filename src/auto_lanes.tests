import big
import random { Rng }
import server/scenarios { CommandResult, run_command }
import ./helpers { program_of, square, with_program }
import ./options { LaneCount }

// Runs the program on 20 lanes, and returns the fewest that will do.
fn fewest_lanes(source: Str) -> Size {
  ended = rerun(program_of(source), 20, History()) else panic("20 lanes are enough")
  narrowest(ended, History()).lane_count()
}

fn power_of_two(exponent: Size) -> big.Integer { big.Integer.from_int(1).shl(exponent) }

test "each lane adds nearly 31 bits" {
  expect fewest_lanes("") == 1
  for lanes in 1..20 {
    expect fewest_lanes("set r1, {power_of_two(31 * lanes - 2)}") == lanes
    expect fewest_lanes("set r1, -{power_of_two(31 * lanes - 1)}") == lanes + 1
  }
}

test "it's the bounds that have to fit, and only those of the instructions that run" {
  large = power_of_two(100)
  expect fewest_lanes("set r1, {large} / sub r1, r1, r1 / mul r1, r1, r1") == 7
  expect fewest_lanes("set r1, {large} / sub r1, r1, r1 / tighten r1 / mul r1, r1, r1") == 4
  expect fewest_lanes("halt / set r1, {large}") == 1
  expect fewest_lanes("set r1, {large} / div r2, r1, r0 / mul r1, r1, r1") == 4
}

// The quotient is 0. Its bound is 2^70, whose eighth power needs 19 lanes, unless the divisor is
// one of the moduli. Then the largest bound is 2^101, which needs 4.
test "a lane whose modulus is the divisor can save many more" {
  for lane, prime in primes.largest(20) {
    source = "set r1, {power_of_two(100)} / sub r1, r1, r1 / set r2, {prime} / exdiv r1, r1, r2"
    expect fewest_lanes(source + " / mul r1, r1, r1".repeat(3)) == (lane + 1).clamp(4, 19)
  }
}

const factorial_mod = """
  input r1
  input r5
  set r4, 1
  set r3, 1
  again: jeq r2, r1, done
  add r2, r2, r4
  mul r3, r3, r2
  jmp again
  done: mod r3, r3, r5
  print r3
  """

// Runs p with `--lanes auto`, which has to do just what the fewest lanes that are enough do.
fn run_auto(input: Str, fewest: LaneCount) -> CommandResult {
  ran = run_command("run p --lanes auto", input: input)
  expect ran == run_command("run p --lanes {fewest}", input: input)
  expect not ran.stderr.contains("might wrap around")
  expect fewest == 1
    or run_command("run p --lanes {fewest - 1}", input: input).stderr.contains("might wrap around")
  ran
}

test "auto chooses the fewest lanes" with scenarios {
  with_program(factorial_mod, () => {
    cases: List<(Str, LaneCount, u8, Str, Str)> = [
      ("12 1073741823\n", 1, 0, "479001600\n", "on 1 lane\n"),
      ("12 1073741824\n", 2, 0, "479001600\n", "on 2 lanes"),
      ("100 1000000007\n", 17, 0, "437918130\n", "(3 at 289 each)"),
      ("30 0\n", 4, 1, "", "on 4 lanes"),
    ]

    for (input, fewest, exit_code, stdout, message) in cases {
      ran = run_auto(input, fewest)
      expect ran.exit_code == exit_code and ran.stdout == stdout and ran.stderr.contains(message)
      expect run_command("run p -n auto", input: input) == ran
    }
  })
}

test "auto reads and prints each number once, however the input ends" with scenarios {
  with_program("set r2, 1\nagain: input r1\nmul r2, r2, r1\nprint r2\njmp again", () => {
    zeros = "0".repeat(100)
    input = "7\n1{zeros} -1{zeros}\n1{zeros}\n"
    stdout = "7\n7{zeros}\n-7{zeros.repeat(2)}\n-7{zeros.repeat(3)}\n"
    ended = run_auto(input, 33)
    expect ended.exit_code == 1 and ended.stdout == stdout
    expect ended.stderr.contains("the input has no more numbers")
    spoiled = run_auto("{input}x 1{zeros}", 33)
    expect spoiled.exit_code == 2 and spoiled.stdout == stdout
    expect spoiled.stderr.starts_with("rap: line 4 of the input")
  })
}

test "auto needs no lanes for input that isn't read" with scenarios {
  with_program(square, () => {
    expect run_auto("-7 1{"0".repeat(100)} unread", 1).stdout == "49\n49\n"
  })
}

// Favors the moduli, since `exdiv` treats a divisor differently once there's a lane for it.
fn draw_number(edit rng: Rng) -> big.Integer {
  match rng.below(4) {
    0 => big.Integer.from_int(rng.below(9) - 4)
    1 => big.Integer.from_int(1).shl(30 + 31 * rng.below(4)).sub_int(rng.below(3))
    else => big.Integer.from_int(primes.largest(24)[rng.below(24)])
  }
}

// It has no jump back, so it ends. Its loose bounds are what a shared factor can tighten.
fn draw_program(edit rng: Rng) -> Text {
  var source = "input r0\ninput r1\ninput r2\n"
  for _ in 0..rng.below(16) {
    (a, b, c) = ("r{rng.below(3)}", "r{rng.below(3)}", "r{rng.below(3)}")
    source.add(match rng.below(12) {
      0 => "input {a}\n"
      1 | 2 => "print {a}\n"
      3 => "{["div", "mod", "exdiv"][rng.below(3)]} {a}, {b}, {c}\n"
      4 => "store {b}, x0\nadd {a}, {b}, {c}\nload r3, x0\ncap r3, {b}\n"
      5 | 6 => "set r3, {big.Integer.from_int(1).shl(rng.below(300))}\nadd {a}, {a}, r3\nsub {a}, {a}, r3\n"
      7 | 8 => "set r3, {draw_number(edit rng)}\nmul {a}, {b}, r3\nexdiv {a}, {a}, r3\n"
      else => "mul {a}, {b}, {c}\n"
    })
  }

  source
}

test "auto agrees with trying each number of lanes in turn" (seed: u64) with scenarios {
  set_time_limit(120s)
  var rng = random.new(seed)
  source = draw_program(edit rng)
  numbers = List.filled_by(3 + rng.below(3), _ => "{draw_number(edit rng)}")
  input = numbers.join(" ") + ["", " x"][rng.below(2)]
  with_program(source, () => {
    var lanes = 1
    while run_command("run p -n {lanes}", input: input).stderr.contains("might wrap around") {
      lanes += 1
    }

    _ = run_auto(input, lanes)
  })
}
