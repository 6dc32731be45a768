// These tests run the real main on a simulated machine.
import big
import random { Rng }
import server/scenarios { CommandResult, run_command, write_file }
import ./helpers { refusal, with_program }
import ./options { LaneCount }
import ./primes

const square = "input r1\nmul r2, r1, r1\nprint r2\nprint r2\n"
const unread_warning = "rap: warning: the program halted and left unread input\n"

test "it prints exact integers, and divides the cycles" with scenarios {
  with_program(square, () => {
    summary = """
      lane work        6 cycles  40.0%
      reconstruction   9 cycles  60.0%  (1 at 9 each)
      largest bound   49, of 52 on 3 lanes

      """
    expect run_command("run p --moduli 3,5,7", input: "\n  -7 unread")
      == CommandResult { stdout: "49\n49\n", stderr: unread_warning + summary }
  })
}

test "a halt that leaves input says so, just before the summary" with scenarios {
  with_program("input r1\nmul r1, r1, r1\nprint r1", () => {
    clean = run_command("run p --moduli 7,11,13", input: "12 \t\n")
    expect clean.exit_code == 0 and clean.stdout == "144\n"
    expect clean.stderr.starts_with("lane work") and clean.stderr.contains("(1 at 9 each)")

    large = "1{"0".repeat(50)}"
    cases: List<(Str, Str, Str, Str)> = [
      ("run p", "\n-12", " 5\n", "144\n"),
      ("run p --lanes auto", large, " x", "1{"0".repeat(100)}\n"),
    ]

    for (command, number, rest, stdout) in cases {
      summary = run_command(command, input: number).stderr
      expect run_command(command, input: number + rest)
        == CommandResult { stdout, stderr: unread_warning + summary }
    }
  })
}

const divide_and_store = """
  ; Prints a / b and its remainder, then passes a through the cell at |a / b|.
  a = r1
  b = r2
  input a
  input b
  div r3, a, b
  mod r4, a, b
  print r3
  print r4
  jle r0, r3, 8
  neg r3, r3
  xget x1, r3
  store a, x1
  load r5, x1
  print r5
  """

test "each way that a run can end has its exit code, and keeps what was printed" with scenarios {
  with_program(divide_and_store, () => {
    cases: List<(Str, Str, u8, Str, Str)> = [
      ("p --moduli 7,8,9 --trace", "-7 2\n", 0, "-4\n1\n-7\n", "r3 = [3, 4, 5] within 4"),
      ("p", "2097151 -2\n", 1, "-1048576\n-1\n", "the address 1048576"),
      ("p", "-2147483648 -1\n", 1, "2147483648\n0\n", "index register"),
      ("p", "7\n", 1, "", "no more numbers"),
      ("p", "7\n2.5\n", 2, "", "line 2"),
      ("p --moduli 4,9,10", "7 2\n", 2, "", "share the factor 2"),
      ("source", "7 2\n", 2, "", "RAP1"),
    ]

    for (arguments, input, exit_code, stdout, message) in cases {
      ran = run_command("run {arguments}", input: input)
      expect ran.exit_code == exit_code and ran.stdout == stdout and ran.stderr.contains(message)
    }
  })
}

test "a trap prints no wrapped number, and exits with 1" with scenarios {
  with_program(square, () => {
    stderr = """
      rap: trap at instruction 1 (mul r2, r1, r1): the result might wrap around: its bound is 64, and the range ends at 52
      lane work       3 cycles 100.0%
      reconstruction  0 cycles   0.0%  (0 at 9 each)
      largest bound   8, of 52 on 3 lanes

      """
    expect run_command("run p -m 3,5,7", input: "8") == CommandResult { exit_code: 1, stderr }
  })
}

test "a lone CR ends a line of assembly, but not a line of input" with scenarios {
  with_program("; c\rset r0, 3\rprint r0\r", () => {
    expect run_command("run p").stdout == "3\n"

    write_file(
      "source",
      "; Squares a number.\rinput r1 ; the number\rmul r1, r1, r1\r\n; Shows it.\nprint r1\r",
    )
    expect run_command("asm source -o p") == CommandResult {}
    expect run_command("run p --moduli 7,11,13", input: "12 \t\n").stdout == "144\n"
    expect run_command("run p", input: "\r\rx").stderr.starts_with("rap: line 1 of the input")

    write_file("source", "; c\rset r0, 3\r\n\rprnt r0\n")
    expect run_command("asm source -o q") == refusal("line 4: 'prnt' isn't an instruction")
  })
}

test "input that isn't an integer stops the run" with scenarios {
  with_program("again: input r0\nprint r0\njmp again", () => {
    ran = run_command("run p -m 101", input: "1 +2\r\n3.5")
    expect ran.exit_code == 2 and ran.stdout == "1\n2\n"
    expect ran.stderr.starts_with("rap: line 2 of the input has something that isn't an integer\n")
  })
}

test "more lanes hold larger numbers, and there are eight by default" with scenarios {
  with_program(square, () => {
    input = "-1{"0".repeat(40)}"
    expect run_command("run p", input: input).stderr
      .contains("is 2^265.75, and the range ends at 2^247.00")
    expect run_command("run p --lanes 9", input: input).stdout == "1{"0".repeat(80)}\n".repeat(2)
  })
}

test "a trace shows each instruction's remainders, bound and charge" with scenarios {
  with_program("{square}xget x1, r1\nhalt", () => {
    trace = [
      "   0  input r1            r1 = [2, 3, 0] within 7",
      "   1  mul r2, r1, r1      r2 = [1, 4, 0] within 49",
      "   2  print r2            r2 = [1, 4, 0] within 49  +9 to reconstruct",
      "   3  print r2            r2 = [1, 4, 0] within 49",
      "   4  xget x1, r1         x1 = -7  +9 to reconstruct",
      "   5  halt",
    ]

    untraced = run_command("run p -m 3,5,7", input: "-7")
    expect run_command("run p -m 3,5,7 --trace", input: "-7")
      == CommandResult { stdout: "49\n49\n", stderr: "{trace.join("\n")}\n{untraced.stderr}" }
  })
}

const promises = """
  input r1
  input r2
  input r3
  input r4
  sub r5, r1, r2
  exdiv r6, r5, r3
  exdiv r7, r5, r3
  print r7
  cap r6, r4
  mul r6, r6, r6
  print r6
  """

test "a promise that's kept saves cycles, and one that's broken traps" with scenarios {
  with_program(promises, () => {
    cases: List<(Str, u8, Str, Str)> = [
      ("250 220 -5 22", 0, "-6\n36\n", "51 cycles"),
      ("251 221 -5 400", 1, "-6\n", "8836"),
      ("250 222 14 400", 0, "2\n4\n", "(4 at 9 each)"),
      ("251 220 5 22", 1, "", "instruction 5 (exdiv r6, r5, r3): the division isn't exact"),
      ("250 220 -5 5", 1, "-6\n", "instruction 8 (cap r6, r4): the number exceeds its cap"),
      ("250 220 0 22", 1, "", "(1 at 9 each)"),
    ]

    for (input, exit_code, stdout, message) in cases {
      ran = run_command("run p --moduli 7,11,13", input: input)
      expect ran.exit_code == exit_code and ran.stdout == stdout and ran.stderr.contains(message)
    }
  })
}

test "promises can be about large numbers" with scenarios {
  with_program(promises, () => {
    quotient = "1000000000000000000000000000007"
    dividend = "-100000000000000000039000000000700000000000000000268"
    ran = run_command("run p", input: "{dividend} 5 -100000000000000000039 -{quotient}")
    expect ran.stdout
      == "{quotient}\n1000000000000000000000000000014000000000000000000000000000049\n"
    expect ran.exit_code == 0 and ran.stderr.contains("(3 at 64 each)")
  })
}

test "a trace shows the bounds that promises give" with scenarios {
  with_program(promises, () => {
    trace = [
      "   5  exdiv r6, r5, r3    r6 = [1, 5, 7] within 94  +9 to reconstruct",
      "   6  exdiv r7, r5, r3    r7 = [1, 5, 7] within 94",
      "   7  print r7            r7 = [1, 5, 7] within 6  +9 to reconstruct",
      "   8  cap r6, r4          r6 = [1, 5, 7] within 22",
    ]

    ran = run_command("run p -m 7,11,13 --trace", input: "250 220 -5 22")
    expect ran.stderr.contains(trace.join("\n"))
  })
}

const factorial_mod = """
  input r1
  input r5
  set r4, 1
  set r3, 1
  again: jeq r2, r1, done
  add r2, r2, r4
  mul r3, r3, r2
  jmp again
  done: mod r3, r3, r5
  print r3
  """

// Runs p with `--lanes auto`, which has to do just what the fewest lanes that are enough do.
fn run_auto(input: Str, fewest: LaneCount) -> CommandResult {
  ran = run_command("run p --lanes auto", input: input)
  expect ran == run_command("run p --lanes {fewest}", input: input)
  expect not ran.stderr.contains("might wrap around")
  expect fewest == 1
    or run_command("run p --lanes {fewest - 1}", input: input).stderr.contains("might wrap around")
  ran
}

test "auto chooses the fewest lanes" with scenarios {
  with_program(factorial_mod, () => {
    cases: List<(Str, LaneCount, u8, Str, Str)> = [
      ("12 1073741823\n", 1, 0, "479001600\n", "on 1 lane\n"),
      ("12 1073741824\n", 2, 0, "479001600\n", "on 2 lanes"),
      ("100 1000000007\n", 17, 0, "437918130\n", "(3 at 289 each)"),
      ("30 0\n", 4, 1, "", "on 4 lanes"),
    ]

    for (input, fewest, exit_code, stdout, message) in cases {
      ran = run_auto(input, fewest)
      expect ran.exit_code == exit_code and ran.stdout == stdout and ran.stderr.contains(message)
      expect run_command("run p -n auto", input: input) == ran
    }
  })
}

test "auto reads and prints each number once, however the input ends" with scenarios {
  with_program("set r2, 1\nagain: input r1\nmul r2, r2, r1\nprint r2\njmp again", () => {
    zeros = "0".repeat(100)
    input = "7\n1{zeros} -1{zeros}\n1{zeros}\n"
    stdout = "7\n7{zeros}\n-7{zeros.repeat(2)}\n-7{zeros.repeat(3)}\n"
    ended = run_auto(input, 33)
    expect ended.exit_code == 1 and ended.stdout == stdout
    expect ended.stderr.contains("the input has no more numbers")
    spoiled = run_auto("{input}x 1{zeros}", 33)
    expect spoiled.exit_code == 2 and spoiled.stdout == stdout
    expect spoiled.stderr.starts_with("rap: line 4 of the input")
  })
}

test "auto needs no lanes for input that isn't read" with scenarios {
  with_program(square, () => {
    expect run_auto("-7 1{"0".repeat(100)} unread", 1).stdout == "49\n49\n"
  })
}

// Favors the moduli, since `exdiv` treats a divisor differently once there's a lane for it.
fn draw_number(edit rng: Rng) -> big.Integer {
  match rng.below(4) {
    0 => big.Integer.from_int(rng.below(9) - 4)
    1 => big.Integer.from_int(1).shl(30 + 31 * rng.below(4)).sub_int(rng.below(3))
    else => big.Integer.from_int(primes.largest(24)[rng.below(24)])
  }
}

// It has no jump back, so it ends. Its loose bounds are what a shared factor can tighten.
fn draw_program(edit rng: Rng) -> Text {
  var source = "input r0\ninput r1\ninput r2\n"
  for _ in 0..rng.below(16) {
    (a, b, c) = ("r{rng.below(3)}", "r{rng.below(3)}", "r{rng.below(3)}")
    source.add(match rng.below(12) {
      0 => "input {a}\n"
      1 | 2 => "print {a}\n"
      3 => "{["div", "mod", "exdiv"][rng.below(3)]} {a}, {b}, {c}\n"
      4 => "store {b}, x0\nadd {a}, {b}, {c}\nload r3, x0\ncap r3, {b}\n"
      5 | 6 => "set r3, {big.Integer.from_int(1).shl(rng.below(300))}\nadd {a}, {a}, r3\nsub {a}, {a}, r3\n"
      7 | 8 => "set r3, {draw_number(edit rng)}\nmul {a}, {b}, r3\nexdiv {a}, {a}, r3\n"
      else => "mul {a}, {b}, {c}\n"
    })
  }

  source
}

test "auto agrees with trying each number of lanes in turn" (seed: u64) with scenarios {
  set_time_limit(120s)
  var rng = random.new(seed)
  source = draw_program(edit rng)
  numbers = List.filled_by(3 + rng.below(3), _ => "{draw_number(edit rng)}")
  input = numbers.join(" ") + ["", " x"][rng.below(2)]
  with_program(source, () => {
    var lanes = 1
    while run_command("run p -n {lanes}", input: input).stderr.contains("might wrap around") {
      lanes += 1
    }

    _ = run_auto(input, lanes)
  })
}
