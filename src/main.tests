// These tests run the real main on a simulated machine.
import server/scenarios { CommandResult, run_command }
import ./helpers { square, with_program }

test "it prints exact integers, and divides the cycles" with scenarios {
  with_program(square, () => {
    summary = """
      lane work        6 cycles  40.0%
      reconstruction   9 cycles  60.0%  (1 at 9 each)
      largest bound   49, of 52 on 3 lanes

      """
    expect run_command("run p --moduli 3,5,7", input: "\n  -7")
      == CommandResult { stdout: "49\n49\n", stderr: summary }
  })
}

test "more lanes hold larger numbers, and there are eight by default" with scenarios {
  with_program(square, () => {
    input = "-1{"0".repeat(40)}"
    expect run_command("run p", input: input).stderr
      .contains("is 2^265.75, and the range ends at 2^247.00")
    expect run_command("run p --lanes 9", input: input).stdout == "1{"0".repeat(80)}\n".repeat(2)
  })
}

test "a trace shows each instruction's remainders, bound and charge" with scenarios {
  with_program("{square}xget x1, r1\nhalt", () => {
    trace = [
      "   0  input r1            r1 = [2, 3, 0] within 7",
      "   1  mul r2, r1, r1      r2 = [1, 4, 0] within 49",
      "   2  print r2            r2 = [1, 4, 0] within 49  +9 to reconstruct",
      "   3  print r2            r2 = [1, 4, 0] within 49",
      "   4  xget x1, r1         x1 = -7  +9 to reconstruct",
      "   5  halt",
    ]

    untraced = run_command("run p -m 3,5,7", input: "-7")
    expect run_command("run p -m 3,5,7 --trace", input: "-7")
      == CommandResult { stdout: "49\n49\n", stderr: "{trace.join("\n")}\n{untraced.stderr}" }
  })
}

const promises = """
  input r1
  input r2
  input r3
  input r4
  sub r5, r1, r2
  exdiv r6, r5, r3
  exdiv r7, r5, r3
  print r7
  cap r6, r4
  mul r6, r6, r6
  print r6
  """

test "a promise that's kept saves cycles, and one that's broken traps" with scenarios {
  with_program(promises, () => {
    cases: List<(Str, u8, Str, Str)> = [
      ("250 220 -5 22", 0, "-6\n36\n", "51 cycles"),
      ("251 221 -5 400", 1, "-6\n", "8836"),
      ("250 222 14 400", 0, "2\n4\n", "(4 at 9 each)"),
      ("251 220 5 22", 1, "", "instruction 5 (exdiv r6, r5, r3): the division isn't exact"),
      ("250 220 -5 5", 1, "-6\n", "instruction 8 (cap r6, r4): the number exceeds its cap"),
      ("250 220 0 22", 1, "", "(1 at 9 each)"),
    ]

    for (input, exit_code, stdout, message) in cases {
      ran = run_command("run p --moduli 7,11,13", input: input)
      expect ran.exit_code == exit_code and ran.stdout == stdout and ran.stderr.contains(message)
    }
  })
}

test "promises can be about large numbers" with scenarios {
  with_program(promises, () => {
    quotient = "1000000000000000000000000000007"
    dividend = "-100000000000000000039000000000700000000000000000268"
    ran = run_command("run p", input: "{dividend} 5 -100000000000000000039 -{quotient}")
    expect ran.stdout
      == "{quotient}\n1000000000000000000000000000014000000000000000000000000000049\n"
    expect ran.exit_code == 0 and ran.stderr.contains("(3 at 64 each)")
  })
}

test "a trace shows the bounds that promises give" with scenarios {
  with_program(promises, () => {
    trace = [
      "   5  exdiv r6, r5, r3    r6 = [1, 5, 7] within 94  +9 to reconstruct",
      "   6  exdiv r7, r5, r3    r7 = [1, 5, 7] within 94",
      "   7  print r7            r7 = [1, 5, 7] within 6  +9 to reconstruct",
      "   8  cap r6, r4          r6 = [1, 5, 7] within 22",
    ]

    ran = run_command("run p -m 7,11,13 --trace", input: "250 220 -5 22")
    expect ran.stderr.contains(trace.join("\n"))
  })
}
