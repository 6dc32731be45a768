import server/scenarios { CommandResult, run_command }
import ./helpers { square, with_program }

const divide_and_store = """
  ; Prints a / b and its remainder, then passes a through the cell at |a / b|.
  a = r1
  b = r2
  input a
  input b
  div r3, a, b
  mod r4, a, b
  print r3
  print r4
  jle r0, r3, 8
  neg r3, r3
  xget x1, r3
  store a, x1
  load r5, x1
  print r5
  """

test "each way that a run can end has its exit code, and keeps what was printed" with scenarios {
  with_program(divide_and_store, () => {
    cases: List<(Str, Str, u8, Str, Str)> = [
      ("p --moduli 7,8,9 --trace", "-7 2\n", 0, "-4\n1\n-7\n", "r3 = [3, 4, 5] within 4"),
      ("p", "2097151 -2\n", 1, "-1048576\n-1\n", "the address 1048576"),
      ("p", "-2147483648 -1\n", 1, "2147483648\n0\n", "index register"),
      ("p", "7\n", 1, "", "no more numbers"),
      ("p", "7\n2.5\n", 2, "", "line 2"),
      ("p --moduli 4,9,10", "7 2\n", 2, "", "share the factor 2"),
      ("source", "7 2\n", 2, "", "RAP1"),
    ]

    for (arguments, input, exit_code, stdout, message) in cases {
      ran = run_command("run {arguments}", input: input)
      expect ran.exit_code == exit_code and ran.stdout == stdout and ran.stderr.contains(message)
    }
  })
}

test "a trap prints no wrapped number, and exits with 1" with scenarios {
  with_program(square, () => {
    stderr = """
      rap: trap at instruction 1 (mul r2, r1, r1): the result might wrap around: its bound is 64, and the range ends at 52
      lane work       3 cycles 100.0%
      reconstruction  0 cycles   0.0%  (0 at 9 each)
      largest bound   8, of 52 on 3 lanes

      """
    expect run_command("run p -m 3,5,7", input: "8") == CommandResult { exit_code: 1, stderr }
  })
}
