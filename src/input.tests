import server/scenarios { CommandResult, run_command }
import ./helpers { square, with_program }

test "input that isn't an integer stops the run" with scenarios {
  with_program("again: input r0\nprint r0\njmp again", () => {
    ran = run_command("run p -m 101", input: "1 +2\r\n3.5")
    expect ran.exit_code == 2 and ran.stdout == "1\n2\n"
    expect ran.stderr.starts_with("rap: line 2 of the input has something that isn't an integer\n")
  })
}

test "a lone CR doesn't end a line of input" with scenarios {
  with_program(square, () => {
    expect run_command("run p", input: "\r\rx").stderr.starts_with("rap: line 1 of the input")
  })
}

const unread_warning = "rap: warning: the program halted and left unread input\n"

test "a halt that leaves input says so, just before the summary" with scenarios {
  with_program("input r1\nmul r1, r1, r1\nprint r1", () => {
    clean = run_command("run p --moduli 7,11,13", input: "12 \t\n")
    expect clean.exit_code == 0 and clean.stdout == "144\n"
    expect clean.stderr.starts_with("lane work") and clean.stderr.contains("(1 at 9 each)")

    large = "1{"0".repeat(50)}"
    cases: List<(Str, Str, Str, Str)> = [
      ("run p --moduli 3,5,7", "\n  -7", " unread", "49\n"),
      ("run p", "\n-12", " 5\n", "144\n"),
      ("run p --lanes auto", large, " x", "1{"0".repeat(100)}\n"),
    ]

    for (command, number, rest, stdout) in cases {
      summary = run_command(command, input: number).stderr
      expect run_command(command, input: number + rest)
        == CommandResult { stdout, stderr: unread_warning + summary }
    }
  })
}
