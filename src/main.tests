// These tests run the real main on a simulated machine.
import server/scenarios { CommandResult, read_file, run_command, write_file }

const square = "input r1\nmul r2, r1, r1\nprint r2\nprint r2\n"

// Assembles the source into the file p, and then runs the scene.
fn with_program(source: Str, scene: fn()) {
  scenarios.run(main, autostart: false, files: [("source", source)], () => {
    expect run_command("asm source -o p") == CommandResult {}
    scene()
  })
}

fn refusal(message: Str) -> CommandResult {
  CommandResult { exit_code: 2, stderr: "rap: {message}\n" }
}

test "it prints exact integers, and divides the cycles" with scenarios {
  with_program(square, () => {
    summary = """
      lane work        6 cycles  40.0%
      reconstruction   9 cycles  60.0%  (1 at 9 each)
      largest bound   49, of 52 on 3 lanes

      """
    expect run_command("run p --moduli 3,5,7", input: "\n  -7 unread")
      == CommandResult { stdout: "49\n49\n", stderr: summary }
  })
}

test "a trap prints no wrapped number, and exits with 1" with scenarios {
  with_program(square, () => {
    stderr = """
      rap: trap at instruction 1 (mul r2, r1, r1): the result might wrap around: its bound is 64, and the range ends at 52
      lane work       3 cycles 100.0%
      reconstruction  0 cycles   0.0%  (0 at 9 each)
      largest bound   8, of 52 on 3 lanes

      """
    expect run_command("run p -m 3,5,7", input: "8") == CommandResult { exit_code: 1, stderr }
  })
}

test "bad moduli are refused before the run" with scenarios {
  with_program("print r0", () => {
    expect run_command("run p -m 4,9,10") == refusal("the moduli 4 and 10 share the factor 2")
    for word in ["1", "0", "-3", "2147483648", "five", ""] {
      expect run_command("run p -m 7,{word}")
        == refusal("a modulus is an integer from 2 to 2147483647, and '{word}' isn't")
    }
  })
}

test "a bad file is refused" with scenarios {
  with_program("print r0", () => {
    expect run_command("run gone -m 7") == refusal("\"gone\": no such file or folder")
    expect run_command("run source -m 7")
      == refusal("byte 0: it doesn't begin with RAP1, so it may need to be assembled")
    expect run_command("asm source -o source") == refusal("the program would overwrite its source")
    write_file("source", "\nprint")
    expect run_command("asm source -o q") == refusal("line 2: print takes 1 operand")
    expect read_file("q") is none
  })
}

test "input that isn't an integer stops the run" with scenarios {
  with_program("again: input r0\nprint r0\njmp again", () => {
    ran = run_command("run p -m 101", input: "1 +2\r\n3.5")
    expect ran.exit_code == 2 and ran.stdout == "1\n2\n"
    expect ran.stderr.starts_with("rap: line 2 of the input has something that isn't an integer\n")
  })
}

test "more lanes hold larger numbers, and there are eight by default" with scenarios {
  with_program(square, () => {
    input = "-1{"0".repeat(40)}"
    expect run_command("run p", input: input).stderr
      .contains("is 2^265.75, and the range ends at 2^247.00")
    expect run_command("run p --lanes 9", input: input).stdout == "1{"0".repeat(80)}\n".repeat(2)
    expect run_command("run p --lanes 0").exit_code == 2
    expect run_command("run p --lanes 2 --moduli 3,5").stderr.contains("not both")
  })
}

test "a trace shows each instruction's remainders, bound and charge" with scenarios {
  with_program("{square}xget x1, r1\nhalt", () => {
    trace = [
      "   0  input r1            r1 = [2, 3, 0] within 7",
      "   1  mul r2, r1, r1      r2 = [1, 4, 0] within 49",
      "   2  print r2            r2 = [1, 4, 0] within 49  +9 to reconstruct",
      "   3  print r2            r2 = [1, 4, 0] within 49",
      "   4  xget x1, r1         x1 = -7  +9 to reconstruct",
      "   5  halt",
    ]

    plain = run_command("run p -m 3,5,7", input: "-7")
    expect run_command("run p -m 3,5,7 --trace", input: "-7")
      == CommandResult { stdout: "49\n49\n", stderr: "{trace.join("\n")}\n{plain.stderr}" }
  })
}
