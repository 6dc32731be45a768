import server/scenarios { CommandResult, read_file, run_command, write_file }
import ./helpers { refusal, with_program }

test "a bad file is refused" with scenarios {
  with_program("print r0", () => {
    expect run_command("run gone -m 7") == refusal("\"gone\": no such file or folder")
    expect run_command("run source -m 7")
      == refusal("byte 0: it doesn't begin with RAP1, so it may need to be assembled")
    expect run_command("asm source -o source") == refusal("the program would overwrite its source")
    write_file("source", "\nprint")
    expect run_command("asm source -o q") == refusal("line 2: print takes 1 operand")
    expect read_file("q") is none
  })
}

test "a lone CR ends a line of assembly" with scenarios {
  with_program("; c\rset r0, 3\rprint r0\r", () => {
    expect run_command("run p").stdout == "3\n"

    write_file(
      "source",
      "; Squares a number.\rinput r1 ; the number\rmul r1, r1, r1\r\n; Shows it.\nprint r1\r",
    )
    expect run_command("asm source -o p") == CommandResult {}
    expect run_command("run p --moduli 7,11,13", input: "12 \t\n").stdout == "144\n"

    write_file("source", "; c\rset r0, 3\r\n\rprnt r0\n")
    expect run_command("asm source -o q") == refusal("line 4: 'prnt' isn't an instruction")
  })
}
