import server/scenarios { read_file, run_command, write_file }
import ./helpers { refusal, with_program }

test "a bad file is refused" with scenarios {
  with_program("print r0", () => {
    expect run_command("run gone -m 7") == refusal("\"gone\": no such file or folder")
    expect run_command("run source -m 7")
      == refusal("byte 0: it doesn't begin with RAP1, so it may need to be assembled")
    expect run_command("asm source -o source") == refusal("the program would overwrite its source")
    write_file("source", "\nprint")
    expect run_command("asm source -o q") == refusal("line 2: print takes 1 operand")
    expect read_file("q") is none
  })
}
