// What several files of tests share.
import server/scenarios { CommandResult, run_command }
import ./assembler
import ./machine { Machine }
import ./main
import ./moduli { Moduli }
import ./program { Program }

// Reads a number, and prints its square twice.
pub const square = "input r1\nmul r2, r1, r1\nprint r2\nprint r2\n"

// Assembles instructions that are separated by slashes or newlines.
pub fn program_of(source: Str) -> Program {
  Program.decode(assembler.assemble(source.replace("/", "\n")))
}

// It has three lanes, whose range is -494 to 494.
pub fn small_machine(source: Str) -> Machine { Machine(program_of(source), Moduli([9, 10, 11])) }

// Decodes a program, and returns the text of each instruction.
pub fn listing(bytes: [u8]) -> List<Text> {
  decoded = Program.decode(bytes)
  List.filled_by(decoded.instructions.size, at => decoded.describe(at))
}

// Assembles the source into the file p, on a simulated machine that has the real main, and then
// runs the scene.
pub fn with_program(source: Str, scene: fn()) {
  scenarios.run(main.main, autostart: false, files: [("source", source)], () => {
    expect run_command("asm source -o p") == CommandResult {}
    scene()
  })
}

pub fn refusal(message: Str) -> CommandResult {
  CommandResult { exit_code: 2, stderr: "rap: {message}\n" }
}
