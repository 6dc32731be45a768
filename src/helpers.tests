// What several files of tests share.
import ./assembler
import ./machine { Machine }
import ./moduli { Moduli }
import ./program { Program }

// Assembles instructions that are separated by slashes or newlines.
pub fn program_of(source: Str) -> Program {
  Program.decode(assembler.assemble(source.replace("/", "\n")))
}

// It has three lanes, whose range is -494 to 494.
pub fn small_machine(source: Str) -> Machine { Machine(program_of(source), Moduli([9, 10, 11])) }

// Decodes a program, and returns the text of each instruction.
pub fn listing(bytes: [u8]) -> List<Text> {
  decoded = Program.decode(bytes)
  List.filled_by(decoded.instructions.size, at => decoded.describe(at))
}
