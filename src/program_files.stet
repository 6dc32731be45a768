// Writes and reads the files that hold programs.
import cli
import io
import ./assembler
import ./program { Program }

pub data OutputIsSource {}

pub OutputIsSource is Shown {
  fn text(self) -> Text { "the program would overwrite its source" }
}

pub fn assemble(source: cli.File, out: cli.File) {
  bytes = assembler.assemble(io.read_text(source.path()))
  if io.is_same_file(source.path(), out.path()) { fail OutputIsSource {} }
  io.save_or_print(out.path(), add => add(bytes))
}

pub fn load(file: cli.File) -> Program { Program.decode(io.reader(file.path()).read_all()) }
