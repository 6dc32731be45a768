// The command `rap`. The numbers that a program prints go to standard output, and all else to
// standard error.
import cli
import unix
import ./auto_lanes
import ./ending { exit_refused }
import ./machine { Machine }
import ./options { Command, RunOptions, report_usage }
import ./program_files
import ./report
import ./runner
import ./trap { Trap }

fn main() -> u8 {
  // Apart from a program's numbers, standard output only gets the help, or the bytes from `asm`.
  claim never uses Stdout except [runner.run_to_end, cli.read, report_usage, program_files.assemble]

  command = Command.read() catch e { return report_usage(e) }
  match command {
    :run(file, options) => {
      machine = load(file, options) catch e { return refuse("{e}") }
      run(machine, options)
    }
    :asm(source, options) => {
      program_files.assemble(source, options.out) catch e { return refuse("{e}") }
      0
    }
  }
}

// Bad moduli are refused before the file is read.
fn load(file: cli.File, options: RunOptions) -> Machine {
  moduli = options.starting_moduli()
  Machine(program_files.load(file), moduli)
}

// Returns the exit code.
fn run(take machine: Machine, options: RunOptions) -> u8 {
  spec is_auto = options.lanes == :auto

  // Exit code 0 means that the program halted, and that its numbers, trace and summary were all
  // written, unless the summary's reader had gone.
  claim if result == 0 {
    if is_auto { auto_lanes.run_and_widen returned _ } else { runner.run_to_end returned _ }
  }

  claim if result == 0 {
    last report.summary returned summary
      and last Stderr.write(bytes) returned written
      and bytes.ends_with("{summary}\n")
      and written is :done | :failed(:closed)
  }

  // A trap is never mistaken for anything else, whatever happens to its report.
  claim if is_auto and auto_lanes.run_and_widen failed Trap(_) { result == 1 }
  claim if not is_auto and runner.run_to_end failed Trap(_) { result == 1 }

  if options.lanes == :auto {
    auto_lanes.run(machine)
  } else {
    runner.run(machine, options.is_traced())
  }
}

fn refuse(message: Str) -> u8 {
  report.complain(message)
  exit_refused
}
