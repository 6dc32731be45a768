// The numbers that a program prints go to standard output, and all else to standard error.
import cli
import io
import ./ending { Ending, exit_refused }
import ./history { History }
import ./input { Input }
import ./machine { Machine }
import ./options { Command, RunOptions, max_lanes, report_usage }
import ./program_files
import ./report
import ./search
import ./trap { Trap }

fn main() -> u8 {
  // Apart from a program's numbers, standard output only gets the help, or the bytes from `asm`.
  claim never uses Stdout except [run_to_end, cli.read, report_usage, program_files.assemble]

  command = Command.read() catch e { return report_usage(e) }
  match command {
    :run(file, options) => {
      machine = load(file, options) catch e { return refuse("{e}") }
      run(machine, options)
    }
    :asm(source, options) => {
      program_files.assemble(source, options.out) catch e { return refuse("{e}") }
      0
    }
  }
}

// Bad moduli are refused before the file is read.
fn load(file: cli.File, options: RunOptions) -> Machine {
  moduli = options.starting_moduli()
  Machine(program_files.load(file), moduli)
}

// Returns the exit code.
fn run(take loaded: Machine, options: RunOptions) -> u8 {
  // Exit code 0 means that the program halted, and that its numbers, trace and summary were all
  // written, unless the summary's reader had gone.
  claim if result == 0 { run_and_widen returned _ }
  claim if result == 0 {
    last report.summary returned summary
      and last Stderr.write(bytes) returned written
      and bytes.ends_with("{summary}\n")
      and written is :done | :failed(:closed)
  }

  // A trap is never mistaken for anything else, whatever happens to its report.
  claim if run_and_widen failed Trap(_) { result == 1 }

  var machine = loaded
  var history = if options.lanes == :auto { some(History()) } else { none }
  ending = Ending.of(
    (edit numbers) => run_and_widen(edit machine, edit numbers, edit history, options.is_traced())
  )
  ending.explain(machine)
  if ending is not :pipe_closed | :trapped(:out_of_range(..)) and history is some(past) {
    machine = search.narrowest(machine, past)
  }

  ending.finish(machine)
}

fn refuse(message: Str) -> u8 {
  report.complain(message)
  exit_refused
}

// Only `--lanes auto` keeps a history. With one, a run that traps for range is replayed on twice
// the lanes, and carries on from there. So it reads and writes each number once, and as soon as
// usual.
fn run_and_widen(
  edit machine: Machine,
  edit numbers: Input,
  edit history: History?,
  is_traced: Bool,
) {
  claim if succeeds { last Machine.run returned :halted }
  claim if succeeds {
    io.write_stdout never failed and Stderr.write never returned :failed(_)
  }

  loop {
    {
      if history is some(past) { past.replay(edit machine) }
      return run_to_end(edit machine, edit numbers, edit history, is_traced)
    } catch Trap(trap) {
      lanes = machine.lane_count()
      if trap is not :out_of_range(..) or history is none or lanes == max_lanes { fail trap }
      machine = search.machine_on(machine.program, min(2 * lanes, max_lanes))
    }
  }
}

fn run_to_end(edit machine: Machine, edit numbers: Input, edit history: History?, is_traced: Bool) {
  // Each line of output is the number that the machine has just printed. None is left out or
  // repeated.
  claim before io.write_stdout(line) {
    last Machine.run returned pause
      and pause is :printed(number)
      and line == signed_decimal(number.value()) + ['\n']
  }

  claim after Machine.run returned :printed(_) { io.write_stdout called }
  claim before io.write_stdout(_) {
    after io.write_stdout(_) returned _ { Machine.run called }
  }

  // The machine only goes on once its number has left this process, where a signal can't lose it.
  claim before Machine.run {
    after Machine.run returned :printed(_) { io.write_stdout returned _ }
  }

  claim if succeeds { io.write_stdout never failed }
  claim never uses Stdout except [io.write_stdout]

  // Nor does a traced run go on, or halt, until each instruction's line has been written.
  claim before Machine.run {
    if is_traced {
      after Machine.run returned _ { Stderr.write returned :done }
    }
  }

  claim before Machine.run { Stderr.write never returned :failed(_) }
  claim if succeeds { Stderr.write never returned :failed(_) }

  // The run only ends without a failure when the machine halts.
  claim if succeeds { last Machine.run returned :halted }

  // Input is only given when the machine has asked for it.
  claim before Machine.give_input { last Machine.run returned :wants_input }

  loop {
    (at, before) = (machine.at, machine.cycles())
    match machine.run(if is_traced { 1 } else { 1 << 20 }) {
      :halted => return
      :printed(number) => {
        io.write_stdout("{number.decimal()}\n")
        if edit history is some(past) { past.add_print() }
      }
      :wants_input => {
        number = numbers.next_integer()
        if edit history is some(past) { past.add_input(number) }
        machine.give_input(number)
      }
      :out_of_steps => {}
    }

    if is_traced { report.print(report.trace_line(machine, at, before)) }
  }
}
