// rap asm SOURCE -o PROGRAM
// rap run PROGRAM [--moduli 3,5,7 | --lanes N] [--trace]
// rap run PROGRAM --lanes auto
//
// The numbers that a program prints go to standard output, and all else to standard error.
import cli
import io
import system
import unix
import ./assembler
import ./history { History }
import ./input { Input }
import ./lanes { max_modulus }
import ./machine { Machine }
import ./moduli { Moduli, Modulus }
import ./primes
import ./program { Program }
import ./report
import ./search
import ./trap { Trap }

const default_lanes = 8
const max_lanes = 65_536
const exit_trapped: u8 = 1
const exit_refused: u8 = 2
const exit_pipe_closed: u8 = 141  // This is what a shell reports for SIGPIPE.

// Emulates a processor that holds each number as its remainders under several moduli.
type Command =
  | run(program: cli.File, RunOptions)  // run program bytes, which read standard input
  | asm(source: cli.File, AsmOptions)   // turn assembly text into program bytes

data RunOptions {
  moduli: Text?,  // coprime moduli, such as 7,8,9
  // use the N largest primes below 2^31 as the moduli (1 to 65536, 8 by default),
  // or with auto, the fewest on which the run doesn't trap for range
  lanes: Lanes?,
  trace: Bool,  // show the remainders and the bound after each instruction
}
  where moduli is none or lanes is none, "give --moduli or --lanes, but not both",
    not trace or lanes != :auto, "give --lanes auto or --trace, but not both"

type Lanes = auto | count(LaneCount)
type LaneCount = Int where 1 <= it <= max_lanes

Lanes is Shown {
  fn text(self) -> Text {
    if self is :count(count) { "{count}" } else { "auto" }
  }
}

Lanes is FromText {
  misfit = "must be auto or a number from 1 to 65536"

  fn read(text: Str) -> Lanes? {
    if text == "auto" { :auto } else { :count(try LaneCount.of(try text.to_int())) }
  }
}

data AsmOptions {
  out: cli.File,  // where to write the program
}

Command is cli.Cli

RunOptions is cli.Cli {
  moduli as "-m --moduli LIST", lanes as "-n --lanes N|auto", trace as "-t --trace"
}

AsmOptions is cli.Cli { out as "-o --out PROGRAM" }

type Refusal = bad_modulus(Text) | output_is_source

Refusal is Shown {
  fn text(self) -> Text {
    match self {
      :bad_modulus(word) => "a modulus is an integer from 2 to {max_modulus}, and '{word}' isn't"
      :output_is_source => "the program would overwrite its source"
    }
  }
}

fn main() -> u8 {
  // Apart from a program's numbers, standard output only gets the help, or the bytes from `asm`.
  claim never uses Stdout except [run_to_end, cli.read, cli.report, assemble_file]

  command = read_command() catch e { return cli.report(e) }
  match command {
    :run(file, options) => {
      machine = load(file, options) catch e { return complain(exit_refused, "{e}") }
      run(machine, options)
    }
    :asm(source, options) => {
      assemble_file(source, options.out) catch e { return complain(exit_refused, "{e}") }
      0
    }
  }
}

fn read_command() -> Command {
  command = cli.read<Command>("rap", reject_repeats: true)
  if count_trace_flags() > 1 { fail cli.invalid("rap", "--trace was given twice") }
  command
}

// `reject_repeats` lets a flag through, and for a List<Bool> the help would say "can be repeated".
// The command line has been accepted, so no value or operand before `--` can look like this flag.
fn count_trace_flags() -> Int {
  var count = 0
  for word in Env.args() {
    if word == "--" { break }
    if word == "--trace" { count += 1 }
    if word.starts_with("-t") { count += word.skip(1, "t") - 1 }  // -ttn3 has two.
  }

  count
}

fn assemble_file(source: cli.File, out: cli.File) {
  bytes = assembler.assemble(io.read_text(source.path()))
  if io.is_same_file(source.path(), out.path()) { fail Refusal.output_is_source }
  io.save_or_print(out.path(), add => add(bytes))
}

// A run with `--lanes auto` starts on the default lanes too, since fewer would be no quicker.
fn load(file: cli.File, options: RunOptions) -> Machine {
  moduli = Moduli(match options.moduli {
    some(list) => parse_moduli(list)
    none => primes.largest(if options.lanes is some(:count(count)) { count } else { default_lanes })
  })

  Machine(Program.decode(io.reader(file.path()).read_all()), moduli)
}

fn parse_moduli(list: Str) -> List<Modulus> {
  list.split(',').map(word => parse_modulus(word.trim()) else fail Refusal.bad_modulus(word))
}

fn parse_modulus(word: Str) -> Modulus? { Modulus.of(try word.to_int()) }

// Returns the exit code. Only a closed pipe, as after `| head`, makes it skip the summary.
fn run(take loaded: Machine, options: RunOptions) -> u8 {
  // Exit code 0 means that the program halted, and that its numbers, trace and summary were all
  // written, unless the summary's reader had gone.
  claim if result == 0 { run_and_widen returned _ }
  claim if result == 0 {
    last report.summary returned summary
      and last Stderr.write(bytes) returned written
      and bytes.ends_with("{summary}\n")
      and written is :done | :failed(:closed)
  }

  // A trap is never mistaken for anything else, whatever happens to its report.
  claim if run_and_widen failed Trap(_) { result == exit_trapped }

  var machine = loaded, numbers = Input(), exit_code: u8 = 0, is_in_range = true, warning = ""
  var history = if options.lanes == :auto { some(History()) } else { none }
  {
    run_and_widen(edit machine, edit numbers, edit history, options.trace)
    if numbers.has_leftovers() {
      warning = "rap: warning: the program halted and left unread input\n"
    }
  } catch e {
    exit_code = match e {
      Trap(trap) => {
        is_in_range = trap is not :out_of_range(..)
        instruction = machine.program.describe(machine.at)
        complain(exit_trapped, "trap at instruction {machine.at} ({instruction}): {trap}")
      }
      io.Error(error) if error.reason is :closed => return exit_pipe_closed
      else => complain(exit_refused, "{e}")
    }
  }

  if is_in_range and history is some(past) { machine = search.narrowest(machine, past) }
  print_to_stderr(warning + report.summary(machine)) catch e {
    if exit_code == 0 and e.reason is not :closed { return complain(exit_refused, "{e}") }
  }

  exit_code
}

// Only `--lanes auto` keeps a history. With one, a run that traps for range is replayed on twice
// the lanes, and carries on from there. So it reads and writes each number once, and as soon as
// usual.
fn run_and_widen(
  edit machine: Machine,
  edit numbers: Input,
  edit history: History?,
  is_traced: Bool,
) {
  claim if succeeds { last Machine.run returned :halted }
  claim if succeeds {
    io.write_stdout never failed and Stderr.write never returned :failed(_)
  }

  loop {
    {
      if history is some(past) { past.replay(edit machine) }
      return run_to_end(edit machine, edit numbers, edit history, is_traced)
    } catch Trap(trap) {
      lanes = machine.lane_count()
      if trap is not :out_of_range(..) or history is none or lanes == max_lanes { fail trap }
      machine = search.machine_on(machine.program, min(2 * lanes, max_lanes))
    }
  }
}

fn run_to_end(edit machine: Machine, edit numbers: Input, edit history: History?, is_traced: Bool) {
  // Each line of output is the number that the machine has just printed. None is left out or
  // repeated.
  claim before io.write_stdout(line) {
    last Machine.run returned pause
      and pause is :printed(number)
      and line == signed_decimal(number.value()) + ['\n']
  }

  claim after Machine.run returned :printed(_) { io.write_stdout called }
  claim before io.write_stdout(_) {
    after io.write_stdout(_) returned _ { Machine.run called }
  }

  // The machine only goes on once its number has left this process, where a signal can't lose it.
  claim before Machine.run {
    after Machine.run returned :printed(_) { io.write_stdout returned _ }
  }

  claim if succeeds { io.write_stdout never failed }
  claim never uses Stdout except [io.write_stdout]

  // Nor does a traced run go on, or halt, until each instruction's line has been written.
  claim before Machine.run {
    if is_traced {
      after Machine.run returned _ { Stderr.write returned :done }
    }
  }

  claim before Machine.run { Stderr.write never returned :failed(_) }
  claim if succeeds { Stderr.write never returned :failed(_) }

  // The run only ends without a failure when the machine halts.
  claim if succeeds { last Machine.run returned :halted }

  // Input is only given when the machine has asked for it.
  claim before Machine.give_input { last Machine.run returned :wants_input }

  loop {
    (at, before) = (machine.at, machine.cycles())
    match machine.run(if is_traced { 1 } else { 1 << 20 }) {
      :halted => return
      :printed(number) => {
        io.write_stdout("{number.decimal()}\n")
        if edit history is some(past) { past.add_print() }
      }
      :wants_input => {
        number = numbers.next_integer()
        if edit history is some(past) { past.add_input(number) }
        machine.give_input(number)
      }
      :out_of_steps => {}
    }

    if is_traced { print_to_stderr(report.trace_line(machine, at, before)) }
  }
}

// Unlike `io.print_error`, this fails if the text can't be written.
fn print_to_stderr(text: Str) {
  if Stderr.write("{text}\n") is :failed(reason) {
    fail io.Error { path: "standard error", reason }
  }
}

fn complain(exit_code: u8, message: Str) -> u8 {
  io.report(exit_code, "rap: {system.unquoted_line(message)}")
}
