// The command line.
//
//   rap asm SOURCE -o PROGRAM
//   rap run PROGRAM [--moduli 3,5,7 | --lanes N] [--trace]
//   rap run PROGRAM --lanes auto
import cli
import ./lanes { max_modulus }
import ./moduli { Moduli, Modulus }
import ./primes

const default_lanes = 8
pub const max_lanes = 65_536

// Emulates a processor that holds each number as its remainders under several moduli.
pub type Command =
  | run(program: cli.File, RunOptions)  // run program bytes, which read standard input
  | asm(source: cli.File, AsmOptions)   // turn assembly text into program bytes

pub data RunOptions {
  moduli: Text?,  // coprime moduli, such as 7,8,9
  // use the N largest primes below 2^31 as the moduli (1 to 65536, 8 by default),
  // or with auto, the fewest on which the run doesn't trap for range
  lanes: Lanes?,
  trace: List<Bool>,  // show the remainders and the bound after each instruction
}
  where moduli is none or lanes is none, "give --moduli or --lanes, but not both",
    trace.is_empty() or lanes != :auto, "give --lanes auto or --trace, but not both"

pub type Lanes = auto | count(LaneCount)
pub type LaneCount = Int where 1 <= it <= max_lanes

Lanes is Shown {
  fn text(self) -> Text {
    if self is :count(count) { "{count}" } else { "auto" }
  }
}

Lanes is FromText {
  misfit = "must be auto or a number from 1 to 65536"

  fn read(text: Str) -> Lanes? {
    if text == "auto" { :auto } else { :count(try LaneCount.of(try text.to_int())) }
  }
}

pub data AsmOptions {
  out: cli.File,  // where to write the program
}

Command is cli.Cli

RunOptions is cli.Cli {
  moduli as "-m --moduli LIST", lanes as "-n --lanes N|auto", trace as "-t --trace"
}

AsmOptions is cli.Cli { out as "-o --out PROGRAM" }

pub data BadModulus { word: Text }

pub BadModulus is Shown {
  fn text(self) -> Text {
    "a modulus is an integer from 2 to {max_modulus}, and '{@word}' isn't"
  }
}

// `reject_repeats` lets a Bool be repeated, which is why `trace` is a list, with an item for each
// use.
pub fn Command.read() -> Command {
  command = cli.read<Command>("rap", reject_repeats: true, prints_help: false)
  if command is :run(_, options) and options.trace.size > 1 {
    fail cli.invalid("rap", "--trace was given twice")
  }

  command
}

// Prints the help, or why the command line was refused, and returns the exit code.
pub fn report_usage(error: cli.Error) -> u8 {
  if error.reason is not :help { return cli.report(error) }

  // cli says this of every list, but it isn't true of --trace.
  for line in error.help { Console.print("{line}".trim_suffix(" (can be repeated)")) }
  0
}

pub fn RunOptions.is_traced(self) -> Bool { not @trace.is_empty() }

// A run with `--lanes auto` starts on the default lanes too, since fewer would be no quicker.
pub fn RunOptions.starting_moduli(self) -> Moduli {
  Moduli(match @moduli {
    some(list) => parse_moduli(list)
    none => primes.largest(if @lanes is some(:count(count)) { count } else { default_lanes })
  })
}

fn parse_moduli(list: Str) -> List<Modulus> {
  list.split(',').map(word => parse_modulus(word.trim()) else fail BadModulus { word })
}

fn parse_modulus(word: Str) -> Modulus? { Modulus.of(try word.to_int()) }
