// How a run ended, what its user is told about that, and the exit code.
import io
import ./input { Input, NotAnInteger }
import ./machine { Machine }
import ./report
import ./trap { Trap }

const exit_trapped: u8 = 1
pub const exit_refused: u8 = 2
const exit_pipe_closed: u8 = 141  // This is what a shell reports for SIGPIPE.

const unread_warning = "rap: warning: the program halted and left unread input\n"

pub type Ending =
  | halted(has_unread_input: Bool)
  | trapped(Trap)
  | failed(message: Text)  // The input was bad, or a number or a line of trace couldn't be written.
  | pipe_closed            // The reader of the numbers or the trace has gone, as after `| head`.

// What became of the summary. It's unwanted if a reader has gone.
type Summary = written | unwanted | lost

table exit_code(ending: Ending, summary: Summary) -> u8 {
  :halted(_)   | :written or :unwanted => 0
  :halted(_)   | :lost                 => exit_refused
  :trapped(_)  | _                     => exit_trapped
  :failed(_)   | _                     => exit_refused
  :pipe_closed | _                     => exit_pipe_closed
}

// Gives standard input to `run`, which only returns if its program halts.
pub fn Ending.of(run: fn(edit Input) fails Trap | NotAnInteger | io.Error) -> Ending {
  var numbers = Input()
  {
    run(edit numbers)
    Ending.halted(numbers.has_leftovers())
  } catch e {
    match e {
      Trap(trap) => :trapped(trap)
      io.Error(error) if error.reason is :closed => :pipe_closed
      else => :failed("{e}")
    }
  }
}

// Says what went wrong, if anything did.
pub fn Ending.explain(self, machine: Machine) {
  match self {
    :trapped(trap) => {
      instruction = machine.program.describe(machine.at)
      report.complain("trap at instruction {machine.at} ({instruction}): {trap}")
    }
    :failed(message) => report.complain(message)
    :halted(_) | :pipe_closed => {}
  }
}

// Writes the summary, and returns the exit code.
pub fn Ending.finish(self, machine: Machine) -> u8 { exit_code(self, @summarize(machine)) }

fn Ending.summarize(self, machine: Machine) -> Summary {
  if self is :pipe_closed { return :unwanted }
  warning = if self is :halted(true) { unread_warning } else { "" }
  report.print(warning + report.summary(machine)) catch e {
    if e.reason is :closed { return :unwanted }
    if self is :halted(_) { report.complain("{e}") }  // Any other run has given its reason already.
    return :lost
  }

  :written
}
