// `--lanes auto`, which finds the fewest lanes on which a run doesn't trap for range. The lanes
// grow until the run ends some other way, and then it's repeated on fewer.
import io
import unix
import ./ending { Ending }
import ./history { History }
import ./input { Input }
import ./machine { Machine }
import ./moduli { Moduli }
import ./options { max_lanes }
import ./primes
import ./program { Program }
import ./runner { run_to_end }
import ./trap { Trap }

// Returns the exit code. The summary is that of the run on the fewest lanes.
pub fn run(take loaded: Machine) -> u8 {
  var machine = loaded, history = History()
  ending = Ending.of((edit numbers) => run_and_widen(edit machine, edit numbers, edit history))
  ending.explain(machine)
  if needs_search(ending) { machine = narrowest(machine, history) }
  ending.finish(machine)
}

// A run that traps for range is replayed on twice the lanes, and carries on from there. So it reads
// and writes each number once, and as soon as usual.
fn run_and_widen(edit machine: Machine, edit numbers: Input, edit history: History) {
  claim if succeeds { last Machine.run returned :halted }
  claim if succeeds {
    io.write_stdout never failed and Stderr.write never returned :failed(_)
  }

  loop {
    {
      history.replay(edit machine)
      return run_to_end(edit machine, edit numbers, is_traced: false, each => history.add(each))
    } catch Trap(trap) {
      lanes = machine.lane_count()
      if not trap.is_out_of_range() or lanes == max_lanes { fail trap }
      machine = machine_on(machine.program, min(2 * lanes, max_lanes))
    }
  }
}

fn needs_search(ending: Ending) -> Bool {
  match ending {
    :halted(_) | :failed(_) => true
    :trapped(trap) => not trap.is_out_of_range()  // Otherwise even the most lanes were too few.
    :pipe_closed => false                         // There will be no summary.
  }
}

// Takes a machine whose run has ended without trapping for range. Returns the machine that comes to
// the same end on the fewest lanes.
//
// A run that fits on some lanes fits on more, since adding a lane never raises a bound. But it can
// lower one, as `exdiv` tightens its dividend if the divisor shares a factor with the new modulus.
// So one run's largest bound is only a guess at what another needs, and each count is tried.
fn narrowest(take ended: Machine, history: History) -> Machine {
  // The answer is a run that stayed in range, and one lane fewer doesn't.
  spec program = old ended.program
  claim identical(result, old ended)
    or identical(rerun(program, result.lane_count(), history), some(result))
  claim result.lane_count() == 1 or rerun(program, result.lane_count() - 1, history) is none

  guess = ended.bank.moduli.lanes_for(ended.bank.peak)
  var best = ended, too_few = 0
  while too_few + 1 < best.lane_count() {
    lanes = next_to_try(too_few, best.lane_count(), guess)
    match rerun(best.program, lanes, history) {
      some(narrower) => best = narrower
      none => too_few = lanes
    }
  }

  best
}

// The guess is nearly always right, which takes two runs to confirm. If it isn't, this bisects.
fn next_to_try(too_few: Size, enough: Size, guess: Size) -> Size {
  if too_few < guess < enough { return guess }
  if guess == enough { guess - 1 } else { (too_few + enough) / 2 }
}

// Returns none if the run traps for range on these lanes.
fn rerun(program: Program, lanes: Size, history: History) -> Machine? {
  claim if result is some(ended) {
    identical(ended.program, program) and ended.lane_count() == lanes
  }

  var machine = machine_on(program, lanes)
  history.replay_to_end(edit machine) catch trap {
    if trap.is_out_of_range() { return none }
  }

  machine
}

fn machine_on(take program: Program, lanes: Size) -> Machine {
  claim identical(result.program, old program) and result.lane_count() == lanes

  Machine(program, Moduli(primes.largest(lanes)) catch _ { panic("primes share no factor") })
}
