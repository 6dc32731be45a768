// Finds the fewest lanes on which a run doesn't trap for range.
//
// A run that fits on some lanes fits on more, since adding a lane never raises a bound. But it can
// lower one, as `exdiv` tightens its dividend if the divisor shares a factor with the new modulus.
// So one run's largest bound is only a guess at what another needs, and each count is tried.
import ./history { History }
import ./machine { Machine }
import ./moduli { Moduli }
import ./primes
import ./program { Program }

// Takes a machine whose run has ended without trapping for range. Returns the machine that comes to
// the same end on the fewest lanes.
pub fn narrowest(take ended: Machine, history: History) -> Machine {
  // The answer is a run that stayed in range, and one lane fewer doesn't.
  spec program = old ended.program
  claim identical(result, old ended)
    or identical(rerun(program, result.lane_count(), history), some(result))
  claim result.lane_count() == 1 or rerun(program, result.lane_count() - 1, history) is none

  guess = ended.bank.moduli.lanes_for(ended.bank.peak)
  var best = ended, too_few = 0
  while too_few + 1 < best.lane_count() {
    lanes = next_to_try(too_few, best.lane_count(), guess)
    match rerun(best.program, lanes, history) {
      some(narrower) => best = narrower
      none => too_few = lanes
    }
  }

  best
}

// The guess is nearly always right, which takes two runs to confirm. If it isn't, this bisects.
fn next_to_try(too_few: Size, enough: Size, guess: Size) -> Size {
  if too_few < guess < enough { return guess }
  if guess == enough { guess - 1 } else { (too_few + enough) / 2 }
}

// Returns none if the run traps for range on these lanes.
fn rerun(program: Program, lanes: Size, history: History) -> Machine? {
  claim if result is some(ended) {
    identical(ended.program, program) and ended.lane_count() == lanes
  }

  var machine = machine_on(program, lanes)
  history.replay_to_end(edit machine) catch trap {
    if trap is :out_of_range(..) { return none }
  }

  machine
}

pub fn machine_on(take program: Program, lanes: Size) -> Machine {
  claim identical(result.program, old program) and result.lane_count() == lanes

  Machine(program, Moduli(primes.largest(lanes)) catch _ { panic("primes share no factor") })
}
