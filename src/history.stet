// What a run has read and printed so far, which is enough to repeat it on other lanes.
//
// The lanes affect a run's bounds and cycles, but not its numbers. So the repeat pauses for the
// same reasons in the same order, unless it traps for range first.
import big
import ./machine { Machine, Pause, batch_steps }
import ./runner { Transfer }
import ./trap { Trap }

pub type History { inputs: List<big.Integer?> = [], print_count: Size = 0 }

pub fn History.new() -> History { History {} }

pub fn History.add(edit self, transfer: Transfer) {
  match transfer {
    :input(number) => @inputs.push(number)
    :print => @print_count += 1
  }
}

// Takes a new machine just past the last number that was read or written, and writes nothing.
pub fn History.replay(self, edit machine: Machine) fails Trap {
  var given = 0
  for _ in 0..@inputs.size + @print_count {
    if next_pause(edit machine) is :wants_input {
      machine.give_input(@inputs[given])
      given += 1
    }
  }
}

// Takes a new machine to where the run ended. That was a halt, a trap, an `input` whose number
// couldn't be read or a `print` whose number couldn't be written.
pub fn History.replay_to_end(self, edit machine: Machine) fails Trap {
  @replay(edit machine)
  _ = next_pause(edit machine)
}

fn next_pause(edit machine: Machine) -> Pause fails Trap {
  loop {
    pause = machine.run(batch_steps)
    if pause is not :out_of_steps { return pause }
  }
}
