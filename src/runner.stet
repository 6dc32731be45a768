// Runs a machine on the standard streams.
import big
import io
import ./ending { Ending }
import ./input { Input }
import ./machine { Machine, batch_steps }
import ./report

// A number that has just been read or written. An input is noted before the machine is given it,
// since it may be out of range. It's none if the input has ended.
pub type Transfer = input(read big.Integer?) | print

// Runs the machine on the lanes that it has, and returns the exit code.
pub fn run(take loaded: Machine, is_traced: Bool) -> u8 {
  var machine = loaded
  ending = Ending.of((edit numbers) => run_to_end(edit machine, edit numbers, is_traced, _ => {}))
  ending.explain(machine)
  ending.finish(machine)
}

// Reads and writes the machine's numbers until it halts, and tells `note` of each.
pub fn run_to_end(edit machine: Machine, edit numbers: Input, is_traced: Bool, note: fn(Transfer)) {
  // Each line of output is the number that the machine has just printed. None is left out or
  // repeated.
  claim before io.write_stdout(line) {
    last Machine.run returned pause
      and pause is :printed(number)
      and line == signed_decimal(number.value()) + ['\n']
  }

  claim after Machine.run returned :printed(_) { io.write_stdout called }
  claim before io.write_stdout(_) {
    after io.write_stdout(_) returned _ { Machine.run called }
  }

  // The machine only goes on once its number has left this process, where a signal can't lose it.
  claim before Machine.run {
    after Machine.run returned :printed(_) { io.write_stdout returned _ }
  }

  claim if succeeds { io.write_stdout never failed }
  claim never uses Stdout except [io.write_stdout]

  // Nor does a traced run go on, or halt, until each instruction's line has been written.
  claim before Machine.run {
    if is_traced {
      after Machine.run returned _ { Stderr.write returned :done }
    }
  }

  claim before Machine.run { Stderr.write never returned :failed(_) }
  claim if succeeds { Stderr.write never returned :failed(_) }

  // The run only ends without a failure when the machine halts.
  claim if succeeds { last Machine.run returned :halted }

  // Input is only given when the machine has asked for it.
  claim before Machine.give_input { last Machine.run returned :wants_input }

  loop {
    (at, before) = (machine.at, machine.cycles())
    match machine.run(if is_traced { 1 } else { batch_steps }) {
      :halted => return
      :printed(number) => {
        io.write_stdout("{number.decimal()}\n")
        note(:print)
      }
      :wants_input => {
        number = numbers.next_integer()
        note(:input(number))
        machine.give_input(number)
      }
      :out_of_steps => {}
    }

    if is_traced { report.print(report.trace_line(machine, at, before)) }
  }
}
