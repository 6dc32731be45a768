// What the machine tells its user about a run, apart from the numbers that the program prints.
import ./machine { Machine }

pub fn summary(machine: Machine) -> Text {
  bank = machine.bank
  (lane, slow) = (machine.lane_cycles, machine.reconstruction_cycles())
  total = lane + slow
  width = total.with_commas().size
  each = machine.cycles_per_reconstruction().with_commas()
  """
    lane work       {cycles(lane, total, width)}
    reconstruction  {cycles(slow, total, width)}  ({bank.reconstructions.with_commas()} at {each} each)
    largest bound   {bank.peak}, of {bank.moduli.limit()} on {bank.moduli.values.size.with_noun("lane")}
    """
}

fn cycles(count: Int, total: Int, width: Size) -> Text {
  percent = if total == 0 { 0.0 } else { 100.0 * F64(count) / F64(total) }
  "{count.with_commas().pad_start(width)} cycles {percent.to_fixed(1).pad_start(5)}%"
}

// Describes the instruction at `at`, which has just run, and the register that it names first.
pub fn trace_line(machine: Machine, at: Size, reconstruction_cycles: Int) -> Text {
  instruction = machine.program.instructions[at]
  first = instruction.registers[0]
  state = match instruction.op.operands.first() {
    some(:number) =>
      "r{first} = {machine.bank.remainders(first)} within {machine.bank.bounds[first]}"
    some(:index) => "x{first} = {machine.indexes[first]}"
    else => ""
  }

  charge = if reconstruction_cycles > 0 { "  +{reconstruction_cycles} to reconstruct" } else { "" }
  "{"{at}".pad_start(4)}  {machine.program.describe(at).pad_end(18)}  {state}{charge}".trim_end()
}
