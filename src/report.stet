// What the machine tells its user about a run, apart from the numbers that the program prints.
import big
import io
import system
import unix
import ./cycles { Cycles }
import ./machine { Machine }

// Writes to standard error. Unlike `io.print_error`, this fails if the text can't be written.
pub fn print(text: Str) {
  if Stderr.write("{text}\n") is :failed(reason) {
    fail io.Error { path: "standard error", reason }
  }
}

pub fn complain(message: Str) { Log.line("rap: {system.unquoted_line(message)}") }

pub fn summary(machine: Machine) -> Text {
  bank = machine.bank
  """
    {cycle_table(machine.cycles())}
    largest bound   {bank.peak}, of {bank.moduli.limit()} on {bank.moduli.values.size.with_noun("lane")}
    """
}

fn cycle_table(cycles: Cycles) -> Text {
  total = cycles.total()
  count = cycles.reconstructions.with_commas()
  each = cycles.per_reconstruction().decimal().with_commas()
  """
    lane work       {share(big.Integer.from_int(cycles.lane_work), total)}
    reconstruction  {share(cycles.reconstruction_work(), total)}  ({count} at {each} each)
    """
}

fn share(count: big.Integer, total: big.Integer) -> Text {
  width = total.decimal().with_commas().size
  percent = count.mul_int(100).divide_to_float(total) else 0.0  // An empty program takes no cycles.
  "{count.decimal().with_commas().pad_start(width)} cycles {percent.to_fixed(1).pad_start(5)}%"
}

// Describes the instruction at `at`, which has just run, and the register that it names first.
pub fn trace_line(machine: Machine, at: Size, before: Cycles) -> Text {
  instruction = machine.program.instructions[at]
  first = instruction.registers[0]
  state = match instruction.op.operands.first() {
    some(:number) =>
      "r{first} = {machine.bank.remainders(first)} within {machine.bank.bounds[first]}"
    some(:index) => "x{first} = {machine.indexes[first]}"
    else => ""
  }

  cost = machine.cycles().reconstruction_work().sub(before.reconstruction_work())
  charge = if cost.is_zero() { "" } else { "  +{cost} to reconstruct" }
  "{"{at}".pad_start(4)}  {machine.program.describe(at).pad_end(18)}  {state}{charge}".trim_end()
}
