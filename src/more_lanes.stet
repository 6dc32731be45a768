// Adding lanes changes no number and brings no trap, which `--lanes auto` relies on.
part of ideal

// Whether this runs the same program as `narrow`, on the same moduli and perhaps some more.
spec fn Setup.extends(self, narrow: Setup) -> Bool {
  @instructions == narrow.instructions
    and @constants == narrow.constants
    and narrow.moduli.size <= @moduli.size
    and @moduli[..narrow.moduli.size] == narrow.moduli
    and @product == product_of(@moduli)
    and narrow.product == product_of(narrow.moduli)
}

// Whether it's the same number, with a bound that's sound and no looser.
spec fn Number.refines(self, other: Number) -> Bool {
  @value == other.value and exactly(@value).bound <= @bound <= other.bound
}

spec fn Registers.refines(self, other: Registers) -> Bool {
  every register in 0..register_count { @numbers[register].refines(other.numbers[register]) }
}

spec fn Processor.cell(self, address: Int) -> Number { @cells.get(address) else exactly(0) }

// Whether this is at the same point of the same run as `narrow`, on at least its lanes.
spec fn Processor.follows(self, narrow: Processor) -> Bool {
  @setup.extends(narrow.setup)
    and @at == narrow.at
    and @indexes == narrow.indexes
    and @registers.refines(narrow.registers)
    and every address: Int { @cell(address).refines(narrow.cell(address)) }
}

// Unless the narrow run traps for range, the wide one prints, waits, halts or traps just as it
// does.
spec fn Outcome.follows(self, narrow: Outcome) -> Bool {
  narrow.stop is :out_of_range(_) or (@stop == narrow.stop and @state.follows(narrow.state))
}

pub proof fn more_lanes_start_alike(wide: Processor, narrow: Processor) {
  require wide.setup.extends(narrow.setup), wide.is_at_start(), narrow.is_at_start()
  claim wide.follows(narrow)
}

pub proof fn more_lanes_run_alike(wide: Processor, narrow: Processor, max_steps: Int) {
  require wide.follows(narrow)
  decreases max(max_steps, 0)
  claim wide.run(max_steps).follows(narrow.run(max_steps))

  if max_steps > 0 {
    steps_alike(wide, narrow)
    if narrow.step().stop is :out_of_steps {
      more_lanes_run_alike(wide.step().state, narrow.step().state, max_steps - 1)
    }
  }
}

pub proof fn more_lanes_read_alike(wide: Processor, narrow: Processor, to: Register, input: Int?) {
  require wide.follows(narrow)
  claim wide.receive(to, input).follows(narrow.receive(to, input))

  product_grows(wide.setup.moduli, narrow.setup.moduli.size)
}

proof fn steps_alike(wide: Processor, narrow: Processor) {
  require wide.follows(narrow)
  claim wide.step().follows(narrow.step())

  if wide.setup.instructions.get(wide.at) is some(instruction) {
    spec divisor = wide.registers.numbers[instruction.registers[2]].value
    factor_stays_shared(divisor, wide.setup.moduli, narrow.setup.moduli.size)
    spec paid = wide.registers.after_reconstructing(instruction, wide.setup.moduli)
    spec narrow_paid = narrow.registers.after_reconstructing(instruction, narrow.setup.moduli)
    prove paid.refines(narrow_paid)
    carries_out_alike(
      Processor { ..wide, registers: paid },
      Processor { ..narrow, registers: narrow_paid },
      instruction,
    )
  }
}

proof fn carries_out_alike(wide: Processor, narrow: Processor, instruction: Instruction) {
  require wide.follows(narrow)
  claim wide.carry_out(instruction).follows(narrow.carry_out(instruction))

  spec (a, b, c) = (instruction.registers[0], instruction.registers[1], instruction.registers[2])
  spec (r, s) = (wide.registers.numbers, narrow.registers.numbers)
  product_grows(wide.setup.moduli, narrow.setup.moduli.size)
  factor_stays_shared(r[c].value, wide.setup.moduli, narrow.setup.moduli.size)
  arithmetic_refines(r[b], r[c], s[b], s[c])
  arithmetic_refines(exactly(0), r[b], exactly(0), s[b])
  rounding_keeps_order(min(size_of(r[a].value), size_of(r[b].value)), size_of(r[b].value))
  if r[c].value != 0 and r[b].over(r[c].value).value * r[c].value == r[b].value {
    quotient_refines(r[b], s[b], r[c].value)
  }
}

proof fn arithmetic_refines(a: Number, b: Number, loose_a: Number, loose_b: Number) {
  require a.refines(loose_a), b.refines(loose_b)
  claim a.plus(b).refines(loose_a.plus(loose_b)) and a.minus(b).refines(loose_a.minus(loose_b))
  claim a.times(b).refines(loose_a.times(loose_b))

  rounding_keeps_order(size_of(a.value + b.value), a.bound + b.bound)
  rounding_keeps_order(size_of(a.value - b.value), a.bound + b.bound)
  rounding_keeps_order(a.bound + b.bound, loose_a.bound + loose_b.bound)
  rounding_keeps_order(size_of(a.value * b.value), a.bound * b.bound)
  rounding_keeps_order(a.bound * b.bound, loose_a.bound * loose_b.bound)
}

proof fn quotient_refines(a: Number, loose: Number, divisor: Int) {
  require a.refines(loose), divisor != 0, a.over(divisor).value * divisor == a.value
  claim a.over(divisor).refines(loose.over(divisor))

  spec bound = quotient(a.bound, size_of(divisor))
  rounding_keeps_order(size_of(a.over(divisor).value), bound)
  rounding_keeps_order(bound, quotient(loose.bound, size_of(divisor)))
}

proof fn product_grows(moduli: [Modulus], count: Int) {
  require 0 <= count <= moduli.size
  decreases moduli.size
  claim product_of(moduli[..count]) <= product_of(moduli)

  if count < moduli.size { product_grows(moduli[..moduli.size - 1], count) }
}

proof fn factor_stays_shared(number: Int, moduli: [Modulus], count: Int) {
  require 0 <= count <= moduli.size
  claim if shares_factor(number, moduli[..count]) { shares_factor(number, moduli) }
}
