// The ideal processor, which says what each instruction does with whole numbers and no remainders.
// Only proofs use it, and machine.stet is proved to do just what it says. Keep it apart from the
// machine, and from the tests' model in model.tests, so that one slip can't get into two of them.
part rules, more_lanes

import ./bound { rounded_up, rounding_keeps_order }
import ./moduli { Modulus, product_of, shares_factor }
import ./program { Instruction, Register, register_count }
import ./residues { wraps }

// A true integer, and the bound that the machine keeps for it.
pub spec data Number { value: Int, bound: Int }

pub spec fn size_of(value: Int) -> Int { max(value, -value) }

pub spec fn exactly(value: Int) -> Number { Number { value, bound: rounded_up(size_of(value)) } }

pub spec fn Number.plus(self, other: Number) -> Number {
  Number { value: @value + other.value, bound: rounded_up(@bound + other.bound) }
}

pub spec fn Number.minus(self, other: Number) -> Number {
  Number { value: @value - other.value, bound: rounded_up(@bound + other.bound) }
}

pub spec fn Number.times(self, other: Number) -> Number {
  Number { value: @value * other.value, bound: rounded_up(@bound * other.bound) }
}

pub spec fn Number.capped(self, cap: Number) -> Number {
  Number { value: @value, bound: min(@bound, cap.bound) }
}

// An exact quotient that the lanes work out, whose bound comes from the dividend's.
pub spec fn Number.over(self, divisor: Int) -> Number {
  require divisor != 0

  Number { value: quotient(@value, divisor), bound: rounded_up(quotient(@bound, size_of(divisor))) }
}

// Divides, and rounds down.
pub spec fn quotient(a: Int, b: Int) -> Int {
  require b != 0

  if b > 0 { wraps(a, b) } else { wraps(-a, -b) }
}

pub spec data Registers {
  numbers: List<Number>,
  // The number that was last reconstructed from each register.
  paid_for: List<Int?>,
  reconstructions: Int,
} where numbers.size == register_count and paid_for.size == register_count

pub spec fn Registers.is_paid(self, register: Register) -> Bool {
  @paid_for[register] == @numbers[register].value
}

pub spec fn Registers.with_number(self, register: Register, number: Number) -> Registers {
  Registers { ..self, numbers: @numbers.with_item_at(register, number) }
}

pub spec fn Registers.reconstructed(self, register: Register) -> Registers {
  value = @numbers[register].value
  Registers {
    numbers: @numbers.with_item_at(register, exactly(value)),
    paid_for: @paid_for.with_item_at(register, some(value)),
    reconstructions: @reconstructions + if @is_paid(register) { 0 } else { 1 },
  }
}

spec fn Registers.after_reconstructing(
  self,
  instruction: Instruction,
  moduli: [Modulus],
) -> Registers {
  [a, b, c] = instruction.registers
  match instruction.op {
    :print | :tighten => @reconstructed(a)
    :xget => @reconstructed(b)
    :jlt | :jle => @reconstructed(a).reconstructed(b)
    :div | :mod => @reconstructed(b).reconstructed(c)
    :exdiv if @numbers[c].value != 0 and shares_factor(@numbers[c].value, moduli) =>
      @reconstructed(c).reconstructed(b)
    :exdiv => @reconstructed(c)
    else => self
  }
}

// What stays the same throughout a run.
pub spec data Setup {
  instructions: List<Instruction>,
  constants: List<Int>,
  moduli: List<Modulus>,
  lane_count: Int,
  // The product of the moduli.
  product: Int,
}

pub spec data Processor {
  setup: Setup,
  registers: Registers,
  indexes: [i32; register_count],
  cells: SpecMap<Int, Number>,
  // The number that was last inverted from each register.
  inverted: List<Int?>,
  at: Int,
  lane_cycles: Int,
} where inverted.size == register_count

pub spec type Stop =
  | out_of_steps
  | halted
  | printed(Int)
  | wants_input
  | out_of_range(bound: Int)
  | division_by_zero
  | bad_address(Int)
  | index_overflow
  | no_more_input
  | exceeds_cap
  | inexact

// After a single instruction, `out_of_steps` means that the run can go on.
pub spec data Outcome { state: Processor, stop: Stop = :out_of_steps }

pub spec fn Processor.is_at_start(self) -> Bool {
  @at == 0
    and @lane_cycles == 0
    and @registers.reconstructions == 0
    and @cells == SpecMap<Int, Number>()
    and every register in 0..register_count {
      @registers.numbers[register] == exactly(0)
        and @registers.paid_for[register] is none
        and @inverted[register] is none
        and @indexes[register] == 0
    }
}

pub spec fn Processor.run(self, max_steps: Int) -> Outcome {
  decreases max(max_steps, 0)

  if max_steps <= 0 { return Outcome { state: self } }
  outcome = @step()
  if outcome.stop is :out_of_steps { outcome.state.run(max_steps - 1) } else { outcome }
}

pub spec fn Processor.step(self) -> Outcome {
  opaque

  instruction = @setup.instructions.get(@at) else return @stop(:halted)
  @execute(instruction)
}

// An instruction pays for its reconstructions first, even if it goes on to trap.
pub spec fn Processor.execute(self, instruction: Instruction) -> Outcome {
  registers = @registers.after_reconstructing(instruction, @setup.moduli)
  Processor { ..self, registers }.carry_out(instruction)
}

// Completes an `input` instruction that names the register.
pub spec fn Processor.receive(self, register: Register, input: Int?) -> Outcome {
  value = input else return @stop(:no_more_input)
  @feed(register, value)
}

spec fn Processor.carry_out(self, instruction: Instruction) -> Outcome {
  [a, b, c] = instruction.registers
  (r, x, immediate) = (@registers.numbers, @indexes, instruction.immediate)
  match instruction.op {
    :halt => @jump_if(true, @setup.instructions.size)
    :set => @write(a, exactly(@setup.constants.get(immediate) else 0))
    :mov => @write(a, r[b])
    :add => @write(a, r[b].plus(r[c]))
    :sub => @write(a, r[b].minus(r[c]))
    :mul => @write(a, r[b].times(r[c]))
    :neg => @write(a, exactly(0).minus(r[b]))
    :load | :store if not is_address(x[b]) => @stop(:bad_address(x[b]))
    :load => @write(a, @cells.get(x[b]) else exactly(0))
    :store => Processor { ..self, cells: @cells.with_entry(x[b], r[a]) }.go_on()
    :input => @stop(:wants_input)
    :cap if size_of(r[a].value) > size_of(r[b].value) => @stop(:exceeds_cap)
    :cap => @write(a, r[a].capped(r[b]))
    :jmp => @jump_if(true, immediate)
    :jeq => @jump_if(r[a].value == r[b].value, immediate)
    :jne => @jump_if(r[a].value != r[b].value, immediate)
    :print => @go_on().state.stop(:printed(r[a].value))
    :jlt => @jump_if(r[a].value < r[b].value, immediate)
    :jle => @jump_if(r[a].value <= r[b].value, immediate)
    :div | :mod | :exdiv if r[c].value == 0 => @stop(:division_by_zero)
    :div => @feed(a, quotient(r[b].value, r[c].value))
    :mod => @feed(a, r[b].value - quotient(r[b].value, r[c].value) * r[c].value)
    :exdiv => @divide_exactly(a, r[b], c)
    :tighten => @go_on()
    :xget => @write_index(a, r[b].value)
    :xset => @write_index(a, immediate)
    :xadd => @write_index(a, x[b] + x[c])
    :xaddi => @write_index(a, x[b] + immediate)
    :xmul => @write_index(a, x[b] * x[c])
    :xjlt => @jump_if(x[a] < x[b], immediate)
  }
}

spec fn is_address(n: Int) -> Bool { 0 <= n < 1_048_576 }

spec fn Processor.stop(self, stop: Stop) -> Outcome { Outcome { state: self, stop } }

pub spec fn Processor.go_on(self) -> Outcome { @jump_if(false, 0) }

spec fn Processor.jump_if(self, is_taken: Bool, target: Int) -> Outcome {
  at = if is_taken { target } else { @at + 1 }
  Outcome { state: Processor { ..self, at, lane_cycles: @lane_cycles + 1 } }
}

spec fn Processor.write(self, register: Register, number: Number) -> Outcome {
  if 2 * number.bound >= @setup.product { return @stop(:out_of_range(number.bound)) }
  Processor { ..self, registers: @registers.with_number(register, number) }.go_on()
}

// A whole number takes a cycle for each lane, and not just one.
spec fn Processor.feed(self, register: Register, value: Int) -> Outcome {
  written = @write(register, exactly(value))
  if written.stop is not :out_of_steps { return written }
  Outcome { state: Processor { ..written.state, lane_cycles: @lane_cycles + @setup.lane_count } }
}

spec fn Processor.divide_exactly(self, to: Register, dividend: Number, from: Register) -> Outcome {
  require @registers.numbers[from].value != 0

  divisor = @registers.numbers[from].value
  answer = dividend.over(divisor)
  if answer.value * divisor != dividend.value { return @stop(:inexact) }
  if shares_factor(divisor, @setup.moduli) { return @feed(to, answer.value) }
  written = @write(to, answer)
  if written.stop is not :out_of_steps or @inverted[from] == divisor { return written }
  inverted = @inverted.with_item_at(from, some(divisor))
  Outcome { state: Processor { ..written.state, inverted, lane_cycles: @lane_cycles + 1 + 32 } }
}

spec fn Processor.write_index(self, register: Register, value: Int) -> Outcome {
  if not i32.min_value() <= value <= i32.max_value() { return @stop(:index_overflow) }
  var indexes = @indexes
  indexes[register] = i32(value)
  Processor { ..self, indexes }.go_on()
}
