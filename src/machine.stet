// Runs a program, and counts its cycles.
import big
import ./bank { Bank, Slot, zero_slot }
import ./bound { Bound }
import ./cycles { Cycles }
import ./moduli { Moduli, product_of, shares_factor }
import ./ideal { Number, Processor, Setup, Stop, exactly }
import ./program { Instruction, Program, Register, cell_count, register_count }
import ./trap { Trap }

const inversion_cycles = 32

// How many steps to ask of `run` at a time, when only its other pauses matter. Any large number
// would do.
pub const batch_steps = 1_000_000

// Why `run` returned.
pub type Pause = halted | printed(big.Integer) | wants_input | out_of_steps

pub type Machine {
  pub readonly program: Program,
  pub readonly bank: Bank,
  pub readonly indexes: [i32; register_count] = [0; register_count],
  // The instruction that's next, or the one that trapped.
  pub readonly at: Size = 0,
  pub readonly lane_cycles: Int = 0,
  constant_slots: List<Slot>,
  // A cell only gets a slot of its own when it's first stored to.
  cell_slots: List<Slot> = [],
  // The number at each address that's been stored to.
  cells: ProofOnly<SpecMap<Int, Number>> = proof_only(SpecMap<Int, Number>()),
  // The number that was last inverted from each register.
  inverted: List<big.Integer?> = List.filled(register_count, none),
}
  claim holds_constants(@bank.numbers, @constant_slots, @program.constants)
  claim holds_cells(@bank.numbers, @cell_slots, @cells, zero_slot + @constant_slots.size)
  claim @inverted.size == register_count and have_inverses(@inverted, @bank.moduli)
  claim every method { @lane_count() == (old self).lane_count() }

spec fn have_inverses(numbers: [big.Integer?], moduli: Moduli) -> Bool {
  every each in numbers {
    if each is some(number) { not shares_factor(number.value(), moduli.values) }
  }
}

spec fn values_of(numbers: [big.Integer?]) -> [Int?] {
  numbers.map(each => if each is some(number) { some(number.value()) } else { none })
}

// The constants have the slots that follow the zero slot.
spec fn holds_constants(numbers: [Number], slots: [Slot], constants: [big.Integer]) -> Bool {
  slots.size == constants.size
    and zero_slot + slots.size < numbers.size
    and every at, slot in slots {
      slot == zero_slot + 1 + at and numbers[slot] == exactly(constants[at].value())
    }
}

// Each cell that's been stored to has a slot to itself, after those that are reserved.
spec fn holds_cells(
  numbers: [Number],
  slots: [Slot],
  cells: SpecMap<Int, Number>,
  reserved: Int,
) -> Bool {
  (every address in slots.size..cell_count { not cells.has(address) })
    and every address, slot in slots {
      if slot == zero_slot {
        not cells.has(address)
      } else {
        reserved < slot < numbers.size
          and cells.get(address) == numbers[slot]
          and every earlier in 0..address { slots[earlier] != slot }
      }
    }
}

// The ideal processor that the machine stands for.
pub spec fn Machine.ideal(self) -> Processor {
  Processor {
    setup: setup_of(@program, @bank.moduli),
    registers: @bank.registers(),
    indexes: @indexes,
    cells: @cells,
    inverted: values_of(@inverted),
    at: @at,
    lane_cycles: @lane_cycles,
  }
}

spec fn setup_of(program: Program, moduli: Moduli) -> Setup {
  Setup {
    instructions: program.instructions,
    constants: program.constants.map(constant => constant.value()),
    moduli: moduli.values,
    lane_count: moduli.values.size,
    product: product_of(moduli.values),
  }
}

spec fn Pause.ideal(self) -> Stop {
  match self {
    :halted => :halted
    :printed(number) => :printed(number.value())
    :wants_input => :wants_input
    :out_of_steps => :out_of_steps
  }
}

pub fn Machine.new(take program: Program, take moduli: Moduli) -> Machine {
  claim result.ideal().setup == setup_of(program, moduli) and result.ideal().is_at_start()

  var bank = Bank(moduli), constant_slots = List<Slot>()
  for done, constant in program.constants {
    invariant bank.numbers.size == zero_slot + 1 + done

    constant_slots.push(bank.allocate(constant))
  }

  Machine { program, bank, constant_slots }
}

pub fn Machine.cycles(self) -> Cycles {
  claim result.lane_work == @ideal().lane_cycles
  claim result.reconstructions == @ideal().registers.reconstructions
  claim result.lane_count == @ideal().setup.lane_count

  Cycles {
    lane_work: @lane_cycles,
    reconstructions: @bank.reconstructions,
    lane_count: @lane_count(),
  }
}

// Runs until the program halts, prints or wants input, or for `max_steps` instructions.
pub fn Machine.run(edit self, max_steps: Size) -> Pause fails Trap {
  // The exceptions are where a count could overflow: of cycles, reconstructions, slots or a bound's
  // bits. The recursion is big's, in dividing.
  claim never panics except [
    Machine.complete,
    Machine.charge,
    Bank.reconstruct,
    Bank.allocate,
    Bound.times,
    bound.round_up,
    "deep recursion",
  ]

  spec outcome = (old self).ideal().run(max_steps)
  claim identical(@ideal(), outcome.state)
  claim if succeeds { result.ideal() == outcome.stop }
  claim if fails Trap(trap) { trap.ideal() == outcome.stop }

  // This is for speed. A function with only one call is inlined, and in the loop of `run_steps`,
  // `Bank.cap` and `divide_exactly` would be so much code that the lanes' loops weren't unrolled.
  // That slows Bird's determinant by up to a tenth. A second copy of `step` gives each two calls.
  if max_steps == 1 { @run_one_step() } else { @run_steps(max_steps) }
}

simd fn Machine.run_one_step(edit self) -> Pause { @step() }

simd fn Machine.run_steps(edit self, max_steps: Size) -> Pause {
  spec outcome = (old self).ideal().run(max_steps)
  claim identical(@ideal(), outcome.state)
  claim if succeeds { result.ideal() == outcome.stop }
  claim if fails Trap(trap) { trap.ideal() == outcome.stop }

  for done in 0..max_steps {
    invariant identical(@ideal().run(max_steps - done), outcome)

    pause = @step()
    if pause is not :out_of_steps { return pause }
  }

  :out_of_steps
}

// Completes the `input` instruction at which `run` paused. Pass none if the input has ended.
pub fn Machine.give_input(edit self, number: big.Integer?) fails Trap {
  spec register = old @program.instructions[@at].registers[0]
  spec outcome =
    (old self).ideal().receive(register, if number is some(n) { some(n.value()) } else { none })
  claim identical(@ideal(), outcome.state)
  claim if succeeds { outcome.stop is :out_of_steps }
  claim if fails Trap(trap) { trap.ideal() == outcome.stop }

  instruction = @program.instructions[@at]
  if instruction.op is not :input { panic("the machine isn't waiting for input") }
  @assign(instruction.registers[0], number else fail Trap.no_more_input)
  @complete(@at + 1)
}

// Runs one instruction. The run can go on if this returns `out_of_steps`.
inline fn Machine.step(edit self) -> Pause {
  spec outcome = (old self).ideal().step()
  claim identical(@ideal(), outcome.state)
  claim if succeeds { result.ideal() == outcome.stop }
  claim if fails Trap(trap) { trap.ideal() == outcome.stop }

  proof unfold @ideal().step()
  instruction = @program.instructions.get(@at) else return :halted
  [a, b, c] = instruction.registers
  immediate = instruction.immediate
  var next = @at + 1
  match instruction.op {
    :halt => next = @program.instructions.size
    :set => @bank.move(a, @constant_slots[immediate])
    :mov => @bank.move(a, b)
    :add => @bank.add(a, b, c)
    :sub => @bank.subtract(a, b, c)
    :mul => @bank.multiply(a, b, c)
    :neg => @bank.subtract(a, zero_slot, b)
    :load => @bank.move(a, @slot_to_load(@indexes[b]))
    :store => @store(@indexes[b], a)
    :input => return :wants_input
    :cap => if not @bank.cap(a, b) { fail Trap.exceeds_cap }
    :jmp => next = immediate
    :jeq => if @bank.is_equal(a, b) { next = immediate }
    :jne => if not @bank.is_equal(a, b) { next = immediate }
    :print => {
      number = @bank.whole_number(a)
      @complete(next)
      return :printed(number)
    }
    :jlt => if @bank.compare(a, b) < 0 { next = immediate }
    :jle => if @bank.compare(a, b) <= 0 { next = immediate }
    :div => @assign(a, @divide(b, c).quotient)
    :mod => @assign(a, @divide(b, c).remainder)
    :exdiv => @divide_exactly(a, b, c)
    :tighten => @bank.reconstruct(a)
    :xget => @indexes[a] = to_index(@bank.whole_number(b).to_int() else fail Trap.index_overflow)
    :xset => @indexes[a] = i32(immediate)
    :xadd => @indexes[a] = to_index(Int(@indexes[b]) + @indexes[c])
    :xaddi => @indexes[a] = to_index(@indexes[b] + immediate)
    :xmul => @indexes[a] = to_index(Int(@indexes[b]) * @indexes[c])
    :xjlt => if @indexes[a] < @indexes[b] { next = immediate }
  }

  @complete(next)
  :out_of_steps
}

// Each instruction that completes takes a lane cycle.
inline fn Machine.complete(edit self, next: Size) {
  @at = next
  @lane_cycles += 1
}

// A whole number is fed into the lanes a word at a time, so it takes one cycle for each lane. The
// first of those is the instruction's own.
fn Machine.assign(edit self, to: Register, number: big.Integer) {
  @bank.assign(to, number)
  @charge(@lane_count() - 1)
}

// Counts lane cycles that an instruction takes beyond its first.
fn Machine.charge(edit self, cycles: Size) { @lane_cycles += cycles }

fn Machine.divide(edit self, a: Register, b: Register) -> big.Division {
  @bank.divide(a, b) else fail Trap.division_by_zero
}

// The hardware would multiply each lane by the divisor's inverse. The emulator has to divide the
// whole numbers anyway, to check the promise, and their quotient has the same remainders.
fn Machine.divide_exactly(edit self, to: Register, a: Register, b: Register) {
  spec outcome = (old self).ideal().execute(Instruction { op: :exdiv, registers: [to, a, b] })
  claim if succeeds {
    identical(@ideal().go_on(), outcome)
  } else {
    identical(@ideal(), outcome.state)
  }

  claim if fails Trap(trap) { trap.ideal() == outcome.stop }

  divisor = @bank.whole_number(b)
  if divisor.is_zero() { fail Trap.division_by_zero }
  is_inverted = @inverted[b] is some(last) and last.compare(divisor) == 0
  can_invert = is_inverted or @bank.can_invert(b)
  if not can_invert { @bank.reconstruct(a) }

  answer = @bank.exact_quotient(a, divisor) else fail Trap.inexact
  if not can_invert { return @assign(to, answer.value) }

  @bank.assign_within(to, answer.value, answer.bound)
  if not is_inverted {
    @inverted[b] = divisor
    @charge(inversion_cycles)
  }
}

// A cell holds 0 until it's stored to.
inline fn Machine.slot_to_load(self, address: i32) -> Slot {
  if not 0 <= address < cell_count { fail Trap.bad_address(address) }
  if address < @cell_slots.size { @cell_slots[address] } else { zero_slot }
}

inline fn Machine.store(edit self, address: i32, from: Register) {
  spec before = (old self).ideal()
  claim succeeds == (0 <= address < cell_count)
  claim if succeeds {
    identical(@ideal(), Processor {
      ..before,
      cells: before.cells.with_entry(address, before.registers.numbers[from]),
    })
  }

  claim if fails {
    fails Trap.bad_address(address) and identical(@ideal(), before)
  }

  if @slot_to_load(address) == zero_slot {
    @cell_slots.grow_to(address + 1, zero_slot)
    @cell_slots[address] = @bank.allocate(big.Integer.from_int(0))
  }

  @bank.move(@cell_slots[address], from)
  @cells = proof_only(@cells.with_entry(address, @bank.numbers[from]))
}

pub fn Machine.lane_count(self) -> Size { @bank.moduli.values.size }

inline fn to_index(n: Int) -> i32 { i32.of(n) else fail Trap.index_overflow }
