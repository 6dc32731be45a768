// Compares the machine, after each instruction, with a slow model that keeps whole numbers. The
// model has its own code for every rule, apart from the machine's and from that in ideal.stet.
import big { Integer }
import random { Rng }
import ./bound { Bound }
import ./helpers { program_of }
import ./lanes { max_modulus }
import ./machine { Machine }
import ./moduli { Moduli, Modulus }
import ./program { Op, Register }
import ./trap { Trap }

// An instruction, which only uses the fields that its operands call for.
data Line { op: Op, registers: [Register; 3], word: i32, constant: Integer, target: u8 }

fn source_of(line: Line, line_count: Size) -> Text {
  operands = List.filled_by(line.op.operands.size, position => match line.op.operands[position] {
    :number => "r{line.registers[position]}"
    :index => "x{line.registers[position]}"
    :word => "{line.word}"
    :constant => "{line.constant}"
    :target => "{target_of(line, line_count)}"
  })

  "{line.op.name} {operands.join(", ")}"
}

fn target_of(line: Line, line_count: Size) -> Size { Int(line.target) % (line_count + 1) }

// `unrounded` is what the bound would be if it were never rounded.
data Number { value: Integer, bound: Integer, unrounded: Integer }

const zero = exactly(Integer.from_int(0))

fn exactly(value: Integer) -> Number {
  Number { value, bound: to_31_bits(value.abs()), unrounded: value.abs() }
}

fn to_31_bits(size: Integer) -> Integer {
  excess = max(size.magnitude.bit_length() - 31, 0)
  size.neg().shr(excess).shl(excess).neg()
}

fn Number.neg(self) -> Number { Number { ..self, value: @value.neg() } }

fn Number.add(self, other: Number) -> Number {
  bound = to_31_bits(@bound.add(other.bound))
  Number { value: @value.add(other.value), bound, unrounded: @unrounded.add(other.unrounded) }
}

fn Number.mul(self, other: Number) -> Number {
  bound = to_31_bits(@bound.mul(other.bound))
  Number { value: @value.mul(other.value), bound, unrounded: @unrounded.mul(other.unrounded) }
}

type Model {
  lane_count: Size,
  product: Integer,
  input: List<Integer>,
  registers: List<Number> = List.filled(16, zero),
  indexes: [i32; 16] = [0; 16],
  cells: Map<Int, Number> = Map(),
  paid_for: List<Integer?> = List.filled(16, none),
  inverted: List<Integer?> = List.filled(16, none),
  at: Size = 0,
  lane_cycles: Int = 0,
  reconstructions: Int = 0,
  peak: Integer = Integer.from_int(0),
  printed: List<Integer> = [],
}

fn Model.new(moduli: [Modulus], input: [Integer]) -> Model {
  var product = Integer.from_int(1)
  for modulus in moduli { product = product.mul_int(modulus) }
  Model { lane_count: moduli.size, product, input: input.reversed() }
}

fn Model.whole(edit self, register: Register) -> Integer {
  value = @registers[register].value
  if @paid_for[register] != value { @reconstructions += 1 }
  @paid_for[register] = value
  @registers[register] = exactly(value)
  value
}

// Whether a bound is more than half of the moduli's product, or exactly half.
fn Model.is_beyond(self, bound: Integer) -> Bool { bound.mul_int(2).compare(@product) >= 0 }

fn Model.write(edit self, register: Register, take number: Number) {
  // Rounding only brings a trap forward within a millionth of the range's end, and never delays it.
  expect number.bound.compare(number.unrounded) >= 0
  if @is_beyond(number.bound) {
    expect @is_beyond(number.unrounded.add(number.unrounded.shr(20)))
    limit = Bound.at_most(@product.sub_int(1).shr(1).magnitude)
    fail Trap.out_of_range(Bound.at_least(number.bound.magnitude), limit)
  }

  if number.bound.compare(@peak) > 0 { @peak = number.bound }
  @registers[register] = number
}

fn Model.feed(edit self, register: Register, value: Integer) {
  @write(register, exactly(value))
  @lane_cycles += @lane_count - 1
}

fn Model.divide_exactly(edit self, to: Register, a: Register, b: Register) {
  divisor = @whole(b)
  if divisor.is_zero() { fail Trap.division_by_zero }
  is_shared = @shares_factor(divisor)
  if is_shared { _ = @whole(a) }
  value = truncated(@registers[a].value, divisor)
  if value.mul(divisor) != @registers[a].value { fail Trap.inexact }
  if is_shared { return @feed(to, value) }

  // The rule divides the bound that the register has, so `unrounded` starts again from that.
  unrounded = truncated(@registers[a].bound, divisor.abs())
  @write(to, Number { value, bound: to_31_bits(unrounded), unrounded })
  if @inverted[b] != divisor { @lane_cycles += 32 }
  @inverted[b] = divisor
}

fn Model.shares_factor(self, n: Integer) -> Bool {
  n.magnitude.gcd(@product.magnitude).to_u64() != 1
}

fn truncated(a: Integer, b: Integer) -> Integer {
  a.div_rem_truncated(b)?.quotient else panic("the divisor isn't 0")
}

fn Model.cap(edit self, register: Register, cap: Number) {
  edit number = @registers[register]
  if number.value.abs().compare(cap.value.abs()) > 0 { fail Trap.exceeds_cap }
  number.bound = smaller(number.bound, cap.bound)
  number.unrounded = smaller(number.unrounded, cap.unrounded)
}

fn smaller(a: Integer, b: Integer) -> Integer {
  if a.compare(b) <= 0 { a } else { b }
}

fn Model.address(self, index: Register) -> Int {
  if not 0 <= @indexes[index] <= 1_048_575 { fail Trap.bad_address(@indexes[index]) }
  @indexes[index]
}

fn as_index(n: Int?) -> i32 {
  i32.of(n else fail Trap.index_overflow) else fail Trap.index_overflow
}

fn Model.step(edit self, line: Line, line_count: Size) fails Trap {
  [a, b, c] = line.registers
  (r, x) = (@registers, @indexes)
  var jumps = false
  match line.op {
    :halt => @at = line_count - 1
    :set => @write(a, exactly(line.constant))
    :mov => @write(a, r[b])
    :neg => @write(a, r[b].neg())
    :add => @write(a, r[b].add(r[c]))
    :sub => @write(a, r[b].add(r[c].neg()))
    :mul => @write(a, r[b].mul(r[c]))
    :load => @write(a, @cells.get(@address(b)) else zero)
    :store => @cells[@address(b)] = r[a]
    :input => {
      value = @input.pop() else fail Trap.no_more_input
      @feed(a, value)
    }
    :cap => @cap(a, r[b])
    :jmp => jumps = true
    :jeq => jumps = r[a].value == r[b].value
    :jne => jumps = r[a].value != r[b].value
    :print => {
      value = @whole(a)
      @printed.push(value)
    }
    :jlt | :jle => {
      left = @whole(a)
      order = left.compare(@whole(b))
      jumps = order < 0 or (order == 0 and line.op is :jle)
    }
    :div | :mod => {
      dividend = @whole(b)
      answer = dividend.div_rem_floor(@whole(c)) else fail Trap.division_by_zero
      @feed(a, if line.op is :div { answer.quotient } else { answer.remainder })
    }
    :exdiv => @divide_exactly(a, b, c)
    :tighten => _ = @whole(a)
    :xget => @indexes[a] = as_index(@whole(b).to_int())
    :xset => @indexes[a] = line.word
    :xadd => @indexes[a] = as_index(Int(x[b]) + x[c])
    :xaddi => @indexes[a] = as_index(Int(x[b]) + line.word)
    :xmul => @indexes[a] = as_index(Int(x[b]) * x[c])
    :xjlt => jumps = x[a] < x[b]
  }

  @at = if jumps { target_of(line, line_count) } else { @at + 1 }
  @lane_cycles += 1
}

fn Model.try_step(edit self, line: Line, line_count: Size) -> Trap? {
  @step(line, line_count) catch trap { return trap }
  none
}

data Trial { lines: List<Line>, moduli: List<Modulus>, input: List<Integer> }

// The emulator, with the input that it hasn't read and all that it has printed.
type Session { emulator: Machine, input: List<Integer>, printed: List<Integer> = [] }

fn Session.new(trial: Trial) -> Session {
  source = trial.lines.map(line => source_of(line, trial.lines.size)).join("\n")
  emulator = Machine(program_of(source), Moduli(trial.moduli))
  Session { emulator, input: trial.input.reversed() }
}

fn Session.run(edit self, max_steps: Size) -> Trap? {
  {
    match @emulator.run(max_steps) {
      :printed(number) => @printed.push(number)
      :wants_input => @emulator.give_input(@input.pop())
      :halted | :out_of_steps => {}
    }
  } catch trap {
    return trap
  }

  none
}

fn Session.expect_like(self, model: Model, register: Register) {
  bank = @emulator.bank
  expect @printed == model.printed
  expect @emulator.at == model.at and @emulator.indexes == model.indexes
  expect @emulator.lane_cycles == model.lane_cycles
  expect bank.reconstructions == model.reconstructions
  expect @emulator.cycles().reconstruction_work().to_int()
    == model.reconstructions * model.lane_count.pow(2)
  expect bank.peak == Bound.at_least(model.peak.magnitude)
  expect bank.bounds[..16] == model.registers.map(each => Bound.at_least(each.bound.magnitude))
  for lane, remainder in bank.remainders(register) {
    division =
      model.registers[register].value.div_rem_floor(Integer.from_int(bank.moduli.values[lane]))
    expect division?.remainder == Integer.from_int(remainder)
  }
}

table kind_of(trap: Trap) -> Str {
  :out_of_range(..) => "range"
  :division_by_zero => "division"
  :bad_address(_)   => "address"
  :index_overflow   => "index"
  :no_more_input    => "input"
  :exceeds_cap      => "cap"
  :inexact          => "inexact"
}

// Names a promise that was kept, unless its numbers make it trivial.
fn kind_of_promise(line: Line, before: Model, after: Model) -> Str? {
  [a, _, c] = line.registers
  (written, divisor) = (after.registers[a], before.registers[c].value)
  if written.value.magnitude.bit_length() < 2 { return none }
  if line.op is :cap and written.bound != before.registers[a].bound { return "lower bound" }
  if line.op is not :exdiv or divisor.magnitude.bit_length() < 2 { return none }
  if before.shares_factor(divisor) { return "shared factor" }
  if before.inverted[c] == divisor { "old inverse" } else { "new inverse" }
}

// Runs the machine and the model until they stop, or for 400 steps. Returns a word for each thing
// that happened.
fn check(trial: Trial) -> Set<Text> {
  var session = Session(trial), model = Model(trial.moduli, trial.input)
  var trap: Trap? = none, seen = Set<Text>()
  for _ in 0..400 {
    at = model.at
    line = trial.lines.get(at) else break
    before = copy model
    trap = model.try_step(line, trial.lines.size)
    expect session.run(1) == trap
    session.expect_like(model, line.registers[0])
    if trap is some(reason) {
      seen.add(kind_of(reason))
      break
    }

    way = if model.at == at + 1 { "on" } else if model.at > at { "ahead" } else { "back" }
    seen.add("{line.op.name} {way}")
    if kind_of_promise(line, before, model) is some(kind) { seen.add(kind) }
  }

  // A run that stops comes to the same end if it isn't paused after each instruction.
  if trap is not none or model.at == trial.lines.size {
    var unpaused = Session(trial), ending: Trap? = none
    while ending is none and unpaused.emulator.at < trial.lines.size { ending = unpaused.run(1000) }
    expect ending == trap
    for register in 0..16 { unpaused.expect_like(model, u8(register)) }
  }

  seen
}

const chosen_moduli: List<List<Modulus>> = [
  [2],
  [3, 5, 7],
  [255, 256, 257],
  [2_147_483_645, 2_147_483_646, 2_147_483_647],
  [7, 2_147_483_629, 9, 65_537, 2, 11, 2_147_483_587, 13, 2_147_483_647, 25, 2_147_483_579],
]

// Draws up to 26 moduli of any size, which is a little more than three groups of lanes.
fn draw_moduli(edit rng: Rng) -> List<Modulus> {
  if rng.below(3) == 0 { return chosen_moduli[rng.below(chosen_moduli.size)] }
  var moduli = List<Modulus>()
  for _ in 0..1 + rng.below(26) {
    offset = rng.below(1 << (1 + rng.below(30)))
    var modulus = if rng.below(2) == 0 { 2 + offset } else { max_modulus - offset }
    while moduli.any(earlier => earlier.gcd(modulus) > 1) { modulus = 2 + rng.below(1 << 30) }
    moduli.push(modulus)
  }

  moduli
}

// Favors tiny numbers, and those at the end of the range that some of the first lanes have.
fn draw_number(edit rng: Rng, moduli: [Modulus]) -> Integer {
  reach = Model(moduli[..1 + rng.below(moduli.size)], []).product.shr(1)
  size = match rng.below(5) {
    0 => Integer.from_int(rng.below(4))
    1 => Integer.from_int(rng.below(1 << (1 + rng.below(62))))
    2 => reach.add_int(rng.below(3) - 1)
    3 => reach.sub(reach.shr(31 - rng.below(3)))
    else => reach.shr(rng.below(reach.magnitude.bit_length()))
  }

  if rng.below(2) == 0 { size } else { size.neg() }
}

const edge_words: [i32] = [-1, 1_048_575, 1_048_576, 46_341, i32.min_value(), i32.max_value()]

fn draw_line(edit rng: Rng, ops: [Op], moduli: [Modulus], pool: [Register]) -> Line {
  var registers: [Register; 3] = [0; 3]
  for edit register in registers { register = pool[rng.below(pool.size)] }
  Line {
    op: ops[rng.below(ops.size)],
    registers,
    word: if rng.below(4) == 0 {
      edge_words[rng.below(edge_words.size)]
    } else {
      i32(rng.below(4))
    },
    constant: draw_number(edit rng, moduli),
    target: u8(rng.below(256)),
  }
}

// Programs that are drawn blindly mostly work on zeros, trap early or never stop. So this draws
// each line when the model first gets there, and draws again if the run would stop too
// soon.
fn draw_trial(seed: u64, ops: [Op] = Op.all) -> Trial {
  var rng = random.new(seed), lines: List<Line?> = List.filled(100, none)
  moduli = draw_moduli(edit rng)
  input = List.filled_by(rng.below(8), _ => draw_number(edit rng, moduli))

  // With only a few of the registers in a program, its instructions often use the same ones.
  pool: List<Register> = List.filled_by(2 + rng.below(6), _ => u8(rng.below(16)))
  var model = Model(moduli, input), kept = 0, previous: [Register; 3] = [0; 3]
  while kept < 80 {
    var line = draw_line(edit rng, ops, moduli, pool), next = copy model
    if kept < pool.size { line = Line { ..line, op: :set, registers: [pool[kept]; 3] } }

    // This often divides a product by its factor, or divides by the same register again.
    if line.op is :exdiv and rng.below(2) == 0 {
      line.registers = [line.registers[0], previous[rng.below(2)], previous[2]]
    }

    lines[model.at] = line
    if reaches_a_new_line(edit next, lines) {
      model = next
      previous = line.registers
      kept += 1
    } else if kept >= 60 {
      break
    }
  }

  halt = Line { op: :halt, registers: [0; 3], word: 0, constant: zero.value, target: 0 }
  Trial { lines: lines.map(line => line else halt), moduli, input }
}

fn reaches_a_new_line(edit model: Model, lines: [Line?]) -> Bool {
  for _ in 0..30 {
    line = lines[model.at] else return true
    if model.try_step(line, lines.size) is not none or model.at == lines.size { break }
  }

  false
}

test "any program prints, costs and traps as the model says" (
  lines: List<Line>,
  input: List<Integer>,
  seed: u64,
) {
  set_time_limit(120s)
  var rng = random.new(seed)
  _ = check(Trial { lines, moduli: draw_moduli(edit rng), input })
}

test "long runs that stay in range do too" (seed: u64) {
  set_time_limit(120s)
  _ = check(draw_trial(seed))
}

test "the long runs reach every instruction and every trap, and jump both ways" {
  set_time_limit(120s)
  var seen = Set<Text>()
  for seed in 0..100 { seen.add_all(check(draw_trial(u64(seed)))) }
  for op in Op.all {
    expect seen.has("{op.name} {if op is :halt | :jmp { "ahead" } else { "on" }}")
    if op.operands.has(:target) {
      expect seen.has("{op.name} ahead") and seen.has("{op.name} back")
    }
  }

  for trap in ["range", "division", "address", "index", "input", "cap", "inexact"] {
    expect seen.has(trap)
  }
}

// Among all the instructions, promises are too far apart to affect each other much.
const promising_ops: [Op] = [:set, :set, :set, :sub, :mul, :mul, :tighten, :cap, :exdiv, :exdiv]

test "runs that are full of promises agree with the model too" (seed: u64) {
  set_time_limit(120s)
  _ = check(draw_trial(seed, promising_ops))
}

test "those runs keep and break each kind of promise" {
  set_time_limit(120s)
  var seen = Set<Text>()
  for seed in 0..300 { seen.add_all(check(draw_trial(u64(seed), promising_ops))) }
  for kind in ["lower bound", "shared factor", "old inverse", "new inverse", "cap", "inexact"] {
    expect seen.has(kind)
  }
}
