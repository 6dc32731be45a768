// Compares the machine with a plain one, which keeps whole numbers and exact bounds.
import big { Integer }
import random
import ./assembler
import ./machine { Machine }
import ./moduli { Moduli, Modulus }
import ./program { Program }

// With only four registers and cells, steps often use the same ones.
type Place = Int where 0 <= it < 4

type Step =
  | set(Place, Int)
  | mov(Place, Place)
  | neg(Place, Place)
  | add(Place, Place, Place)
  | sub(Place, Place, Place)
  | mul(Place, Place, Place)
  | div(Place, Place, Place)
  | mod(Place, Place, Place)
  | load(Place, Place)
  | store(Place, Place)
  | jlt(Place, Place)
  | jeq(Place, Place)
  | tighten(Place)
  | print(Place)

table Hardware | moduli: [Modulus] {
  tiny         | [3, 5, 7]
  even         | [255, 256, 257]
  wide         | [2_147_483_645, 2_147_483_646, 2_147_483_647]
  many         | [7, 2_147_483_629, 9, 65_537, 2, 11, 2_147_483_587, 13, 2_147_483_647, 25, 2_147_483_579]
}

// Index register n holds n. A jump that's taken skips a print.
fn source_of(step: Step, label: Text) -> Text {
  match step {
    :set(to, n) => "set r{to}, {n}"
    :mov(to, a) => "mov r{to}, r{a}"
    :neg(to, a) => "neg r{to}, r{a}"
    :add(to, a, b) => "add r{to}, r{a}, r{b}"
    :sub(to, a, b) => "sub r{to}, r{a}, r{b}"
    :mul(to, a, b) => "mul r{to}, r{a}, r{b}"
    :div(to, a, b) => "div r{to}, r{a}, r{b}"
    :mod(to, a, b) => "mod r{to}, r{a}, r{b}"
    :load(to, cell) => "load r{to}, x{cell}"
    :store(a, cell) => "store r{a}, x{cell}"
    :jlt(a, b) => "jlt r{a}, r{b}, {label}\nprint r{a}\n{label}:"
    :jeq(a, b) => "jeq r{a}, r{b}, {label}\nprint r{a}\n{label}:"
    :tighten(a) => "tighten r{a}"
    :print(a) => "print r{a}"
  }
}

data Number { value: Integer, bound: Integer }

fn exactly(value: Integer) -> Number { Number { value, bound: value.abs() } }

type Model {
  registers: List<Number> = List.filled(4, exactly(Integer.from_int(0))),
  cells: List<Number> = List.filled(4, exactly(Integer.from_int(0))),
  paid_for: List<Integer?> = List.filled(4, none),
  reconstructions: Int = 0,
  printed: List<Integer> = [],
  peak: Integer = Integer.from_int(0),
  divided_by_zero: Bool = false,
}

fn Model.whole(edit self, register: Place) -> Integer {
  value = @registers[register].value
  if @paid_for[register] != value { @reconstructions += 1 }
  @paid_for[register] = value
  @registers[register] = exactly(value)
  value
}

fn Model.write(edit self, register: Place, take number: Number) {
  if number.bound.compare(@peak) > 0 { @peak = number.bound }
  @registers[register] = number
}

fn Model.print(edit self, register: Place) {
  value = @whole(register)
  @printed.push(value)
}

fn Model.apply(edit self, step: Step) {
  r = @registers
  match step {
    :set(to, n) => @write(to, exactly(Integer.from_int(n)))
    :mov(to, a) => @write(to, r[a])
    :neg(to, a) => @write(to, Number { value: r[a].value.neg(), bound: r[a].bound })
    :add(to, a, b) =>
      @write(to, Number { value: r[a].value.add(r[b].value), bound: r[a].bound.add(r[b].bound) })
    :sub(to, a, b) =>
      @write(to, Number { value: r[a].value.sub(r[b].value), bound: r[a].bound.add(r[b].bound) })
    :mul(to, a, b) =>
      @write(to, Number { value: r[a].value.mul(r[b].value), bound: r[a].bound.mul(r[b].bound) })
    :div(to, a, b) | :mod(to, a, b) => {
      dividend = @whole(a)
      match dividend.div_rem_floor(@whole(b)) {
        some(answer) =>
          @write(to, exactly(if step is :div(..) { answer.quotient } else { answer.remainder }))
        none => @divided_by_zero = true
      }
    }
    :load(to, cell) => @write(to, @cells[cell])
    :store(a, cell) => @cells[cell] = r[a]
    :jlt(a, b) => {
      left = @whole(a)
      if left.compare(@whole(b)) >= 0 { @print(a) }
    }
    :jeq(a, b) => if r[a].value != r[b].value { @print(a) }
    :tighten(a) => _ = @whole(a)
    :print(a) => @print(a)
  }
}

// Whether a bound is more than half of the moduli's product, or exactly half.
fn is_beyond(bound: Integer, hardware: Hardware) -> Bool {
  var product = Integer.from_int(1)
  for modulus in hardware.moduli { product = product.mul_int(modulus) }
  bound.mul_int(2).compare(product) >= 0
}

// Runs the steps on both machines, as far as the first trap.
fn check_steps(steps: [Step], hardware: Hardware) {
  var source = "xset x1, 1\nxset x2, 2\nxset x3, 3\n"
  for index, step in steps { source.add("{source_of(step, "after_{index}")}\n") }
  var emulator = Machine(Program.decode(assembler.assemble(source)), Moduli(hardware.moduli))
  var printed = List<Integer>(), trap: machine.Trap? = none
  {
    while emulator.run(1000) is :printed(number) { printed.push(number) }
  } catch reason {
    trap = reason
  }

  // The machine rounds its bounds up, so it may also trap within a millionth of the range's end.
  var model = Model {}
  for step in steps {
    model.apply(step)
    is_near_the_end = is_beyond(model.peak.add(model.peak.shr(20)), hardware)
    if model.divided_by_zero or is_beyond(model.peak, hardware) { break }
    if is_near_the_end
        and trap is some(:out_of_range(..))
        and model.printed == printed
        and model.reconstructions == emulator.bank.reconstructions {
      return
    }
  }

  expect printed == model.printed
  expect emulator.bank.reconstructions == model.reconstructions
  expect (trap is some(:division_by_zero)) == model.divided_by_zero
  expect (trap is some(:out_of_range(..))) == is_beyond(model.peak, hardware)
}

test "any steps print, cost and trap as the plain machine says" (
  steps: List<Step>,
  hardware: Hardware,
) {
  set_time_limit(120s)
  check_steps(steps + [:print(0), :print(1), :print(2), :print(3)], hardware)
}

// Generated steps mostly work on zeros, or trap early. These start from other numbers, and leave
// out the steps that would trap, apart from the last few.
test "long runs that stay in range do too" (seed: u64, hardware: Hardware) {
  set_time_limit(120s)
  var rng = random.new(seed), steps = List<Step>(), model = Model {}
  for turn in 0..70 {
    (to, a, b) = (rng.below(4), rng.below(4), rng.below(4))
    n = rng.below(1 << (1 + rng.below(62))) * (1 - 2 * rng.below(2))
    choices: List<Step> = [
      :set(to, n),
      :set(to, n % 9),
      :mov(to, a),
      :neg(to, a),
      :add(to, a, b),
      :sub(to, a, b),
      :mul(to, a, b),
      :mul(to, a, b),
      :div(to, a, b),
      :mod(to, a, b),
      :load(to, a),
      :store(a, b),
      :jlt(a, b),
      :jeq(a, b),
      :tighten(a),
      :print(a),
    ]

    step = if turn < 4 { Step.set(turn, n % 50) } else { choices[rng.below(choices.size)] }
    var next = copy model
    next.apply(step)
    if turn < 67 and (next.divided_by_zero or is_beyond(next.peak, hardware)) { continue }
    steps.push(step)
    model = next
  }

  check_steps(steps, hardware)
}
