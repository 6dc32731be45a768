// Every number that the machine holds, as its remainders and a bound on its size.
//
// The registers are the first slots. Constants and memory cells get slots after those.
part proofs/slots

import big
import ./bound { Bound, rounds_within }
import ./lanes { Block, Group, group_size }
import ./moduli { Moduli, shares_factor }
import ./ideal { Number, Registers, exactly, quotient, size_of }
import ./program { Register, register_count }
import ./residues { Unbounded, residue }
import ./trap { Trap }

pub type Slot = u32

// Nothing writes to this slot.
pub const zero_slot: Slot = register_count

pub data Quotient { value: big.Integer, bound: Bound }

// A register's last reconstruction. It's only used while the register has the same remainders, so
// no instruction has to remember to clear it.
type Latch { remainders: List<Block>, value: big.Integer, bound: Bound }

pub type Bank {
  pub readonly moduli: Moduli,
  // Each slot has one block for each group of lanes.
  blocks: List<Block>,
  pub readonly bounds: List<Bound>,
  // The largest bound that any result has had.
  pub readonly peak: Bound,
  latches: List<Latch>,
  pub readonly reconstructions: Int,
  // The true integer that each slot stands for.
  pub readonly numbers: ProofOnly<List<Number>>,
}
  claim @bounds.size > zero_slot and @latches.size == register_count
  claim @blocks.size == @bounds.size * @moduli.groups.size and @numbers.size == @bounds.size
  claim @peak.value() <= @moduli.limit().value()
  claim @numbers[zero_slot] == exactly(0)

  // Each slot has its number's remainders, and a bound that covers the number.
  claim every slot, number in @numbers { slot_holds(@moduli, @blocks, slot, number.value) }
  claim every slot, number in @numbers {
    @bounds[slot].value() == number.bound and @bounds[slot].covers(number.value)
  }

  // No register ever holds a number that might have wrapped around.
  claim every register in 0..register_count { @moduli.has_room_for(@bounds[register].value()) }
  claim every latch in @latches { latch.remainders.is_empty() or is_sound(latch, @moduli) }

  // A register that's been paid for stays so until its remainders change.
  claim every method {
    every register: Register {
      if (old self).is_latched(register)
          and @blocks_of(register) == (old self).blocks_of(register) {
        @is_latched(register)
      }
    }
  }

  claim every method {
    identical(@moduli, old @moduli) and @numbers.size >= old @numbers.size
  }

spec fn slot_holds(moduli: Moduli, blocks: [Block], slot: Int, number: Int) -> Bool {
  opaque

  width = moduli.groups.size
  0 <= slot * width <= blocks.size - width
    and moduli.holds(blocks[slot * width..slot * width + width], number)
}

spec fn is_sound(latch: Latch, moduli: Moduli) -> Bool {
  moduli.holds(latch.remainders, latch.value.value())
    and latch.bound.value() == exactly(latch.value.value()).bound
    and moduli.has_room_for(latch.bound.value())
}

pub spec fn Bank.registers(self) -> Registers {
  Registers {
    numbers: @numbers[..register_count],
    paid_for: paid_for(@latches),
    reconstructions: @reconstructions,
  }
}

spec fn paid_for(latches: [Latch]) -> [Int?] {
  latches.map(latch => if latch.remainders.is_empty() { none } else { some(latch.value.value()) })
}

// Whether only the registers have changed since `before`, and they're now these.
pub spec fn Bank.became(self, before: Bank, registers: Registers) -> Bool {
  @registers() == registers
    and @numbers.size == before.numbers.size
    and every slot in register_count..@numbers.size { @numbers[slot] == before.numbers[slot] }
}

// Whether the only change since `before` is that the slot now has the number.
pub spec fn Bank.wrote(self, before: Bank, slot: Int, number: Number) -> Bool {
  0 <= slot < before.numbers.size
    and @numbers == before.numbers.with_item_at(slot, number)
    and @reconstructions == before.reconstructions
    and @latches == before.latches
    and @registers()
      == if slot < register_count {
        before.registers().with_number(u8(slot), number)
      } else {
        before.registers()
      }
}

// Whether nothing has changed since `before`, and the trap says that the number is out of range.
pub spec fn Bank.refused(self, before: Bank, number: Number, trap: Trap) -> Bool {
  identical(self, before) and trap is :out_of_range(bound, _) and bound.value() == number.bound
}

pub fn Bank.new(take moduli: Moduli) -> Bank {
  claim identical(result.moduli, moduli) and result.reconstructions == 0
  claim every paid in result.registers().paid_for { paid is none }
  claim result.numbers.size == zero_slot + 1
    and every number in result.numbers { number == exactly(0) }

  slot_count = Int(zero_slot) + 1
  empty = Latch { remainders: [], value: big.Integer.from_int(0), bound: Bound.zero() }
  blocks = List.filled(slot_count * moduli.groups.size, [u32(0); group_size])

  Bank {
    blocks,
    bounds: List.filled(slot_count, Bound.zero()),
    peak: Bound.zero(),
    latches: List.filled(register_count, empty),
    reconstructions: 0,
    numbers: proof_only(range_list(0, slot_count).map(_ => exactly(0))),
    moduli,
  }
}

// Returns a new slot that holds the number. If that's out of range, copying it will fail.
pub fn Bank.allocate(edit self, number: big.Integer) -> Slot {
  claim result == old @numbers.size and @numbers == old @numbers + [exactly(number.value())]
  claim @reconstructions == old @reconstructions and @latches == old @latches
  claim @registers() == (old self).registers()

  slot = u32(@bounds.size)
  start = @blocks.size
  @blocks.grow_by(@moduli.groups.size, [0; group_size])
  @moduli.split(number, edit @blocks[start..])

  // The other slots keep their numbers.
  proof writes_one_slot(@moduli, old @blocks, @blocks, @numbers, slot, number.value())
  @bounds.push(Bound.at_least(number.magnitude))
  @numbers = proof_only(@numbers + [exactly(number.value())])
  slot
}

pub fn Bank.assign(edit self, to: Register, number: big.Integer) fails Trap {
  spec exact = exactly(number.value())
  claim if succeeds { @wrote(old self, to, exact) }
  claim succeeds == @moduli.has_room_for(exact.bound)
  claim if fails Trap(trap) { @refused(old self, exact, trap) }

  @assign_within(to, number, Bound.at_least(number.magnitude))
}

pub fn Bank.assign_within(edit self, to: Register, number: big.Integer, bound: Bound) fails Trap {
  proved require bound.covers(number.value())
  spec bounded = Number { value: number.value(), bound: bound.value() }
  claim if succeeds { @wrote(old self, to, bounded) }
  claim succeeds == @moduli.has_room_for(bounded.bound)
  claim if fails Trap(trap) { @refused(old self, bounded, trap) }

  @admit(bound)
  start = @start_of(to)
  @moduli.split(number, edit @blocks[start..start + @moduli.groups.size])

  // The other slots keep their numbers.
  proof writes_one_slot(@moduli, old @blocks, @blocks, @numbers, to, number.value())
  @bounds[to] = bound
  @numbers = proof_only(@numbers.with_item_at(to, bounded))
}

pub inline fn Bank.move(edit self, to: Slot, from: Slot) fails Trap {
  proved require to < @numbers.size, to != zero_slot, from < @numbers.size
  spec copied = old @numbers[from]
  claim if succeeds { @wrote(old self, to, copied) }
  claim succeeds == @moduli.has_room_for(copied.bound)
  claim if fails Trap(trap) { @refused(old self, copied, trap) }

  @combine(to, from, from, @bounds[from], proof_only(copied), (_, block, _) => block)
}

pub inline fn Bank.add(edit self, to: Register, a: Slot, b: Slot) fails Trap {
  proved require a < @numbers.size, b < @numbers.size
  spec sum = old @numbers[a].plus(@numbers[b])
  claim if succeeds { @wrote(old self, to, sum) }
  claim succeeds == @moduli.has_room_for(sum.bound)
  claim if fails Trap(trap) { @refused(old self, sum, trap) }

  proof @lanes_agree(a, b)
  @combine(to, a, b, @bounds[a].plus(@bounds[b]), proof_only(sum), (group, x, y) => group.add(x, y))
}

pub inline fn Bank.subtract(edit self, to: Register, a: Slot, b: Slot) fails Trap {
  proved require a < @numbers.size, b < @numbers.size
  spec difference = old @numbers[a].minus(@numbers[b])
  claim if succeeds { @wrote(old self, to, difference) }
  claim succeeds == @moduli.has_room_for(difference.bound)
  claim if fails Trap(trap) { @refused(old self, difference, trap) }

  proof @lanes_agree(a, b)
  bound = @bounds[a].plus(@bounds[b])
  @combine(to, a, b, bound, proof_only(difference), (group, x, y) => group.subtract(x, y))
}

pub inline fn Bank.multiply(edit self, to: Register, a: Slot, b: Slot) fails Trap {
  proved require a < @numbers.size, b < @numbers.size
  spec product = old @numbers[a].times(@numbers[b])
  claim if succeeds { @wrote(old self, to, product) }
  claim succeeds == @moduli.has_room_for(product.bound)
  claim if fails Trap(trap) { @refused(old self, product, trap) }

  proof @lanes_agree(a, b)
  bound = @bounds[a].times(@bounds[b])
  @combine(to, a, b, bound, proof_only(product), (group, x, y) => group.multiply(x, y))
}

// Gives a the smaller of the two bounds. Returns false if a's number is larger in size than b's.
pub fn Bank.cap(edit self, a: Register, b: Register) -> Bool {
  spec number = old @numbers[a]
  spec cap = old @numbers[b]
  claim result == (size_of(number.value) <= size_of(cap.value))
  claim if result { @wrote(old self, a, number.capped(cap)) } else { identical(self, old self) }

  if @peek(a).magnitude.compare(@peek(b).magnitude) > 0 { return false }
  if @bounds[a].exceeds(@bounds[b]) { @bounds[a] = @bounds[b] }
  @numbers = proof_only(@numbers.with_item_at(a, number.capped(cap)))
  true
}

// Two numbers in the range are equal exactly when their remainders are.
pub inline fn Bank.is_equal(self, a: Register, b: Register) -> Bool {
  claim result == (@numbers[a].value == @numbers[b].value)

  proof @moduli.tells_apart(@blocks_of(a), @blocks_of(b), @numbers[a].value, @numbers[b].value)
  @blocks_of(a) == @blocks_of(b)
}

// Returns -1, 0 or 1 if a is less than, equal to or greater than b.
pub fn Bank.compare(edit self, a: Register, b: Register) -> Int {
  claim @became(old self, (old self).registers().reconstructed(a).reconstructed(b))
  spec x = old @numbers[a].value
  spec y = old @numbers[b].value
  claim result == if x < y { -1 } else if x == y { 0 } else { 1 }

  @reconstruct(a)
  @reconstruct(b)
  @latches[a].value.compare(@latches[b].value)
}

// Rounds the quotient down. Returns none if b is zero.
pub fn Bank.divide(edit self, a: Register, b: Register) -> big.Division? {
  claim @became(old self, (old self).registers().reconstructed(a).reconstructed(b))
  spec x = old @numbers[a].value
  spec y = old @numbers[b].value
  claim (result is none) == (y == 0)
  claim if result is some(answer) {
    answer.quotient.value() == quotient(x, y) and answer.remainder.value() == x - quotient(x, y) * y
  }

  @reconstruct(a)
  @reconstruct(b)
  division = @latches[a].value.div_rem_floor(@latches[b].value)
  proof if division is some(answer) { floor_is_unique(x, y, answer.quotient.value()) }
  division
}

// Returns none if the division leaves a remainder. This doesn't count as reconstructing a.
pub fn Bank.exact_quotient(self, a: Register, divisor: big.Integer) -> Quotient? {
  proved require divisor.value() != 0
  spec exact = @numbers[a].over(divisor.value())
  claim (result is not none) == (exact.value * divisor.value() == @numbers[a].value)
  claim if result is some(answer) {
    answer.value.value() == exact.value
      and answer.bound.value() == exact.bound
      and answer.bound.covers(exact.value)
  }

  division = @peek(a).div_rem_floor(divisor) else panic("the divisor isn't 0")
  proof floor_is_unique(@numbers[a].value, divisor.value(), division.quotient.value())
  if not division.remainder.is_zero() { return none }
  Quotient { value: division.quotient, bound: @bounds[a].over(divisor.magnitude) }
}

pub fn Bank.whole_number(edit self, register: Register) -> big.Integer {
  claim @became(old self, (old self).registers().reconstructed(register))
  claim result.value() == old @numbers[register].value

  @reconstruct(register)
  @latches[register].value
}

// Reads a number so that the emulator can check a promise. The hardware wouldn't, so this isn't
// charged, latches nothing and tightens no bound.
fn Bank.peek(self, register: Register) -> big.Integer {
  claim result.value() == @numbers[register].value

  proof @latch_is_current(register)
  if @is_latched(register) { return @latches[register].value }
  @moduli.reconstruct(@blocks_of(register), @bounds[register])
}

// Latches the register's whole number, and shrinks its bound to fit that.
pub fn Bank.reconstruct(edit self, register: Register) {
  claim @reconstructions
    == old @reconstructions + if (old self).is_latched(register) { 0 } else { 1 }
  claim @is_latched(register) and @blocks == old @blocks
  claim every other: Register { other == register or @latches[other] == old @latches[other] }
  spec true_value = old @numbers[register].value
  claim @latches[register].value.value() == true_value
  claim @numbers == (old @numbers).with_item_at(register, exactly(true_value))
  claim @became(old self, (old self).registers().reconstructed(register))

  proof @latch_is_current(register)
  proof rounds_within(max(true_value, -true_value), @bounds[register])
  if not @is_latched(register) {
    value = @moduli.reconstruct(@blocks_of(register), @bounds[register])

    // This applies the claim of `Moduli.reconstruct`, which is about every number, to the true one.
    spec held = Unbounded { value: true_value }
    prove value.value() == held.value
    bound = Bound.at_least(value.magnitude)
    @latches[register] = Latch { remainders: copy @blocks_of(register), value, bound }
    @reconstructions += 1
  }

  @bounds[register] = @latches[register].bound
  @numbers = proof_only(@numbers.with_item_at(register, exactly(true_value)))
}

pub fn Bank.can_invert(self, register: Register) -> Bool {
  spec value = @numbers[register].value
  claim result == not shares_factor(value, @moduli.values)

  @moduli.can_invert(@remainders(register), proof_only(Unbounded { value }))
}

// Returns one remainder for each modulus.
pub fn Bank.remainders(self, slot: Slot) -> List<u32> {
  proved require slot < @numbers.size
  claim result.size == @moduli.values.size
  claim every lane, modulus in @moduli.values {
    result[lane] == residue(@numbers[slot].value, modulus)
  }

  proof @reads(slot)
  blocks = @blocks_of(slot)
  List.filled_by(@moduli.values.size, lane => blocks[lane / group_size][lane % group_size])
}

fn Bank.is_latched(self, register: Register) -> Bool {
  @latches[register].remainders == @blocks_of(register)
}

// Every result's bound is checked here, before anything is written.
inline fn Bank.admit(edit self, bound: Bound) fails Trap {
  if bound.exceeds(@peak) {
    if bound.exceeds(@moduli.limit()) { fail Trap.out_of_range(bound, @moduli.limit()) }
    @peak = bound
  }
}

// Writes the bound, and the remainders that the operation makes of those in slots a and b.
inline fn Bank.combine(
  edit self,
  to: Slot,
  a: Slot,
  b: Slot,
  bound: Bound,
  number: ProofOnly<Number>,
  operation: fn(Group, Block, Block) -> Block,
) fails Trap {
  proved require to < @numbers.size, to != zero_slot, a < @numbers.size, b < @numbers.size
  proved require bound.value() == number.bound and bound.covers(number.value)
  proved require every index, group in @moduli.groups {
    group.holds(operation(group, @blocks_of(a)[index], @blocks_of(b)[index]), number.value)
  }

  claim if succeeds { @wrote(old self, to, number) }
  claim succeeds == @moduli.has_room_for(number.bound)
  claim if fails Trap(trap) { @refused(old self, number, trap) }

  @admit(bound)
  (to_start, a_start, b_start) = (@start_of(to), @start_of(a), @start_of(b))
  @bounds[to] = bound

  // The result's slot may be an operand's too, but it never partly overlaps one.
  proof slots_are_apart(to, a, @moduli.groups.size)
  proof slots_are_apart(to, b, @moduli.groups.size)
  for index, group in @moduli.groups {
    // The blocks written so far hold the result, and no others have changed.
    invariant every at, block in @blocks {
      if to_start <= at < to_start + index {
        @moduli.groups[at - to_start].holds(block, number.value)
      } else {
        at < old @blocks.size and block == (old @blocks)[at]
      }
    }

    @blocks[to_start + index] = operation(group, @blocks[a_start + index], @blocks[b_start + index])
  }

  proof writes_one_slot(@moduli, old @blocks, @blocks, @numbers, to, number.value)
  @numbers = proof_only(@numbers.with_item_at(to, number))
}

inline fn Bank.blocks_of(self, slot: Slot) -> [Block] {
  @blocks[@start_of(slot)..@start_of(slot) + @moduli.groups.size]
}

inline fn Bank.start_of(self, slot: Slot) -> Int { Int(slot) * @moduli.groups.size }
