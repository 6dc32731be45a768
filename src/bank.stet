// Every number that the machine holds, as its remainders and a bound on its size.
//
// The registers are the first slots. Constants and memory cells get slots after those.
import big
import ./bound { Bound }
import ./lanes { Block, Group, group_size }
import ./moduli { Moduli }
import ./program { Register, register_count }

pub type Slot = u32

// Nothing writes to this slot.
pub const zero_slot: Slot = register_count

// A result with this bound might have wrapped around.
pub data OutOfRange { bound: Bound }

// A register's last reconstruction. It's only used while the register has the same remainders, so
// no instruction has to remember to clear it.
type Latch { remainders: List<Block>, value: big.Integer, bound: Bound }

pub type Bank {
  pub readonly moduli: Moduli,
  // Each slot has one block for each group of lanes.
  blocks: List<Block>,
  pub readonly bounds: List<Bound>,
  // The largest bound that any result has had.
  pub readonly peak: Bound,
  latches: List<Latch>,
  pub readonly reconstructions: Int,
}
  claim @bounds.size > zero_slot and @latches.size == register_count
  claim @blocks.size == @bounds.size * @moduli.groups.size
  claim @peak.value() <= @moduli.limit().value()

  // A register that's been paid for stays so until its remainders change.
  claim every method {
    every register: Register {
      if (old self).is_latched(register)
          and @blocks_of(register) == (old self).blocks_of(register) {
        @is_latched(register)
      }
    }
  }

pub fn Bank.new(take moduli: Moduli) -> Bank {
  slot_count = Int(zero_slot) + 1
  empty = Latch { remainders: [], value: big.Integer.from_int(0), bound: Bound.zero() }
  Bank {
    blocks: List.filled(slot_count * moduli.groups.size, [u32(0); group_size]),
    bounds: List.filled(slot_count, Bound.zero()),
    peak: Bound.zero(),
    latches: List.filled(register_count, empty),
    reconstructions: 0,
    moduli,
  }
}

// Returns a new slot that holds the number. If that's out of range, copying it will fail.
pub fn Bank.allocate(edit self, number: big.Integer) -> Slot {
  slot = u32(@bounds.size)
  start = @blocks.size
  @blocks.grow_by(@moduli.groups.size, [0; group_size])
  @moduli.split(number, edit @blocks[start..])
  @bounds.push(Bound.at_least(number.magnitude))
  slot
}

pub fn Bank.assign(edit self, to: Register, number: big.Integer) fails OutOfRange {
  @set_bound(to, Bound.at_least(number.magnitude))
  start = @start_of(to)
  @moduli.split(number, edit @blocks[start..start + @moduli.groups.size])
}

pub inline fn Bank.move(edit self, to: Slot, from: Slot) fails OutOfRange {
  @set_bound(to, @bounds[from])
  @combine(to, from, from, (_, block, _) => block)
}

pub inline fn Bank.add(edit self, to: Register, a: Slot, b: Slot) fails OutOfRange {
  claim fails == (old @bounds[a].plus(@bounds[b]).value() > @moduli.limit().value())
  claim if succeeds {
    @bounds[to].value() >= old @bounds[a].value() + old @bounds[b].value()
  }

  claim @reconstructions == old @reconstructions and @latches == old @latches

  @set_bound(to, @bounds[a].plus(@bounds[b]))
  @combine(to, a, b, (group, x, y) => group.add(x, y))
}

pub inline fn Bank.subtract(edit self, to: Register, a: Slot, b: Slot) fails OutOfRange {
  claim fails == (old @bounds[a].plus(@bounds[b]).value() > @moduli.limit().value())
  claim if succeeds {
    @bounds[to].value() >= old @bounds[a].value() + old @bounds[b].value()
  }

  claim @reconstructions == old @reconstructions and @latches == old @latches

  @set_bound(to, @bounds[a].plus(@bounds[b]))
  @combine(to, a, b, (group, x, y) => group.subtract(x, y))
}

pub inline fn Bank.multiply(edit self, to: Register, a: Slot, b: Slot) fails OutOfRange {
  claim fails == (old @bounds[a].times(@bounds[b]).value() > @moduli.limit().value())
  claim if succeeds {
    @bounds[to].value() >= old @bounds[a].value() * old @bounds[b].value()
  }

  claim @reconstructions == old @reconstructions and @latches == old @latches

  @set_bound(to, @bounds[a].times(@bounds[b]))
  @combine(to, a, b, (group, x, y) => group.multiply(x, y))
}

// Two numbers in the range are equal exactly when their remainders are.
pub inline fn Bank.is_equal(self, a: Register, b: Register) -> Bool {
  @blocks_of(a) == @blocks_of(b)
}

// Returns -1, 0 or 1 if a is less than, equal to or greater than b.
pub fn Bank.compare(edit self, a: Register, b: Register) -> Int {
  claim if (old self).is_latched(a) and (old self).is_latched(b) {
    @reconstructions == old @reconstructions
  }

  claim @is_latched(a) and @is_latched(b)

  @reconstruct(a)
  @reconstruct(b)
  @latches[a].value.compare(@latches[b].value)
}

// Rounds the quotient down. Returns none if b is zero.
pub fn Bank.divide(edit self, a: Register, b: Register) -> big.Division? {
  claim if (old self).is_latched(a) and (old self).is_latched(b) {
    @reconstructions == old @reconstructions
  }

  claim @is_latched(a) and @is_latched(b)

  @reconstruct(a)
  @reconstruct(b)
  @latches[a].value.div_rem_floor(@latches[b].value)
}

pub fn Bank.whole_number(edit self, register: Register) -> big.Integer {
  claim if (old self).is_latched(register) { @reconstructions == old @reconstructions }
  claim @is_latched(register)

  @reconstruct(register)
  @latches[register].value
}

// Latches the register's whole number, and shrinks its bound to fit that.
pub fn Bank.reconstruct(edit self, register: Register) {
  claim @reconstructions
    == old @reconstructions + if (old self).is_latched(register) { 0 } else { 1 }
  claim @is_latched(register) and @blocks == old @blocks
  claim every other: Register { other == register or @latches[other] == old @latches[other] }

  if not @is_latched(register) {
    value = @moduli.reconstruct(@blocks_of(register), @bounds[register])
    bound = Bound.at_least(value.magnitude)
    @latches[register] = Latch { remainders: copy @blocks_of(register), value, bound }
    @reconstructions += 1
  }

  @bounds[register] = @latches[register].bound
}

// Returns one remainder for each modulus.
pub fn Bank.remainders(self, slot: Slot) -> List<u32> {
  blocks = @blocks_of(slot)
  List.filled_by(@moduli.values.size, lane => blocks[lane / group_size][lane % group_size])
}

fn Bank.is_latched(self, register: Register) -> Bool {
  @latches[register].remainders == @blocks_of(register)
}

// Every result gets its bound here, before any of its lanes is written.
inline fn Bank.set_bound(edit self, slot: Slot, bound: Bound) fails OutOfRange {
  if bound.exceeds(@peak) {
    if bound.exceeds(@moduli.limit()) { fail OutOfRange { bound } }
    @peak = bound
  }

  @bounds[slot] = bound
}

inline fn Bank.combine(
  edit self,
  to: Slot,
  a: Slot,
  b: Slot,
  operation: fn(Group, Block, Block) -> Block,
) {
  (to_start, a_start, b_start) = (@start_of(to), @start_of(a), @start_of(b))
  for index, group in @moduli.groups {
    @blocks[to_start + index] = operation(group, @blocks[a_start + index], @blocks[b_start + index])
  }
}

inline fn Bank.blocks_of(self, slot: Slot) -> [Block] {
  @blocks[@start_of(slot)..@start_of(slot) + @moduli.groups.size]
}

inline fn Bank.start_of(self, slot: Slot) -> Int { Int(slot) * @moduli.groups.size }
