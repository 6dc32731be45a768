// Lemmas about the slots' remainders.
part of bank

proof fn slots_are_apart(a: Int, b: Int, width: Int) {
  require a >= 0, b >= 0, width >= 0
  claim a == b or a * width + width <= b * width or b * width + width <= a * width
}

// A write to one slot's blocks leaves the other slots' numbers as they were.
proof fn writes_one_slot(
  moduli: Moduli,
  before: [Block],
  after: [Block],
  numbers: [Number],
  to: Int,
  value: Int,
) {
  spec width = moduli.groups.size

  require to >= 0, to * width + width <= after.size, before.size <= after.size
  require moduli.holds(after[to * width..to * width + width], value)
  require every at, block in before { to * width <= at < to * width + width or after[at] == block }
  require every slot, number in numbers { slot_holds(moduli, before, slot, number.value) }

  claim slot_holds(moduli, after, to, value)
  claim every slot, number in numbers {
    slot == to or slot_holds(moduli, after, slot, number.value)
  }
}

proof fn Bank.reads(self, slot: Slot) {
  require slot < @numbers.size
  claim @moduli.holds(@blocks_of(slot), @numbers[slot].value)
}

// In each group, arithmetic on two slots' remainders gives the remainders of the true answer.
proof fn Bank.lanes_agree(self, a: Slot, b: Slot) {
  require a < @numbers.size, b < @numbers.size

  spec (x, y) = (@numbers[a].value, @numbers[b].value)
  spec (left, right) = (@blocks_of(a), @blocks_of(b))
  claim every index, group in @moduli.groups {
    group.holds(group.add(left[index], right[index]), x + y)
      and group.holds(group.subtract(left[index], right[index]), x - y)
      and group.holds(group.multiply(left[index], right[index]), x * y)
  } by {
    group.adds(left[index], right[index], x, y)
    group.subtracts(left[index], right[index], x, y)
    group.multiplies(left[index], right[index], x, y)
  }
}

// A latch has the register's remainders exactly when it has the register's number.
proof fn Bank.latch_is_current(self, register: Register) {
  spec latch = @latches[register]
  claim @is_latched(register)
    == (not latch.remainders.is_empty() and latch.value.value() == @numbers[register].value)
  claim @moduli.holds(@blocks_of(register), @numbers[register].value)

  if not latch.remainders.is_empty() {
    @moduli.tells_apart(
      latch.remainders,
      @blocks_of(register),
      latch.value.value(),
      @numbers[register].value,
    )
  }
}

proof fn floor_is_unique(a: Int, b: Int, times: Int) {
  require 0 <= a - times * b < b or b < a - times * b <= 0
  claim times == quotient(a, b)
}
