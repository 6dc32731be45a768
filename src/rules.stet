// What a user relies on, proved of the ideal processor and so of the machine. A slip that was made
// in both ideal.stet and machine.stet would still have to get past these.
part of ideal

// Adding, subtracting and multiplying reconstruct nothing, and take one lane cycle.
pub proof fn arithmetic_is_cheap(before: Processor) {
  require before.setup.instructions.get(before.at) is some(instruction)
    and instruction.op is :add | :sub | :mul | :neg

  spec outcome = before.step()
  claim outcome.state.registers.reconstructions == before.registers.reconstructions
  claim if outcome.stop is :out_of_steps { outcome.state.lane_cycles == before.lane_cycles + 1 }
}

// Each charge pays for the number in a register, and never for the one that it last paid for.
pub proof fn charges_once(before: Processor) {
  spec was = before.registers
  spec now = before.step().state.registers
  claim now.reconstructions - was.reconstructions == newly_paid(was, now)
  claim every register: Register {
    now.paid_for[register] == was.paid_for[register]
      or now.paid_for[register] == was.numbers[register].value
  }

  if before.setup.instructions.get(before.at) is some(instruction) {
    spec paid = was.after_reconstructing(instruction, before.setup.moduli)
    pays_for_each(was, instruction, before.setup.moduli)
    pays_no_more(Processor { ..before, registers: paid }, instruction)
  }
}

// Reading a number costs no reconstruction, and forgets none.
pub proof fn input_is_not_charged(before: Processor, register: Register, input: Int?) {
  spec now = before.receive(register, input).state.registers
  claim now.reconstructions == before.registers.reconstructions
  claim now.paid_for == before.registers.paid_for
}

// The processor only traps for range on a bound that's at least half of the moduli's product.
pub proof fn only_traps_out_of_range(before: Processor, register: Register, input: Int?) {
  claim if before.step().stop is :out_of_range(bound) { 2 * bound >= before.setup.product }
  claim if before.receive(register, input).stop is :out_of_range(bound) {
    2 * bound >= before.setup.product
  }
}

// A cap traps exactly when its promise is broken. It changes no number, and pays for none.
pub proof fn cap_is_checked_for_free(before: Processor, instruction: Instruction) {
  require before.setup.instructions.get(before.at) == instruction, instruction.op is :cap

  spec a = instruction.registers[0]
  spec was = before.registers
  spec x = was.numbers[a].value
  spec y = was.numbers[instruction.registers[1]].value
  spec outcome = before.step()
  spec now = outcome.state.registers
  claim (outcome.stop is :exceeds_cap) == not (-y <= x <= y or y <= x <= -y)
  claim if outcome.stop is :out_of_steps {
    outcome.state.lane_cycles == before.lane_cycles + 1
  } else {
    identical(outcome.state, before)
  }

  claim now.reconstructions == was.reconstructions and now.paid_for == was.paid_for
  claim now.numbers[a].value == x and now.numbers[a].bound <= was.numbers[a].bound
  claim every other: Register { other == a or now.numbers[other] == was.numbers[other] }
}

// An exact division only goes on with the true quotient, and is only called inexact if it has none.
pub proof fn exdiv_is_checked(before: Processor, instruction: Instruction, times: Int) {
  require before.setup.instructions.get(before.at) == instruction, instruction.op is :exdiv

  spec x = before.registers.numbers[instruction.registers[1]].value
  spec y = before.registers.numbers[instruction.registers[2]].value
  spec outcome = before.step()
  claim (outcome.stop is :division_by_zero) == (y == 0)
  claim if outcome.stop is :inexact { times * y != x }
  claim if outcome.stop is :out_of_steps {
    outcome.state.registers.numbers[instruction.registers[0]].value * y == x
  } else {
    outcome.state.at == before.at and outcome.state.lane_cycles == before.lane_cycles
  }
}

// Unless its divisor shares a factor, an exact division pays for and tightens no other register,
// and only inverts a number that wasn't the last one inverted from there.
pub proof fn exdiv_is_cheap(before: Processor, instruction: Instruction) {
  require before.setup.instructions.get(before.at) == instruction, instruction.op is :exdiv

  spec from = instruction.registers[2]
  spec was = before.registers
  spec divisor = was.numbers[from].value

  require not shares_factor(divisor, before.setup.moduli)

  spec outcome = before.step()
  spec now = outcome.state.registers
  claim now.reconstructions == was.reconstructions + if was.is_paid(from) { 0 } else { 1 }
  claim every other: Register { other == from or now.paid_for[other] == was.paid_for[other] }
  claim every other: Register {
    other == from or other == instruction.registers[0] or now.numbers[other] == was.numbers[other]
  }

  claim if outcome.stop is :out_of_steps {
    outcome.state.inverted[from] == divisor
      and outcome.state.lane_cycles
        == before.lane_cycles + if before.inverted[from] == divisor { 1 } else { 33 }
  }
}

// A register's inverse is only replaced by that of the number which it holds.
pub proof fn keeps_inverses(before: Processor, register: Register, input: Int?) {
  spec now = before.step().state.inverted[register]
  claim now == before.inverted[register] or now == before.registers.numbers[register].value
  claim before.receive(register, input).state.inverted == before.inverted
}

spec fn newly_paid(was: Registers, now: Registers) -> Int {
  range_list(0, register_count).count(register => now.paid_for[register] != was.paid_for[register])
}

proof fn pays_for_each(was: Registers, instruction: Instruction, moduli: [Modulus]) {
  spec now = was.after_reconstructing(instruction, moduli)
  claim now.reconstructions - was.reconstructions == newly_paid(was, now)
  claim every register: Register {
    now.paid_for[register] == was.paid_for[register]
      or now.paid_for[register] == was.numbers[register].value
  }
}

proof fn pays_no_more(paid: Processor, instruction: Instruction) {
  spec now = paid.carry_out(instruction).state.registers
  claim now.reconstructions == paid.registers.reconstructions
    and now.paid_for == paid.registers.paid_for
}
