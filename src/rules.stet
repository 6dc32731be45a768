// What a user relies on, proved of the plain processor and so of the machine. A slip that was made
// in both plain.stet and machine.stet would still have to get past these.
part of plain

// Adding, subtracting and multiplying reconstruct nothing, and take one lane cycle.
pub proof fn arithmetic_is_cheap(before: Processor) {
  require before.setup.instructions.get(before.at) is some(instruction)
    and instruction.op is :add | :sub | :mul | :neg

  spec outcome = before.step()
  claim outcome.state.registers.reconstructions == before.registers.reconstructions
  claim if outcome.stop is :out_of_steps { outcome.state.lane_cycles == before.lane_cycles + 1 }
}

// Each charge pays for the number in a register, and never for the one that it last paid for.
pub proof fn charges_once(before: Processor) {
  spec was = before.registers
  spec now = before.step().state.registers
  claim now.reconstructions - was.reconstructions == newly_paid(was, now)
  claim every register: Register {
    now.paid_for[register] == was.paid_for[register]
      or now.paid_for[register] == was.numbers[register].value
  }

  if before.setup.instructions.get(before.at) is some(instruction) {
    spec paid = was.after_reconstructing(instruction, before.setup.moduli)
    pays_for_each(was, instruction, before.setup.moduli)
    pays_no_more(Processor { ..before, registers: paid }, instruction)
  }
}

// Reading a number costs no reconstruction, and forgets none.
pub proof fn input_is_not_charged(before: Processor, register: Register, input: Int?) {
  spec now = before.receive(register, input).state.registers
  claim now.reconstructions == before.registers.reconstructions
  claim now.paid_for == before.registers.paid_for
}

// The processor only traps for range on a bound that's at least half of the moduli's product.
pub proof fn only_traps_out_of_range(before: Processor, register: Register, input: Int?) {
  claim if before.step().stop is :out_of_range(bound) { 2 * bound >= before.setup.product }
  claim if before.receive(register, input).stop is :out_of_range(bound) {
    2 * bound >= before.setup.product
  }
}

spec fn newly_paid(was: Registers, now: Registers) -> Int {
  range_list(0, register_count).count(register => now.paid_for[register] != was.paid_for[register])
}

proof fn pays_for_each(was: Registers, instruction: Instruction, moduli: [Modulus]) {
  spec now = was.after_reconstructing(instruction, moduli)
  claim now.reconstructions - was.reconstructions == newly_paid(was, now)
  claim every register: Register {
    now.paid_for[register] == was.paid_for[register]
      or now.paid_for[register] == was.numbers[register].value
  }
}

proof fn pays_no_more(paid: Processor, instruction: Instruction) {
  spec now = paid.carry_out(instruction).state.registers
  claim now.reconstructions == paid.registers.reconstructions
    and now.paid_for == paid.registers.paid_for
}
