import big

fn number(n: Int) -> big.Integer { big.Integer.from_int(n) }

// The range is -52 to 52. r1 and r2 hold the two numbers.
fn bank_with(first: Int, second: Int) -> Bank {
  var bank = Bank(Moduli([3, 5, 7]))
  bank.assign(1, number(first))
  bank.assign(2, number(second))
  bank
}

test "arithmetic works on the remainders, and reconstructs nothing" {
  var bank = bank_with(8, -6)
  bank.multiply(3, 1, 2)
  bank.add(4, 1, 2)
  bank.subtract(1, 1, 2)
  expect bank.remainders(3) == [0, 2, 1] and "{bank.bounds[3]}" == "48"
  expect bank.remainders(4) == [2, 2, 2] and "{bank.bounds[4]}" == "14"
  expect bank.remainders(1) == [2, 4, 0] and "{bank.bounds[1]}" == "14"
  expect not bank.is_equal(1, 4) and bank.is_equal(0, 5)
  expect bank.reconstructions == 0
  expect bank.whole_number(3) == number(-48)
}

test "a bound may reach the limit, but not pass it" {
  var bank = bank_with(-26, -27)
  bank.add(3, 1, 1)
  expect bank.add(3, 1, 2) fails Trap.out_of_range(..)
  expect bank.subtract(3, 1, 2) fails Trap.out_of_range(..)
  expect bank.multiply(3, 1, 2) fails Trap.out_of_range(..)
  expect bank.assign(3, number(53)) fails Trap.out_of_range(..)
  too_large = bank.allocate(number(-53))
  expect bank.move(3, too_large) fails Trap.out_of_range(..)
  expect bank.whole_number(3) == number(-52) and "{bank.peak}" == "52"
}

test "a register is charged once, until it changes" {
  var bank = bank_with(7, -2)
  expect bank.compare(1, 2) == 1 and bank.reconstructions == 2
  expect bank.divide(1, 2) == big.Division { quotient: number(-4), remainder: number(-1) }
  expect bank.whole_number(1) == number(7) and bank.reconstructions == 2

  // Writing the same number isn't a change.
  bank.add(1, 1, zero_slot)
  expect bank.whole_number(1) == number(7) and bank.reconstructions == 2
  bank.add(1, 1, 2)
  expect bank.compare(2, 1) == -1 and bank.reconstructions == 3
}

test "reconstruction shrinks the bound, even when it's free" {
  var bank = bank_with(20, 19)
  for _ in 0..2 {
    bank.subtract(3, 1, 2)
    expect "{bank.bounds[3]}" == "39"
    bank.reconstruct(3)
    expect "{bank.bounds[3]}" == "1" and bank.reconstructions == 1
  }
}
