import ./helpers { small_machine }

fn history_of(inputs: [Int?], print_count: Size) -> History {
  var history = History()
  for input in inputs { history.add(:input(input.map(n => big.Integer.from_int(n)))) }
  for _ in 0..print_count { history.add(:print) }
  history
}

const products = "set r2, 1 / again: input r1 / mul r2, r2, r1 / print r2 / jmp again"

test "a replay goes on with the first number that wasn't written" {
  var machine = small_machine(products)
  history_of([2, 3, -5], 2).replay(edit machine)
  expect machine.at == 2
  expect machine.run(9) == :printed(big.Integer.from_int(-30))
}

test "a replay can end at a number that wasn't read, or one that wasn't written" {
  (print_count, at, reconstructions) = each((2, 1, 2), (1, 4, 2))
  var machine = small_machine(products)
  history_of([2, 3], print_count).replay_to_end(edit machine)
  expect machine.at == at and machine.bank.reconstructions == reconstructions
}

test "a replay traps where the input ended, or sooner if the range is too small" {
  var machine = small_machine(products)
  expect history_of([2, none], 1).replay_to_end(edit machine) fails Trap.no_more_input
  machine = small_machine(products)
  expect history_of([2, 300, none], 2).replay_to_end(edit machine) fails Trap.out_of_range(..)
}

test "a replay doesn't count the pauses in a long stretch of work" {
  var machine = small_machine(
    "xset x1, {batch_steps} / on: xaddi x0, x0, 1 / xjlt x0, x1, on / print r0 / halt"
  )
  history_of([], 1).replay(edit machine)
  expect machine.at == 4
}
