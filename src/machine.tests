import big
import ./helpers { small_machine }

data Outcome { printed: Text, trap: Text = "", lane_cycles: Int, reconstruction_cycles: Int }

// The range is -494 to 494.
fn outcome(source: Str, input: [Int] = []) -> Outcome {
  var machine = small_machine(source)
  var printed = List<Text>(), taken = 0, trap = ""
  {
    loop {
      match machine.run(1000) {
        :halted => break
        :printed(number) => printed.push("{number}")
        :wants_input => {
          machine.give_input(input.get(taken).map(n => big.Integer.from_int(n)))
          taken += 1
        }
        :out_of_steps => panic("the program doesn't halt")
      }
    }
  } catch reason {
    trap = "{machine.at}: {reason}"
  }

  Outcome {
    printed: printed.join(" "),
    trap,
    lane_cycles: machine.lane_cycles,
    reconstruction_cycles: machine.cycles().reconstruction_work().to_int()
      else panic("the run is short"),
  }
}

test "lane work takes a cycle each, and a register is only reconstructed once" {
  expect outcome("set r1, -21 / set r2, 20 / mul r3, r1, r2 / neg r3, r3 / print r3 / print r3")
    == Outcome { printed: "420 420", lane_cycles: 6, reconstruction_cycles: 9 }
}

test "division rounds down, and reconstructs both of its operands" {
  source = "input r1 / input r2 / div r3, r1, r2 / mod r4, r1, r2 / print r3 / print r4"
  expect outcome(source, [-7, 2])
    == Outcome { printed: "-4 1", lane_cycles: 14, reconstruction_cycles: 36 }
  expect outcome(source, [7, -2]).printed == "-4 -1"
  expect outcome(source, [7, 0]).trap == "2: division by zero"
  expect outcome(source, [7]).trap == "1: the input has no more numbers"
}

test "order costs a reconstruction, and equality doesn't" {
  for a in -1..=1 {
    for (jump, is_taken, cost) in [
      ("jlt", a < 0, 18),
      ("jle", a <= 0, 18),
      ("jeq", a == 0, 0),
      ("jne", a != 0, 0),
    ] {
      ran = outcome("set r1, {a} / {jump} r1, r0, end / halt / end:")
      expect ran.lane_cycles == if is_taken { 2 } else { 3 }
      expect ran.reconstruction_cycles == cost
    }
  }
}

test "it traps at the instruction whose bound leaves the range" {
  message = "the result might wrap around: its bound is 495, and the range ends at 494"
  expect outcome("set r1, 494 / print r1 / set r2, 1 / add r1, r1, r2 / print r1")
    == Outcome { printed: "494", trap: "3: {message}", lane_cycles: 3, reconstruction_cycles: 9 }
  expect outcome("set r1, -495").trap == "0: {message}"
  expect outcome("input r1", [495]).trap == "0: {message}"
  expect outcome("halt / set r1, 495").trap == ""
}

test "a loose bound traps although the number would fit, unless it's tightened" {
  start = "set r1, 100 / set r2, 97 / sub r1, r1, r2"
  expect outcome("{start} / mul r1, r1, r1 / print r1").trap.contains("its bound is 38809")
  expect outcome("{start} / tighten r1 / mul r1, r1, r1 / print r1").printed == "9"
}

test "a cell keeps its number and its bound, and starts at zero" {
  start = "set r1, 200 / sub r1, r1, r1 / set r2, 5 / add r1, r1, r2 / xset x1, 70 / store r1, x1"
  expect outcome("{start} / store r2, x0 / load r3, x1 / print r3").printed == "5"
  expect outcome("{start} / load r3, x1 / add r3, r3, r3").trap.contains("its bound is 810")
  expect outcome(
    "{start} / load r1, x0 / xset x1, 1048575 / load r2, x1 / print r1 / print r2"
  ).printed == "0 0"
  expect outcome("xset x0, -1 / load r0, x0").trap == "1: the address -1 isn't from 0 to 1048575"
  expect outcome("xset x0, 1048576 / store r0, x0").trap.contains("the address 1048576")
}

test "index registers count a loop, and trap if they overflow" {
  count = "input r1 / xget x1, r1 / xmul x1, x1, x1 / xadd x1, x1, x1 / set r2, 1"
  sum =
    "again: add r3, r3, r2 / xaddi x0, x0, 1 / xjlt x0, x1, again / jmp end / halt / end: print r3"
  expect outcome("{count} / {sum}", [-5]).printed == "50"
  for step in ["xaddi x0, x0, 1", "xadd x0, x0, x0", "xmul x0, x0, x0"] {
    expect outcome("xset x0, 2147483647 / {step}").trap
      == "1: the result doesn't fit in an index register"
  }
}

// r1 holds -3, with a bound of 197.
const loose = "set r1, 97 / set r2, 100 / sub r1, r1, r2"

test "a cap leaves the smaller bound, in one cycle and with no reconstruction" {
  expect outcome("{loose} / set r2, -22 / cap r1, r2 / mul r1, r1, r1 / print r1")
    == Outcome { printed: "9", lane_cycles: 7, reconstruction_cycles: 9 }

  // Checking the promise tightens neither bound, and a looser cap loosens nothing.
  expect outcome("{loose} / set r2, 23 / cap r1, r2 / mul r1, r1, r1").trap.contains("is 529,")
  expect outcome("{loose} / cap r1, r1 / mul r1, r1, r1").trap.contains("is 38809,")
  expect outcome("{loose} / cap r0, r1 / mul r1, r1, r1").trap.contains("is 38809,")
  expect outcome("{loose} / set r2, 400 / cap r1, r2 / mul r1, r1, r1").trap.contains("is 38809,")
}

test "a cap compares the sizes of the numbers, and not their bounds" {
  for cap in -4..=4 {
    expect outcome("{loose} / set r2, {cap} / cap r1, r2").trap
      == if cap.abs() >= 3 { "" } else { "4: the number exceeds its cap" }
  }

  expect outcome("{loose} / set r2, 4 / cap r2, r1") == Outcome {
    printed: "",
    trap: "4: the number exceeds its cap",
    lane_cycles: 4,
    reconstruction_cycles: 0,
  }
}

test "a cap doesn't pay for a register, and doesn't lose what was paid" {
  expect outcome("{loose} / cap r1, r2 / print r1 / print r2").reconstruction_cycles == 18
  expect outcome("{loose} / jlt r2, r1, 0 / cap r1, r2 / print r1 / print r2").reconstruction_cycles
    == 18
}

// r1 holds 42, with a bound of 242. No modulus shares a factor with 7 or 13.
const dividend = "set r1, 142 / set r2, 100 / sub r1, r1, r2"

test "an exact division reconstructs its divisor, and divides the dividend's bound" {
  expect outcome("{dividend} / set r2, -7 / exdiv r3, r1, r2 / print r3")
    == Outcome { printed: "-6", lane_cycles: 38, reconstruction_cycles: 18 }
  start = "{dividend} / set r2, -7 / exdiv r3, r1, r2"
  expect outcome("{start} / mul r3, r3, r3").trap.contains("is 1156,")

  // Checking the promise doesn't tighten the dividend, or pay for it.
  expect outcome("{start} / mul r1, r1, r1").trap.contains("is 58564,")
  expect outcome("{start} / print r1 / print r2").reconstruction_cycles == 18
}

test "a divisor that shares a factor with a modulus makes it an ordinary division" {
  for divisor in [2, -3, 6, 14, -21] {
    start = "{dividend} / set r2, {divisor}"
    rest = "r3, r1, r2 / print r1 / print r3 / mul r3, r3, r3 / print r3"
    expect outcome("{start} / exdiv {rest}") == outcome("{start} / div {rest}")
  }
}

test "a division that traps pays for what it reconstructed, and for no inverse" {
  for (divisor, message, reconstruction_cycles) in [
    (0, "division by zero", 9),
    (13, "the division isn't exact", 9),
    (-4, "the division isn't exact", 18),
  ] {
    expect outcome("{dividend} / set r2, {divisor} / exdiv r3, r1, r2")
      == Outcome { printed: "", trap: "4: {message}", lane_cycles: 4, reconstruction_cycles }
  }
}

test "an exact division's registers may be the same" {
  start = "{dividend} / set r2, 7"
  expect outcome("{start} / exdiv r1, r1, r2 / print r1").printed == "6"
  expect outcome("{start} / exdiv r2, r1, r2 / print r2").printed == "6"

  // The divisor is tightened first, so the quotient's bound is 1 and not 207 / 7.
  expect outcome("set r1, 107 / set r2, 100 / sub r1, r1, r2 / exdiv r1, r1, r1 / mul r1, r1, r1")
    == Outcome { printed: "", lane_cycles: 37, reconstruction_cycles: 9 }
}

test "a register isn't inverted again while it holds the number last inverted from it" {
  for (between, extra_cycles) in [
    ("set r2, 7", 1),
    ("cap r2, r1", 1),
    ("set r2, 13 / print r2 / set r2, 7", 3),
    ("set r2, 6 / exdiv r3, r1, r2 / set r2, 7", 5),
    ("mov r4, r2 / exdiv r3, r1, r4", 2 + 32),
    ("neg r2, r2", 1 + 32),
    ("set r2, 1 / exdiv r3, r1, r2 / set r2, 7", 3 + 64),
    ("set r3, 49 / exdiv r2, r3, r2", 2),
  ] {
    ran = outcome("{dividend} / set r2, 7 / exdiv r3, r1, r2 / {between} / exdiv r3, r1, r2")
    expect ran.trap == "" and ran.lane_cycles == 38 + extra_cycles
  }
}
