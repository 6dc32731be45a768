import ./program { Program }

fn listing(source: Str) -> List<Text> {
  decoded = Program.decode(assemble(source))
  List.filled_by(decoded.instructions.size, at => decoded.describe(at))
}

fn mistake_in(source: Str) -> Text {
  _ = assemble(source) catch mistake { return "{mistake}" }
  "no mistake"
}

test "the bytes, worked by hand" {
  expect assemble("set r2, 128\nprint r2")
    == ['R', 'A', 'P', '1', 2, 0, 0, 0, 0x01, 2, 2, 0, 0, 0, 0x00, 0x80, 0x20, 2]
}

test "labels, names, comments and spacing" {
  source = """
    ; a comment: with = signs
    total = r3
    top:
    \tadd\ttotal ,total,r1 ; more
      jeq total, r0, end\r
    next: jmp top
    end:
    """
  expect listing(source) == ["add r3, r3, r1", "jeq r3, r0, 3", "jmp 0"]
  expect listing("").is_empty()
}

test "every instruction reads back as it was written" (op: Op, first: Register, word: i32, n: Int) {
  operands = List.filled_by(op.operands.size, position => match op.operands[position] {
    :number => "r{(first + position) % 16}"
    :index => "x{(first + position) % 16}"
    :word => "{word}"
    :constant => "{n}"
    :target => "1"
  })

  line = "{op.name} {operands.join(", ")}"
  expect listing(line) == [line.trim()]
}

test "a constant can have any length" {
  line = "set r0, -{"9".repeat(6000)}"
  expect listing(line) == [line]
}

test "a mistake is reported with its line" {
  expect mistake_in("halt\nfly r0") == "line 2: 'fly' isn't an instruction"
  expect mistake_in("add r0, r1") == "line 1: add takes 3 operands"
  expect mistake_in("print r0,") == "line 1: print takes 1 operand"
  expect mistake_in("print r16") == "line 1: expected a number register, r0 to r15, but found 'r16'"
  expect mistake_in("load r0, r1")
    == "line 1: expected an index register, x0 to x15, but found 'r1'"
  expect mistake_in("set r0, 1.5") == "line 1: expected an integer, but found '1.5'"
  expect mistake_in("xset x0, 2147483648")
    == "line 1: expected an integer that fits in 32 bits, but found '2147483648'"
  expect mistake_in("jmp nowhere") == "line 1: expected a label, but found 'nowhere'"
  expect mistake_in("jmp 2") == "line 1: expected a label, but found '2'"
  expect mistake_in("a:\na:") == "line 2: 'a' is already defined"
  expect mistake_in("r1 = r2") == "line 1: 'r1' is already defined"
  expect mistake_in("a = b") == "line 1: 'b' isn't defined yet"
  expect mistake_in("1a: halt") == "line 1: '1a' can't be a name"
}

test "whatever assembles can be decoded" (source: Text) {
  bytes = assemble(source) catch _ { return }
  _ = Program.decode(bytes)
}
