import ./helpers { listing }
import ./program { Program }

fn mistake_in(source: Str) -> Text {
  _ = assemble(source) catch mistake { return "{mistake}" }
  "no mistake"
}

test "the bytes, worked by hand" {
  expect assemble("set r2, 128\nprint r2")
    == ['R', 'A', 'P', '1', 2, 0, 0, 0, 0x01, 2, 2, 0, 0, 0, 0x00, 0x80, 0x20, 2]
}

// The assembler and the decoder share one table, so they'd still agree if it changed under a
// program that's already been assembled.
test "every instruction has the bytes that README.md gives" {
  cases: List<(Str, List<u8>)> = [
    ("halt", [0x00]),
    ("set r1, -2", [0x01, 1, 1, 0, 0, 0, 0xfe]),
    ("mov r1, r2", [0x02, 1, 2]),
    ("add r1, r2, r3", [0x03, 1, 2, 3]),
    ("sub r1, r2, r3", [0x04, 1, 2, 3]),
    ("mul r1, r2, r3", [0x05, 1, 2, 3]),
    ("neg r1, r2", [0x06, 1, 2]),
    ("load r1, x2", [0x07, 1, 2]),
    ("store r1, x2", [0x08, 1, 2]),
    ("input r1", [0x09, 1]),
    ("cap r1, r2", [0x0a, 1, 2]),
    ("jmp 1", [0x10, 1, 0, 0, 0]),
    ("jeq r1, r2, 1", [0x11, 1, 2, 1, 0, 0, 0]),
    ("jne r1, r2, 1", [0x12, 1, 2, 1, 0, 0, 0]),
    ("print r1", [0x20, 1]),
    ("jlt r1, r2, 1", [0x21, 1, 2, 1, 0, 0, 0]),
    ("jle r1, r2, 1", [0x22, 1, 2, 1, 0, 0, 0]),
    ("div r1, r2, r3", [0x23, 1, 2, 3]),
    ("mod r1, r2, r3", [0x24, 1, 2, 3]),
    ("tighten r1", [0x25, 1]),
    ("xget x1, r2", [0x26, 1, 2]),
    ("exdiv r1, r2, r3", [0x27, 1, 2, 3]),
    ("xset x1, 258", [0x30, 1, 2, 1, 0, 0]),
    ("xadd x1, x2, x3", [0x31, 1, 2, 3]),
    ("xaddi x1, x2, -2", [0x32, 1, 2, 0xfe, 0xff, 0xff, 0xff]),
    ("xmul x1, x2, x3", [0x33, 1, 2, 3]),
    ("xjlt x1, x2, 1", [0x34, 1, 2, 1, 0, 0, 0]),
  ]

  expect cases.size == Op.all.size
  for (line, bytes) in cases {
    expect assemble(line)[8..] == bytes and listing(assemble(line)) == [line]
  }
}

test "labels, names, comments and spacing" {
  source = """
    ; a comment: with = signs
    total = r3
    top:
    \tadd\ttotal ,total,r1 ; more
      jeq total, r0, end\r
    next: jmp top
    end:
    """
  expect listing(assemble(source)) == ["add r3, r3, r1", "jeq r3, r0, 3", "jmp 0"]
  expect listing(assemble("")).is_empty()
}

test "a name may be the same as an instruction's" {
  expect listing(assemble("cap = r3\ncap cap, r1")) == ["cap r3, r1"]
  expect listing(assemble("exdiv: jmp exdiv")) == ["jmp 0"]
}

test "every instruction reads back as it was written" (op: Op, first: Register, word: i32, n: Int) {
  operands = List.filled_by(op.operands.size, position => match op.operands[position] {
    :number => "r{(first + position) % 16}"
    :index => "x{(first + position) % 16}"
    :word => "{word}"
    :constant => "{n}"
    :target => "1"
  })

  line = "{op.name} {operands.join(", ")}"
  expect listing(assemble(line)) == [line.trim()]
}

test "a constant can have any length" {
  line = "set r0, -{"9".repeat(6000)}"
  expect listing(assemble(line)) == [line]
}

test "a mistake is reported with its line" {
  expect mistake_in("halt\nfly r0") == "line 2: 'fly' isn't an instruction"
  expect mistake_in("add r0, r1") == "line 1: add takes 3 operands"
  expect mistake_in("print r0,") == "line 1: print takes 1 operand"
  expect mistake_in("print r16") == "line 1: expected a number register, r0 to r15, but found 'r16'"
  expect mistake_in("load r0, r1")
    == "line 1: expected an index register, x0 to x15, but found 'r1'"
  expect mistake_in("set r0, 1.5") == "line 1: expected an integer, but found '1.5'"
  expect mistake_in("xset x0, 2147483648")
    == "line 1: expected an integer that fits in 32 bits, but found '2147483648'"
  expect mistake_in("jmp nowhere") == "line 1: expected a label, but found 'nowhere'"
  expect mistake_in("jmp 2") == "line 1: expected a label, but found '2'"
  expect mistake_in("a:\na:") == "line 2: 'a' is already defined"
  expect mistake_in("r1 = r2") == "line 1: 'r1' is already defined"
  expect mistake_in("a = b") == "line 1: 'b' isn't defined yet"
  expect mistake_in("1a: halt") == "line 1: '1a' can't be a name"
}

type Line = blank | comment | bare(Register) | remarked(Register)

table Ending | text: Str {
  lf         | "\n"
  cr_lf      | "\r\n"
  cr         | "\r"
}

test "however lines end, each instruction is kept and each line is counted" (
  lines: List<(Line, Ending)>,
) {
  var source = "", instructions = List<Text>()
  for (line, ending) in lines {
    source.add(match line {
      // With nothing between them, a CR and an LF would be one ending.
      :blank => if source.ends_with("\r") and ending is :lf { " " } else { "" }
      :comment => "; halt"
      :bare(register) => "print r{register}"
      :remarked(register) => "print r{register} ; halt"
    })

    source.add(ending.text)
    if line is :bare(register) | :remarked(register) { instructions.push("print r{register}") }
  }

  expect listing(assemble(source)) == instructions
  expect mistake_in("{source}fly") == "line {lines.size + 1}: 'fly' isn't an instruction"
}

test "whatever assembles can be decoded" (source: Text) {
  bytes = assemble(source) catch _ { return }
  _ = Program.decode(bytes)
}
