// Turns assembly text into program bytes.
//
//   total = r1                   ; a name for a register
//   again: add total, total, r2  ; a label, an instruction and a comment
import big
import ./program { Op, Operand, Register }

pub data Mistake { line_number: Int, message: Text }

pub Mistake is Shown {
  fn text(self) -> Text { "line {@line_number}: {@message}" }
}

type Statement { line_number: Int, mnemonic: Str, operands: List<Str> }

// What a name stands for.
type Meaning = number(Register) | index(Register) | label(Size)
type Names = Map<Text, Meaning>

const name_characters = ascii_set_where(c => c is 'a'..='z' | 'A'..='Z' | '0'..='9' | '_')

pub fn assemble(source: Str) -> List<u8> fails Mistake {
  text = source.replace("\r\n", "\n").replace("\r", "\n")  // A lone CR ends a line too.

  // Names are collected first, since a jump may come before its label.
  var names = register_names(), statements = List<Statement>()
  for index, line in text.lines() {
    if parse_line(line, index + 1, statements.size, edit names) is some(statement) {
      statements.push(statement)
    }
  }

  var bytes = copy program.magic.bytes
  bytes.put_le32(u32(statements.size))
  for statement in statements { encode(statement, names, statements.size, edit bytes) }
  bytes
}

fn register_names() -> Names {
  var names = Map<Text, Meaning>()
  for register in 0..program.register_count {
    names["r{register}"] = :number(u8(register))
    names["x{register}"] = :index(u8(register))
  }

  names
}

// Defines the line's names, and returns its instruction if it has one.
fn parse_line(
  line: Str,
  line_number: Int,
  next_instruction: Size,
  edit names: Names,
) -> Statement? {
  var code = line.cut(';').0.trim()
  if code.cut(':') is (label, some(rest)) {
    define(edit names, label.trim(), :label(next_instruction), line_number)
    code = rest.trim()
  }

  if code.cut('=') is (name, some(rest)) {
    meaning = names.get(rest.trim())
      else fail Mistake { line_number, message: "'{rest.trim()}' isn't defined yet" }
    define(edit names, name.trim(), meaning, line_number)
    return none
  }

  mnemonic = try code.words().first()
  rest = code[mnemonic.size..]
  operands = if rest.is_empty() { List<Str>() } else { rest.split(',').map(part => part.trim()) }
  Statement { line_number, mnemonic, operands }
}

fn define(edit names: Names, name: Str, meaning: Meaning, line_number: Int) {
  if name.is_empty() or name[0].is_digit() or name.skip(0, name_characters) < name.size {
    fail Mistake { line_number, message: "'{name}' can't be a name" }
  }

  if names.has(name) {
    fail Mistake { line_number, message: "'{name}' is already defined" }
  }

  names[name] = meaning
}

fn encode(statement: Statement, names: Names, count: Size, edit bytes: List<u8>) {
  Statement { line_number, mnemonic, operands } = statement
  op = Op.from_name(mnemonic)
    else fail Mistake { line_number, message: "'{mnemonic}' isn't an instruction" }
  if operands.size != op.operands.size {
    fail Mistake {
      line_number,
      message: "{mnemonic} takes {op.operands.size.with_noun("operand")}",
    }
  }

  bytes.push(op.code)
  for position, text in operands {
    kind = op.operands[position]
    encoded = encode_operand(kind, text, names, count)
      else fail Mistake { line_number, message: "expected {expected(kind)}, but found '{text}'" }
    bytes.extend(encoded)
  }
}

// Returns none if the text isn't that kind of operand.
fn encode_operand(kind: Operand, text: Str, names: Names, count: Size) -> List<u8>? {
  var bytes = List<u8>()
  match (kind, names.get(text)) {
    (:number, some(:number(register))) | (:index, some(:index(register))) => bytes.push(register)
    (:number | :index, _) => return none
    (:word, _) => bytes.put_le32(u32.wrap(try i32.of(try text.to_int())))
    (:constant, _) => {
      digits = (try big.Integer.parse_decimal(text, max_digits: text.size)).signed_bytes()
      bytes.put_le32(try u32.of(digits.size))
      bytes.extend(digits)
    }
    (:target, some(:label(target))) => bytes.put_le32(u32(target))
    (:target, _) => {
      target = try text.parse_digits(10)
      if target > count { return none }
      bytes.put_le32(u32(target))
    }
  }

  bytes
}

table expected(kind: Operand) -> Str {
  :number   => "a number register, r0 to r15"
  :index    => "an index register, x0 to x15"
  :word     => "an integer that fits in 32 bits"
  :constant => "an integer"
  :target   => "a label"
}
