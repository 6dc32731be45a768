// The instruction set, and the bytes that a program is stored in.
//
//   4 bytes   "RAP1"
//   4 bytes   the number of instructions
//   the rest  the instructions, each an opcode byte followed by its operands
//
// A register takes one byte. A word or a jump's target, which is an instruction's number, takes
// four. A constant is a four-byte length, and then that many bytes of big-endian two's complement.
// Every four-byte field is little-endian.
must only panic explicitly

import big
import cursor { Cursor }

pub const magic = "RAP1"
pub const register_count = 16
pub const cell_count = 1 << 20

pub type Register = u8 where it < register_count

// A number register holds remainders. An index register holds a plain 32-bit word, for addresses.
pub type Operand = number | index | word | constant | target

pub table Op | code: u8 | operands: [Operand] {
  halt       | 0x00     | []
  set        | 0x01     | [:number, :constant]
  mov        | 0x02     | [:number, :number]
  add        | 0x03     | [:number, :number, :number]
  sub        | 0x04     | [:number, :number, :number]
  mul        | 0x05     | [:number, :number, :number]
  neg        | 0x06     | [:number, :number]
  load       | 0x07     | [:number, :index]
  store      | 0x08     | [:number, :index]
  input      | 0x09     | [:number]
  cap        | 0x0a     | [:number, :number]
  jmp        | 0x10     | [:target]
  jeq        | 0x11     | [:number, :number, :target]
  jne        | 0x12     | [:number, :number, :target]
  print      | 0x20     | [:number]
  jlt        | 0x21     | [:number, :number, :target]
  jle        | 0x22     | [:number, :number, :target]
  div        | 0x23     | [:number, :number, :number]
  mod        | 0x24     | [:number, :number, :number]
  tighten    | 0x25     | [:number]
  xget       | 0x26     | [:index, :number]
  exdiv      | 0x27     | [:number, :number, :number]
  xset       | 0x30     | [:index, :word]
  xadd       | 0x31     | [:index, :index, :index]
  xaddi      | 0x32     | [:index, :index, :word]
  xmul       | 0x33     | [:index, :index, :index]
  xjlt       | 0x34     | [:index, :index, :target]
}

pub data Instruction {
  op: Op,
  // The register that each operand names, or 0 if it's another kind of operand.
  registers: [Register; 3] = [0; 3],
  // A word, a target, or a position among the program's constants.
  immediate: Int = 0,
}

pub type Program {
  pub readonly instructions: List<Instruction>,
  pub readonly constants: List<big.Integer>,
}
  claim every instruction in @instructions {
    is_well_formed(instruction, @instructions.size, @constants.size)
  }

// Whether the instruction's jump stays in the program, its constant exists and its word fits.
pub spec fn is_well_formed(instruction: Instruction, count: Int, constant_count: Int) -> Bool {
  match instruction.op {
    :jmp | :jeq | :jne | :jlt | :jle | :xjlt => 0 <= instruction.immediate <= count
    :set => 0 <= instruction.immediate < constant_count
    else => i32.min_value() <= instruction.immediate <= i32.max_value()
  }
}

pub table Flaw   | message: Str {
  not_a_program  | "it doesn't begin with RAP1, so it may need to be assembled"
  truncated      | "the program is cut short"
  unknown_opcode | "no instruction has this opcode"
  bad_register   | "registers are numbered from 0 to 15"
  bad_target     | "the jump goes outside the program"
  trailing_bytes | "there's more after the last instruction"
}

pub data Malformed { offset: Size, flaw: Flaw }

pub Malformed is Shown {
  fn text(self) -> Text { "byte {@offset}: {@flaw.message}" }
}

// Checks the whole program, so that nothing runs if any part of it is malformed.
pub fn Program.decode(bytes: [u8]) -> Program fails Malformed {
  claim never panics
  claim terminates

  if not bytes.starts_with(magic) { fail Malformed { offset: 0, flaw: :not_a_program } }
  var input = cursor.new(bytes), instructions = List<Instruction>(), constants = List<big.Integer>()
  {
    _ = input.bytes(magic.size)
    count = input.le32()
    for done in 0..count {
      invariant instructions.size == done
      invariant every each in instructions { is_well_formed(each, count, constants.size) }

      instructions.push(decode_instruction(edit input, count, edit constants))
    }
  } catch cursor.Error(_) {
    fail Malformed { offset: bytes.size, flaw: :truncated }
  }

  if not input.is_at_end() {
    fail Malformed { offset: input.position(), flaw: :trailing_bytes }
  }

  Program { instructions, constants }
}

fn decode_instruction(
  edit input: Cursor,
  count: u32,
  edit constants: List<big.Integer>,
) -> Instruction {
  claim constants.size >= old constants.size
  claim if succeeds { is_well_formed(result, count, constants.size) }

  start = input.position()
  code = input.u8()
  op = Op.all.first_where(each => each.code == code)
    else fail Malformed { offset: start, flaw: :unknown_opcode }
  var instruction = Instruction { op }
  for position, operand in op.operands {
    invariant if position == op.operands.size {
      is_well_formed(instruction, count, constants.size)
    } else {
      instruction.immediate == 0
    }

    offset = input.position()
    match operand {
      :number | :index => {
        register = Register.of(input.u8()) else fail Malformed { offset, flaw: :bad_register }
        instruction.registers[position] = register
      }
      :word => instruction.immediate = i32.wrap(input.le32())
      :constant => {
        length = input.le32()
        instruction.immediate = constants.size
        constants.push(big.Integer.from_signed_bytes(input.bytes(length)))
      }
      :target => {
        // A jump to just past the last instruction ends the program.
        instruction.immediate = input.le32()
        if instruction.immediate > count { fail Malformed { offset, flaw: :bad_target } }
      }
    }
  }

  instruction
}

// Writes an instruction as the assembler reads it, but with a number for a jump's target.
pub fn Program.describe(self, at: Size) -> Text {
  instruction = @instructions.get(at) else panic("there's no such instruction")
  var text: Text = instruction.op.name
  for position, operand in instruction.op.operands {
    text.add(if position == 0 { " " } else { ", " })
    text.add(match operand {
      :number => "r{instruction.registers[position]}"
      :index => "x{instruction.registers[position]}"
      :word | :target => "{instruction.immediate}"
      :constant => "{@constants.get(instruction.immediate) else panic("decode stored it")}"
    })
  }

  text
}
