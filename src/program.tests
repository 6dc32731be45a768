import ./helpers { listing }

// This has every kind of operand.
const sample: [u8] = [
  'R', 'A', 'P', '1', 4, 0, 0, 0,
  0x01, 15, 2, 0, 0, 0, 0xfe, 0xd4,
  0x05, 1, 2, 3,
  0x32, 4, 5, 0xff, 0xff, 0xff, 0xff,
  0x21, 6, 7, 4, 0, 0, 0,
]

fn sample_with(offset: Size, byte: u8) -> List<u8> {
  var bytes = copy sample
  bytes[offset] = byte
  bytes
}

test "the format, worked by hand" {
  expect listing(sample) == ["set r15, -300", "mul r1, r2, r3", "xaddi x4, x5, -1", "jlt r6, r7, 4"]
}

test "no two instructions share an opcode" {
  expect Set.of(Op.all.map(op => op.code)).size == Op.all.size
}

test "a program that's cut short anywhere is refused" {
  for size in 4..sample.size {
    expect Program.decode(sample[..size]) fails Malformed { flaw: :truncated, .. }
  }
}

test "a refusal says where the flaw is" {
  expect Program.decode("") fails Malformed { offset: 0, flaw: :not_a_program }
  expect Program.decode(sample_with(3, '2')) fails Malformed { offset: 0, flaw: :not_a_program }
  expect Program.decode(sample_with(9, 16)) fails Malformed { offset: 9, flaw: :bad_register }
  expect Program.decode(sample_with(13, 0xff)) fails Malformed { offset: 34, flaw: :truncated }
  expect Program.decode(sample_with(16, 0xff)) fails Malformed { offset: 16, flaw: :unknown_opcode }
  expect Program.decode(sample_with(30, 5)) fails Malformed { offset: 30, flaw: :bad_target }
  expect Program.decode(concat([sample, [0]])) fails Malformed { offset: 34, flaw: :trailing_bytes }
}

test "a damaged program is refused, or else can be listed" (position: u8, byte: u8) {
  lines = listing(sample_with(Int(position) % sample.size, byte)) catch _ { return }
  expect lines.size == 4
}
