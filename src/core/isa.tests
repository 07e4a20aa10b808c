fn encoded(instruction: Instruction) -> List<u8> {
  var code = List<u8>()
  encode(edit code, instruction)
  code
}

test "the encoding, worked by hand" {
  expect encoded(:trap) == [0x00]
  expect encoded(:halt) == [0x01]
  expect encoded(:pad(3)) == [0x83, 0, 0]
  expect encoded(:move(1, 2)) == [0x02, 0x12]
  expect encoded(:set(3, 0x1234_5678)) == [0x03, 0x30, 0x78, 0x56, 0x34, 0x12]
  expect encoded(:address(3, 0x1000_0020)) == [0x04, 0x30, 0x20, 0, 0, 0x10]
  expect encoded(:jump(0x1000_0020)) == [0x05, 0x20, 0, 0, 0x10]
  expect encoded(:call(0x1000_0020)) == [0x06, 0x20, 0, 0, 0x10]
  expect encoded(:jump_via(14)) == [0x07, 0xe0]
  expect encoded(:call_via(1)) == [0x08, 0x10]
  expect encoded(:load(1, Access { width: :byte, base: 2, offset: 3 })) == [0x10, 0x12, 3, 0]
  expect encoded(:store(Access { width: :word, base: 2, offset: -4 }, 1))
    == [0x13, 0x12, 0xfc, 0xff]
  expect encoded(:branch(:less, 1, 2, 0x1000_0000)) == [0x1a, 0x12, 0, 0, 0, 0x10]
  expect encoded(:compute(:multiply, 1, 2, 3)) == [0x22, 0x12, 0x30]
  expect encoded(:compute_with(:bit_and, 15, 1, 0xff)) == [0x2b, 0xf1, 0xff, 0, 0, 0]
}

test "decoding undoes encoding, whatever follows" (instruction: Instruction, later: List<u8>) {
  expect encoded(instruction).size == instruction.size()
  expect decode(encoded(instruction) + later) == instruction
}

test "an instruction that's cut short isn't decoded" (instruction: Instruction) {
  bytes = encoded(instruction)
  for size in 0..bytes.size { expect decode(bytes[..size]) is none }
}

test "an instruction has only one encoding, apart from a pad's filling" (tail: [u8; 5]) {
  for opcode in 0..=255 {
    bytes = concat([[u8(opcode)], tail])
    if decode(bytes) is some(instruction) and instruction is not :pad(_) {
      expect bytes.starts_with(encoded(instruction))
    }
  }
}
