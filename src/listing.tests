import ./assembler

fn listed(code: [u8]) -> Text {
  var text = List<u8>()
  write(code, piece => text.extend(piece))
  text.utf8_lossy()
}

test "a listing has addresses, bundles and bytes that aren't code" {
  code = assembler.assemble("store32 [r13-4], r14\npad 28\nand r1, r2, 0xffffff\nbytes 255")
  expected = """
    store32 [r13-4], r14                ; 10000000
    pad 28                              ; 10000004

    and r1, r2, 0x00ffffff              ; 10000020
    bytes 0xff                          ; 10000026

    """

  expect listed(code) == expected
}

test "a listing assembles to the same code" (instructions: List<Instruction>) {
  var code = List<u8>()
  for instruction in instructions { isa.encode(edit code, instruction) }
  expect assembler.assemble(listed(code)) == code
}

test "a listing of any bytes assembles to as many" (code: List<u8>) {
  expect assembler.assemble(listed(code)).size == code.size
}
