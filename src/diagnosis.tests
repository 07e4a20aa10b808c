import ./assembler

test "the code space's last byte is past the end of the original, and the next is outside it" {
  original = Original { code: assembler.assemble("halt"), form: each(Form.all) }
  expect place_in(original, 0x0fff_ffff) == "outside the original"
  expect place_in(original, 0x1000_0000) == "in the original at 10000000: halt"
  expect place_in(original, 0x10ff_ffff) == "past the end of the original"
  expect place_in(original, each(0x1100_0000, 0xffff_ffff)) == "outside the original"
}
