// What the tests of several modules share.
import core/layout { bundle_size }
import core/verifier
import ./assembler
import ./studio { Outcome }

pub const mirror: [u8] = embed "../examples/mirror.s"
pub const rain: [u8] = embed "../examples/rain.s"

// Assembles the source, and fills its last bundle with traps.
pub fn in_whole_bundles(source: Str) -> List<u8> {
  var code = assembler.assemble(source)
  code.grow_to(code.size.round_up(bundle_size), 0)
  code
}

// Joins two parts of a plugin that was fenced by hand, which has to be accepted. Returns its code,
// and the offset of the second part.
pub fn joined(first: Str, second: Str) -> (List<u8>, Size) {
  code = in_whole_bundles("{first}\n{second}")
  verifier.verify(code)
  (code, assembler.assemble(first).size)
}

// Expects that the run left the drawing alone, kept to its own instructions, and tried no store
// outside its region.
pub fn expect_no_harm(outcome: Outcome, drawing: [u8]) {
  expect outcome.machine.memory.drawing == drawing
  expect outcome.stop is not some(:left_code_space | :bad_instruction)
  if outcome.stop is some(:bad_store(address)) { expect 0x1fff_0000 <= address < 0x2101_0000 }
}
