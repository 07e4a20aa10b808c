// These tests are outside src/core, since nothing in there can import the assembler.
import core/layout
import core/verifier { Reason, Rejection, allows_start, verify }
import ./helpers

const data_mask = "and r1, r2, 0xffffff\nor r1, r1, 0x20000000"
const jump_mask = "and r1, r2, 0xffffe0\nor r1, r1, 0x10000000"

// Returns where and why the code is rejected, once traps have filled its last bundle.
fn rejection(source: Str) -> (Size, Reason)? {
  code = helpers.in_whole_bundles(source)
  verify(code) catch rejected { return (rejected.offset, rejected.reason) }
  none
}

test "masked stores and jumps are accepted" {
  expect rejection("") is none
  expect rejection("{data_mask}\nstore8 [r1-32768], r0\nstore32 [r1+32767], r0") is none
  expect rejection("{data_mask}\nmove r3, r1\nset r1, 0\nstore8 [r3], r0") is none
  expect rejection("{jump_mask}\n{each("jump", "call")} r1") is none
  expect rejection("pad 16\n{data_mask}\nstore8 [r1], r0") is none
}

test "any instructions that pin an address down will do for a mask" {
  expect rejection("set r1, 0x20ffffff\nstore8 [r1], r0") is none
  expect rejection("and r1, r1, 0xfc\nor r1, r1, 0x20000100\nstore32 [r1], r0") is none
  expect rejection("or r1, r1, 0x20000000\nand r1, r1, 0x20ffffff\nstore32 [r1], r0") is none
  expect rejection("address r1, 0x10000040\ncall r1") is none
}

test "a store needs a whole mask, on its own base register" {
  expect rejection("store8 [r1], r0") == (0, :unmasked_store)
  expect rejection("and r1, r1, 0xffffff\nstore8 [r1], r0") == (6, :unmasked_store)
  expect rejection("or r1, r1, 0x20000000\nstore8 [r1], r0") == (6, :unmasked_store)
  expect rejection("set r1, {each("0x1fffffff", "0x21000000")}\nstore8 [r1], r0")
    == (6, :unmasked_store)
  expect rejection("and r1, r1, 0x1ffffff\nor r1, r1, 0x20000000\nstore8 [r1], r0")
    == (12, :unmasked_store)
  expect rejection("{data_mask}\nstore8 [r2], r1") == (12, :unmasked_store)
  expect rejection("{jump_mask}\nstore8 [r1], r0") == (12, :unmasked_store)
}

test "a mask is lost when its register changes" {
  change = each(
    "add r1, r1, 1",
    "or r1, r1, r2",
    "or r1, r1, 0x40000000",
    "load32 r1, [r1]",
    "move r1, r2",
  )
  expect rejection("{data_mask}\n{change}\nstore8 [r1], r0") is some((_, :unmasked_store))
}

test "a mask doesn't reach into the next bundle" {
  expect rejection("pad 20\n{data_mask}\nstore8 [r1], r0") == (32, :unmasked_store)
  expect rejection("pad 26\n{data_mask}\nstore8 [r1], r0") == (38, :unmasked_store)
  expect rejection("pad 20\n{jump_mask}\njump r1") == (32, :unmasked_jump)
}

test "an indirect jump has to be masked to the start of a bundle" {
  jump = each("jump r1", "call r1")
  expect rejection(jump) == (0, :unmasked_jump)
  expect rejection("{data_mask}\n{jump}") == (12, :unmasked_jump)
  expect rejection("and r1, r1, 0xfffff0\nor r1, r1, 0x10000000\n{jump}") == (12, :unmasked_jump)
  expect rejection("address r1, 0x10000001\n{jump}") == (6, :unmasked_jump)
}

test "a direct jump can't skip a mask, or leave the code" {
  jump = each("jump", "call", "beq r0, r0,")
  expect rejection("{data_mask}\nskip: store8 [r1], r0\n{jump} skip") == (16, :bad_target)
  expect rejection("{jump} {each("0x0fffffe0", "0x11000000", "0x20000000")}") == (0, :bad_target)
  expect rejection("{jump} {each("0x10000000", "0x10ffffe0")}") is none
}

test "a store that's hidden in a number can't be reached" {
  expect rejection("set r1, 0x00000012") is none
  expect rejection("set r1, 0x00000012\njump 0x10000002") == (6, :bad_target)
}

test "no instruction may cross a boundary" {
  expect rejection("pad 26\nset r1, 0") is none
  expect rejection("pad 27\nset r1, 0") == (27, :crosses_boundary)
  expect rejection("pad 2\npad 31") == (2, :crosses_boundary)
}

test "every byte has to be code, even if it can't be reached" {
  expect rejection("halt\nbytes {each("0xff", "0x80", "0x07, 0x11")}") == (1, :bad_instruction)
}

test "the code has to be whole bundles, and leave the last of its space free" {
  expect verify(List.filled(33, 0)) fails Rejection { offset: 32, reason: :partial_bundle }
  expect verify(List.filled(layout.code_space, 0)) fails Rejection { reason: :too_large, .. }
}

// Whether the verifier finds that a run which starts at `rest` would miss a mask in `skipped`.
fn skips_mask(skipped: Str, rest: Str) -> Bool {
  (code, start) = helpers.joined(skipped, rest)
  not allows_start(code, start)
}

test "a run may start before a mask or after what it protects, but not between them" {
  (mask, protected) = each(
    (data_mask, "store8 [r1], r0"),
    (jump_mask, "jump r1"),
    (jump_mask, "call r1"),
    ("set r1, 0x20000000", "store8 [r1], r0"),
    ("address r1, 0x10000000", "jump r1"),
  )

  earlier = each("halt", "pad 31\nhalt\nhalt")
  between = each("", "pad 1", "move r3, r4", "beq r3, r4, 0x10000000")
  expect not skips_mask(earlier, "{mask}\n{between}\n{protected}")
  expect skips_mask("{earlier}\n{mask}", "{between}\n{protected}")
  expect not skips_mask("{earlier}\n{mask}\n{between}\n{protected}", "move r3, r4")
}

test "a run may not start halfway through a mask" {
  expect skips_mask("and r0, r0, 0xffffff", "or r0, r0, 0x20000000\nstore8 [r0], r1")
}

test "a run may skip the mask of a store that it can't run on to" {
  leave = each("halt", "trap", "jump 0x10000000", "call 0x10000000", "set r3, 0x10000000\njump r3")
  expect not skips_mask(data_mask, "{leave}\nstore8 [r1], r0")
}
