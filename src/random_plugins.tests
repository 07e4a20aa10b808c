// Makes up plugins for tests.
//
// In one that behaves, r3 to r5 hold numbers, r6 to r8 point near the middle of the data, r9 and
// r14 hold code addresses, r10 counts the passes of the main loop, r11 is 0, and r12 is a base
// that's outside the data. One that's faulty also stores and jumps through its numbers.
import random { Rng }
import core/isa { Condition, Operation }

const blocks = 12

// Few values, so that stores often share a base and overlap, and the ends of an offset's range.
const offsets = [0, 0, 1, 4, -4, 8, 32_767, -32_768]

// Returns the source of a plugin that halts, and keeps its stores in its data unless it's faulty.
pub fn source(seed: Int, is_faulty: Bool) -> Text {
  var rng = random.new(seed)
  var text = "set r6, 0x20800000\nset r7, 0x20800010\nmove r8, r6\nset r10, 3\nmove r3, r0\n"
  for block in 0..blocks {
    text.add("block{block}:\n")
    for _ in 0..rng.below(12) {
      text.add(if is_faulty and rng.below(8) == 0 { fault(edit rng) } else { work(edit rng) })
      text.add("\n")
    }

    text.add("{transfer(edit rng, "block{rng.between(block + 1, blocks)}")}\n")
  }

  text.add("block{blocks}: sub r10, r10, 1\nbne r10, r11, block0\nhalt\nfunction:\n")
  for _ in 0..6 { text.add("{work(edit rng)}\n") }
  text + "jump r14\n"
}

fn work(edit rng: Rng) -> Text {
  number = "r{rng.between(3, 5)}"
  other_number = "r{rng.between(3, 5)}"
  pointer = "r{rng.between(6, 8)}"
  other_pointer = "r{rng.between(6, 8)}"
  bits = if rng.chance(0.5) { 8 } else { 32 }
  operation = Operation.all[rng.below(Operation.all.size)].mnemonic
  match rng.below(24) {
    0 => "set {number}, {rng.below(1 << 32)}"
    1 => "add {number}, {other_number}, {rng.below(1 << 32)}"
    2 => "{operation} {number}, {number}, {other_number}"
    3 => "load{bits} {number}, {access(edit rng, pointer)}"
    4 => "set {pointer}, {0x2080_0000 + rng.below(16)}"
    5 => "move {pointer}, {other_pointer}"
    6 => "{if bits == 8 { "add" } else { "sub" }} {pointer}, {other_pointer}, {rng.between(-8, 8)}"
    7 => "add {pointer}, {pointer}, {rng.between(-8, 8)}"
    8 => "and {pointer}, {number}, 0x1c\nor {pointer}, {pointer}, 0x20800000"
    9 => "store32 [r13-4], {other_pointer}\nload32 {pointer}, [r13-4]"
    10 => "set r12, 0x1ffffff0\nstore{bits} [r12+{rng.between(16, 24)}], {number}"
    11 => "pad {rng.between(1, 31)}"
    12..=15 => "store{bits} {access(edit rng, "r6")}, {number}"
    16..=19 => {
      // Two stores that fit in one bundle, so the second may share a mask across the change.
      change = match rng.below(4) {
        0 => "add {pointer}, {other_pointer}, {rng.between(-8, 8)}"
        1 => "sub {pointer}, {other_pointer}, {rng.between(-8, 8)}"
        2 => "move {pointer}, {other_pointer}"
        else => "xor {pointer}, {pointer}, 4"
      }

      "store8 [{pointer}], r10\n{change}\nstore{bits} {access(edit rng, pointer)}, {number}"
    }
    else => "store{bits} {access(edit rng, pointer)}, {number}"
  }
}

// Ends a block by running on, calling the function, or jumping to `later`.
fn transfer(edit rng: Rng, later: Str) -> Text {
  branch = Condition.all[rng.below(4)].mnemonic
  match rng.below(11) {
    0 => "call function"
    1 => "address r9, function\ncall r9"
    2 => "address r9, function\n{work(edit rng)}\ncall r9"
    3 => "address r9, {later}\n{work(edit rng)}\njump r9"
    4 => "jump {later}"
    5..=7 => "{branch} r3, r4, {later}\n{work(edit rng)}"
    8 => {
      other = "block{rng.between(0, blocks)}"
      "address r9, {later}\naddress r14, {other}\n{branch} r9, r14, {later}\n{work(edit rng)}"
    }
    else => ""
  }
}

fn fault(edit rng: Rng) -> Text {
  number = "r{rng.between(3, 5)}"
  match rng.below(8) {
    0 => "move r{rng.between(6, 8)}, r0"
    1 => "or r6, r6, 0x40000000\nstore8 [r6], r1"
    2 => "address r9, function\nadd r9, r9, {rng.below(64)}\ncall r9"
    3 => "and r9, {number}, 0x3ff\njump r9"
    4 => "store32 {access(edit rng, number)}, r1"
    // The other faults mostly reach unmapped memory, which stops an unchecked run harmlessly.
    else => "store8 [r0+{rng.below(8)}], r1"
  }
}

fn access(edit rng: Rng, base: Str) -> Text {
  offset = offsets[rng.below(offsets.size)]
  if offset < 0 { "[{base}{offset}]" } else { "[{base}+{offset}]" }
}

// Returns the source of a few short effects, which tend to share bundles. Wherever it's started, it
// stores only in the first 64 bytes of its data. It comes to a `halt` or a `trap`, unless it jumps
// through a register that it hasn't set.
pub fn effects(seed: Int) -> Text {
  var rng = random.new(seed), text = ""
  for _ in 0..4 {
    for _ in 0..rng.below(4) { text.add("{stroke(edit rng)}\n") }
    text.add(match rng.below(6) {
      0 => "trap\n"
      1 => "jump done\n"
      2 => "jump r9\n"
      3 => "address r9, done\njump r9\n"
      else => "halt\n"
    })
  }

  text + "done: halt\nfunction: store8 [r2+5], r1\njump r14\n"
}

fn stroke(edit rng: Rng) -> Text {
  match rng.below(14) {
    0 => "set r2, {0x2000_0000 + rng.below(4)}"
    1 => "and r2, r1, 3\nor r2, r2, 0x20000000"
    2 => "add r2, r2, 1"
    3 => "address r9, done"
    4 => "bne r1, r3, done"
    5 => "call function"
    6 => "pad {rng.between(1, 8)}"
    7..=9 => "store8 [r2], r1"
    else => "store8 [r2+{rng.between(1, 4)}], r1"
  }
}
