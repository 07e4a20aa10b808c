import ./assembler
import ./listing

// Packs the source's instructions, and shows the result with a `|` after each bundle.
fn packed(source: Str) -> Text {
  var packer = Packer.new()
  for line in source.lines() {
    packer.add(isa.decode(assembler.assemble(line)) else panic("each line is an instruction"))
  }

  var text = "", at = 0
  while isa.decode(packer.code[at..]) is some(instruction) {
    at += instruction.size()
    text.add(listing.instruction_text(instruction))
    text.add(if at % bundle_size == 0 { " | " } else { "; " })
  }

  text.trim_suffix("; ").trim()
}

fn data_mask(from: Str) -> Text { "and r15, {from}, 0x00ffffff; or r15, r15, 0x20000000" }

fn jump_mask(from: Str) -> Text { "and r15, {from}, 0x00ffffe0; or r15, r15, 0x10000000" }

// Lines that fill `size` bytes and tell the packer nothing, and how `packed` shows them.
fn filler(size: Size) -> (Text, Text) { ("halt\n".repeat(size), "halt; ".repeat(size)) }

test "a store's whole address is masked" {
  expect packed("store8 [r1], r2") == "{data_mask("r1")}; store8 [r15], r2"
  expect packed("store32 [r1-4], r2") == "add r15, r1, -4; {data_mask("r15")}; store32 [r15], r2"
}

test "an indirect jump is masked" { expect packed("jump r1") == "{jump_mask("r1")}; jump r15" }

test "a call ends its bundle" {
  expect packed("call 0x10000000") == "pad 27; call 0x10000000 |"
  expect packed("call r1") == "pad 18; {jump_mask("r1")}; call r15 |"
}

test "an instruction that doesn't fit moves to the next bundle" {
  (fits, fits_shown) = filler(26)
  expect packed("{fits}set r1, 1") == "{fits_shown}set r1, 1 |"
  expect packed("{fits}halt\nset r1, 1") == "{fits_shown}halt; pad 5 | set r1, 1"
}

test "a mask moves along with what it protects" {
  (fits, fits_shown) = filler(16)
  masked = "{data_mask("r1")}; store8 [r15], r2"
  expect packed("{fits}store8 [r1], r2") == "{fits_shown}{masked} |"
  expect packed("{fits}halt\nstore8 [r1], r2") == "{fits_shown}halt; pad 15 | {masked}"
}

test "a plugin's own padding is dropped" { expect packed("pad 9\nhalt") == "halt" }
