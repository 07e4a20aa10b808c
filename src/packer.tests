import ./assembler
import ./listing

// Packs the source's instructions, and shows the result with a `|` after each bundle.
fn packed(source: Str) -> Text {
  var packer = Packer.new()
  for line in source.lines() {
    packer.add(isa.decode(assembler.assemble(line)) else panic("each line is an instruction"))
  }

  var text = "", at = 0
  while isa.decode(packer.code[at..]) is some(instruction) {
    at += instruction.size()
    text.add(listing.instruction_text(instruction))
    text.add(if at % bundle_size == 0 { " | " } else { "; " })
  }

  text.trim_suffix("; ").trim()
}

fn data_mask(from: Str) -> Text { "and r15, {from}, 0x00ffffff; or r15, r15, 0x20000000" }

fn jump_mask(from: Str) -> Text { "and r15, {from}, 0x00ffffe0; or r15, r15, 0x10000000" }

// Lines that fill `size` bytes, and how `packed` shows them. Each `halt` clears the hints, so put
// them before whatever the packer is meant to remember.
fn filler(size: Size) -> (Text, Text) { ("halt\n".repeat(size), "halt; ".repeat(size)) }

test "a store's whole address is masked" {
  expect packed("store8 [r1], r2") == "{data_mask("r1")}; store8 [r15], r2"
  expect packed("store32 [r1-4], r2") == "add r15, r1, -4; {data_mask("r15")}; store32 [r15], r2"
}

test "an indirect jump is masked" { expect packed("jump r1") == "{jump_mask("r1")}; jump r15" }

test "a call ends its bundle" {
  expect packed("call 0x10000000") == "pad 27; call 0x10000000 |"
  expect packed("call r1") == "pad 18; {jump_mask("r1")}; call r15 |"
}

test "an instruction that doesn't fit moves to the next bundle" {
  (fits, fits_shown) = filler(26)
  expect packed("{fits}set r1, 1") == "{fits_shown}set r1, 1 |"
  expect packed("{fits}halt\nset r1, 1") == "{fits_shown}halt; pad 5 | set r1, 1"
}

test "a mask moves along with what it protects" {
  (fits, fits_shown) = filler(16)
  masked = "{data_mask("r1")}; store8 [r15], r2"
  expect packed("{fits}store8 [r1], r2") == "{fits_shown}{masked} |"
  expect packed("{fits}halt\nstore8 [r1], r2") == "{fits_shown}halt; pad 15 | {masked}"
}

test "a plugin's own padding is kept" {
  expect packed("pad 9\nhalt") == "pad 9; halt"
  expect packed("pad 9\npad 31") == "pad 9; pad 23 | pad 31"
}

test "neighboring stores share a mask" {
  expect packed("store8 [r1+4], r2\nstore8 [r1+3], r3")
    == "add r15, r1, 4; {data_mask("r15")}; store8 [r15], r2; store8 [r15-1], r3"
}

test "a mask is shared across a constant step of its base" {
  (step, offset) = each(("add r1, r1, 4", "+5"), ("sub r1, r1, 4", "-3"))
  expect packed("store8 [r1], r2\n{step}\nstore8 [r1+1], r2")
    == "{data_mask("r1")}; store8 [r15], r2; {step}; store8 [r15{offset}], r2"
}

test "a mask isn't shared with another base, a changed one, or a store that's too far off" {
  rest = each(
    "store8 [r3], r2",
    "load32 r1, [r1]\nstore8 [r1], r2",
    "add r1, r3, 4\nstore8 [r1], r2",
    "add r1, r1, 32767\nstore8 [r1+1], r2",
  )

  expect packed("store8 [r1], r2\n{rest}").count("and r15") == 2
}

test "a new bundle needs a new mask" {
  store = "store8 [r15], r2"
  expect packed("store8 [r1], r2\n".repeat(6))
    == "{data_mask("r1")}; {"{store}; ".repeat(4)}{store} | {data_mask("r1")}; {store}"

  (before, before_shown) = filler(23)
  expect packed("{before}set r1, 0x20000000\nstore8 [r1], r2")
    == "{before_shown}set r1, 0x20000000; pad 3 | {data_mask("r1")}; {store}"
}

test "an effect comes right after the one before, and takes no mask from it" {
  end = each("halt", "trap", "jump 0x10000000")
  masked = "{data_mask("r1")}; store8 [r15], r2"
  expect packed("set r1, 0x20000000\n{end}\nstore8 [r1], r2")
    == "set r1, 0x20000000; {end}; {masked}"
  expect packed("store8 [r1], r2\n{end}\nstore8 [r1], r2").ends_with(" | {masked}")
  expect packed("address r1, 0x10000020\njump r1\njump r1")
    == "address r1, 0x10000020; jump r1; {jump_mask("r1")}; jump r15"
}

test "a mask is still shared across a branch" {
  branch = "beq r3, r4, 0x10000000"
  expect packed("store8 [r1], r2\n{branch}\nstore8 [r1+1], r2")
    == "{data_mask("r1")}; store8 [r15], r2; {branch}; store8 [r15+1], r2"
}

test "an address that the plugin has pinned down itself needs no mask" {
  source = each(
    "set r1, 0x20ffffff\nstore32 [r1+4], r2",
    "set r1, 0x20000000\nmove r3, r1\nstore8 [r3], r2",
    "and r1, r2, 255\nor r1, r1, 0x20800000\nstore8 [r1], r2",
    "address r1, 0x10000020\njump r1",
    "and r1, r2, 96\nor r1, r1, 0x10000080\njump r1",
  )

  expect packed(source) == source.replace("\n", "; ")
}

test "a call to a known entry needs no mask, and still ends its bundle" {
  expect packed("address r1, 0x10000020\ncall r1") == "address r1, 0x10000020; pad 24; call r1 |"
}

test "an address that's nearly pinned down is masked" {
  source = each(
    "set r1, 0x21000000\nstore8 [r1], r2",
    "and r1, r2, 0x1000000\nor r1, r1, 0x20000000\nstore8 [r1], r2",
    "set r1, 0x10000001\njump r1",
    "and r1, r2, 16\nor r1, r1, 0x10000000\njump r1",
  )

  expect packed(source).count("and r15") == 1
}
