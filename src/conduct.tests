import ./assembler
import ./helpers { mirror, rain }
import ./random_plugins
import ./studio

// Runs the plugin until it stops, and returns false if it misbehaves or leaves a code address on
// the canvas.
fn keeps_to_the_rules(source: Str) -> Bool {
  code = assembler.assemble(source)
  var running = studio.first_machine(copy "(a /\n         <b".bytes), marks = Marks.new()
  while isa.decode(code[running.pc - layout.code_start..]) is some(instruction) {
    if not marks.follow(instruction, running.registers) { return false }
    if running.step(code) is not none { break }
  }

  marks.bytes[..running.memory.drawing.size].all(mark => mark is :plain)
}

test "the sound example behaves, and the faulty one doesn't" {
  expect keeps_to_the_rules(mirror.utf8_lossy())
  expect not keeps_to_the_rules(rain.utf8_lossy())
}

test "the made-up plugins that are meant to behave do" (seed: u32) {
  expect keeps_to_the_rules(random_plugins.source(seed, is_faulty: false))
}

// r4 holds a code address, and the word below the stack holds a copy of it.
fn with_address(use: Str) -> Text { "address r4, end\nstore32 [r13-4], r4\n{use}\nend: halt" }

test "a code address may be copied, saved, loaded back, compared with 0 or another, and overwritten" {
  use = each(
    "move r5, r4\njump r5",
    "load32 r5, [r13-4]\ncall r5",
    "beq r4, r5, end\nblt r5, r4, end",
    "beq r4, r4, end",
    "here: address r5, here\nblt r5, r4, end",
    "set r4, 1\nadd r4, r4, 1",
    "store32 [r13-4], r1\nload8 r5, [r13-2]",
  )

  expect keeps_to_the_rules(with_address(use))
}

test "a plugin misbehaves if it looks into a code address, makes one up, or stores outside its data" {
  use = each(
    "add r5, r4, 0",
    "sub r5, r1, r4",
    "set r5, 0x10000020\nblt r5, r4, end",
    "set r5, 0x10000020\nblt r4, r5, end",
    "load8 r5, [r4]",
    "store8 [r2], r4",
    "load8 r5, [r13-1]",
    "load32 r5, [r13-5]",
    "store8 [r13-3], r1\nload32 r5, [r13-4]",
    "set r5, 0x10000000\njump r5",
    "store8 [r2-1], r1",
    "store32 [r13-3], r1",
  )

  expect not keeps_to_the_rules(with_address(use))
}

test "a code address may pass through the canvas, but not stay on it" {
  expect keeps_to_the_rules(with_address("store32 [r2], r4\nstore32 [r2], r1"))
  expect not keeps_to_the_rules(with_address("store32 [r2], r4"))
}
