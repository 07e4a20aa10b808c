import ./assembler

test "a plugin reads the drawing and paints on a copy" {
  source = """
    add r0, r0, r1
    load8 r3, [r0-1]
    and r2, r2, 0xffffff
    or r2, r2, 0x20000000
    store8 [r2], r3
    halt
    pad 8
    """

  outcome = run(assembler.assemble(source), [1, 2, 3], 100)
  expect outcome.stop == :halted and outcome.steps == 6
  expect outcome.canvas() == [3, 2, 3]
  expect outcome.machine.memory.drawing == [1, 2, 3]
}

test "a plugin that would overwrite the drawing only runs unchecked" {
  code = assembler.assemble("store8 [r0], r1\nhalt\npad 27")
  expect run(code, [9], 100) fails verifier.Rejection { reason: :unmasked_store, .. }
  expect run_machine(code, [9], 100).machine.memory.drawing == [1]
}

test "a store past either end of the data stops in a guard strip" {
  (base, offset, address) =
    each((0x2000_0000, "-32768", 0x1fff_8000), (0x20ff_ffff, "+32767", 0x2100_7ffe))
  code = assembler.assemble("set r1, {base}\nstore32 [r1{offset}], r0\npad 22")
  expect run(code, [], 100).stop == :bad_store(u32(address))
}

test "a jump to a bundle that the plugin didn't fill traps" {
  expect run(assembler.assemble("jump 0x10ffffe0\npad 27"), [], 100).stop == :trapped
}

test "a plugin that never halts uses up its steps" {
  outcome = run(assembler.assemble("again: jump again\npad 27"), [], 100)
  expect outcome.stop is none and outcome.steps == 100
}
