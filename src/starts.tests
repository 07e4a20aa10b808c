import ./assembler
import ./random_plugins
import ./rewriter
import ./studio

// Some addresses in a row, which are enough to cover a check and the bundle after it.
fn some_addresses(code: [u8], seed: u32) -> List<u32> {
  List.filled_by(3 * bundle_size, step => u32(layout.code_start + Int(seed) % code.size + step))
}

test "a faulty plugin does no harm, wherever it starts" (seed: u32) {
  drawing = List.filled(64, u8(0xaa))
  raw = assembler.assemble(random_plugins.source(seed, is_faulty: true))
  code = rewriter.rewrite(raw).code
  for address in some_addresses(code, seed) {
    outcome = studio.run(code, drawing, 100, address) catch studio.BadStart(_) { continue }
    expect outcome.machine.memory.drawing == drawing
    expect outcome.stop is not some(:left_code_space | :bad_instruction)
    if outcome.stop is some(:bad_store(at)) { expect 0x1fff_0000 <= at < 0x2101_0000 }
  }
}

test "wherever a strict form starts, it's called stray if and only if its store or jump is" {
  (source, stray): (Str, checks.Stray?) = each(
    ("store8 [r2], r1", none),
    ("store8 [r13-1], r1", none),
    ("store32 [r13-4], r1", none),
    ("store8 [r2-1], r1", :store(0x1fff_ffff)),
    ("store32 [r13-3], r1", :store(0x20ff_fffd)),
    ("jump r3", :jump(0)),
    ("call r0", :jump(0x4000_0000)),
  )

  raw = assembler.assemble("halt\n{source}")
  code = rewriter.rewrite(raw, :strict).code
  var runs = 0
  for at in 0..code.size {
    if rewriter.origin_of(raw, :strict, at) != 1 { continue }
    address = u32(layout.code_start + at)
    outcome = studio.run(code, [], 100, address) catch studio.BadStart(_) { continue }
    expect checks.stray_at(code, outcome.machine) == stray
    runs += 1
  }

  expect runs >= 2  // It can always start at the padding, and at the check.
}

test "a strict form can start at each of the plugin's own instructions" (seed: u32) {
  raw = assembler.assemble(random_plugins.source(seed, is_faulty: true))
  code = rewriter.rewrite(raw, :strict).code
  var owner = rewriter.origin_of(raw, :strict, Int(seed) % code.size)
  for address in some_addresses(code, seed) {
    next = rewriter.origin_of(raw, :strict, Int(address) - layout.code_start) else break
    if next != owner {
      expect studio.run(code, [], 0, address).machine.pc == address
    }

    owner = next
  }
}
