import ./assembler
import ./helpers
import ./random_plugins
import ./rewriter
import ./studio

// Some addresses in a row, which are enough to cover a check and the bundle after it.
fn some_addresses(code: [u8], seed: u32) -> List<u32> {
  List.filled_by(3 * bundle_size, step => u32(layout.code_start + Int(seed) % code.size + step))
}

test "a faulty plugin does no harm, wherever it starts" (seed: u32) {
  drawing = List.filled(64, u8(0xaa))
  original = assembler.assemble(random_plugins.source(seed, is_faulty: true))
  rewritten = rewriter.rewrite(original).code
  for address in some_addresses(rewritten, seed) {
    outcome = studio.run(rewritten, drawing, 100, address) catch studio.BadStart(_) { continue }
    helpers.expect_no_harm(outcome, drawing)
  }
}

test "wherever a strict form starts, it's called stray if and only if its store or jump is" {
  (source, stray): (Str, checks.Stray?) = each(
    ("store8 [r2], r1", none),
    ("store8 [r13-1], r1", none),
    ("store32 [r13-4], r1", none),
    ("store8 [r2-1], r1", :store(0x1fff_ffff)),
    ("store32 [r13-3], r1", :store(0x20ff_fffd)),
    ("jump r3", :jump(0)),
    ("call r0", :jump(0x4000_0000)),
  )

  original = assembler.assemble("halt\n{source}")
  rewritten = rewriter.rewrite(original, :strict).code
  var runs = 0
  for at in 0..rewritten.size {
    if rewriter.origin_of(original, :strict, at) != 1 { continue }
    address = u32(layout.code_start + at)
    outcome = studio.run(rewritten, [], 100, address) catch studio.BadStart(_) { continue }
    expect checks.stray_at(rewritten, outcome.machine) == stray
    runs += 1
  }

  expect runs >= 2  // It can always start at the padding, and at the check.
}

test "a strict form can start at each of the plugin's own instructions" (seed: u32) {
  original = assembler.assemble(random_plugins.source(seed, is_faulty: true))
  rewritten = rewriter.rewrite(original, :strict).code
  var owner = rewriter.origin_of(original, :strict, Int(seed) % rewritten.size)
  for address in some_addresses(rewritten, seed) {
    next = rewriter.origin_of(original, :strict, Int(address) - layout.code_start) else break
    if next != owner {
      expect studio.run(rewritten, [], 0, address).machine.pc == address
    }

    owner = next
  }
}

const blank: studio.Drawing = List.filled(64, u8('.'))

// Expects a form to start at `start`, and to do what the original does from its offset `at`.
fn expect_same_from(original: [u8], at: Int, rewritten: [u8], start: Int) {
  after = studio.run(rewritten, blank, 1000, u32(layout.code_start + start))
  before = studio.run_machine(original, blank, 100, u32(layout.code_start + at))
  if before.stop == :left_code_space { return }  // It jumped through a register that wasn't set.

  expect before.stop is some(:halted | :trapped)
  expect after.stop == before.stop and after.canvas() == before.canvas()
  expect checks.stray_at(rewritten, after.machine) is none
}

test "every effect can be started, and gives the original's result" (seed: u32) {
  original = assembler.assemble(random_plugins.effects(seed))
  form = each(checks.Form.all)
  rewritten = rewriter.rewrite(original, form).code
  var at = 0, start = 0
  while isa.decode(original[at..]) is some(last) and at + last.size() < original.size {
    at += last.size()
    if last is not :halt | :trap | :jump(_) | :jump_via(_) { continue }

    // It may be started at any padding that it was given, or after that.
    while rewriter.origin_of(original, form, start) != at { start += 1 }
    expect_same_from(original, at, rewritten, start)
    while isa.decode(rewritten[start..]) is some(:pad(size))
        and rewriter.origin_of(original, form, start + size) == at {
      start += size
      expect_same_from(original, at, rewritten, start)
    }
  }
}

test "wherever a form may start, it does what the original does from that instruction" (seed: u32) {
  original = assembler.assemble(random_plugins.effects(seed))
  form = each(checks.Form.all)
  rewritten = rewriter.rewrite(original, form).code
  for address in some_addresses(rewritten, seed) {
    start = Int(address) - layout.code_start
    at = rewriter.origin_of(original, form, start) else break
    expect_same_from(original, at, rewritten, start) catch studio.BadStart(_) { continue }
  }
}

// Whether a run may start between these two parts of a plugin that was fenced by hand.
fn may_start_between(skipped: Str, rest: Str) -> Bool {
  (code, start) = helpers.joined(skipped, rest)
  address = u32(layout.code_start + start)
  _ = studio.run(code, [], 0, address) catch studio.BadStart(_) { return false }
  true
}

const clear = "and r15, r15, 0x00ffffff"

test "no plugin starts at a mask's and that's right after an add of a number into r15" {
  add = each("add r15, r2, 3", "add r15, r15, -1", "add r15, r0, 0")
  earlier = each("", "pad 20", "pad 31\nhalt")
  expect not may_start_between("{earlier}\n{add}", clear)
  expect may_start_between(earlier, "{add}\n{clear}")
}

test "a plugin may start after what's only like a mask's add, or at what's only like its and" {
  unlike_add = each(
    "",
    "add r14, r2, 3",
    "add r15, r2, r3",
    "sub r15, r2, 3",
    "add r15, r2, 3\npad 1",
    "pad 26\nadd r15, r2, 3",      // It's in the bundle before.
    "bytes 0x87\nadd r15, r2, 3",  // It's a pad's filling.
  )

  expect may_start_between(unlike_add, clear)
  for unlike_and in [
    "and r15, r2, 0x00ffffff",
    "and r14, r15, 0x00ffffff",
    "and r15, r15, 0x00ffffe0",
  ] {
    expect may_start_between("add r15, r2, 3", unlike_and)
  }
}
