import random
import core/verifier
import ./assembler
import ./helpers
import ./random_plugins
import ./studio

fn rewritten(source: Str) -> List<u8> { rewrite(assembler.assemble(source)).code }

test "each target moves to the start of a bundle" {
  source = """
    address r1, second
    first: beq r0, r0, end
    second: jump first
    end:
    """

  expected = """
    address r1, second
    pad 26
    first: beq r0, r0, end
    pad 26
    second: jump first
    pad 27
    end:
    """

  expect rewritten(source) == assembler.assemble(expected)
  expect rewritten("") == []
}

test "a strict form has a bundle that checks each store and indirect jump" {
  expected = """
    set r1, 0x20000000
    pad 26
    add r15, r1, 0x60000004
    shr r15, r15, 31
    mul r15, r15, 0x20fffff9
    blt r1, r15, store
    trap
    load32 r15, [r1+4]
    pad 3
    store: add r15, r1, 4
    and r15, r15, 0x00ffffff
    or r15, r15, 0x20000000
    store32 [r15], r2
    pad 10
    sub r15, r3, 0x10000000
    and r15, r15, 0x00ffffe0
    add r15, r15, 0x10000000
    beq r3, r15, leave
    trap
    move r15, r3
    pad 5
    leave: and r15, r3, 0x00ffffe0
    or r15, r15, 0x10000000
    jump r15
    pad 18
    """

  original = assembler.assemble("set r1, 0x20000000\nstore32 [r1+4], r2\njump r3")
  expect rewrite(original, :strict).code == assembler.assemble(expected)
}

test "a call returns to the instruction after it" {
  call = each("call f", "address r4, f\ncall r4")
  outcome = studio.run(rewritten("{call}\nadd r3, r3, 1\nhalt\nf: set r3, 10\njump r14"), [], 100)
  expect outcome.stop == :halted and outcome.machine.registers[3] == 11
}

test "two places with only a pad between them are still told apart" {
  paint_if_apart = "address r4, end\nbeq r14, r4, end\nstore8 [r2], r1"
  source = each(
    "address r14, padding\n{paint_if_apart}\npadding: pad 1\nend: halt",
    "call f\npad 1\nend: halt\nf: {paint_if_apart}\njump r14",
  )

  expect studio.run_machine(assembler.assemble(source), [7], 100).canvas() == [1]
  expect studio.run(rewritten(source), [7], 100).canvas() == [1]
}

test "a store to the drawing lands in the plugin's own data" {
  outcome = studio.run(rewritten("store8 [r0+1], r1\nhalt"), [7, 7], 100)
  expect outcome.machine.memory.drawing == [7, 7] and outcome.canvas() == [7, 2]
}

test "a store to the drawing stops a strict form" {
  strict = rewrite(assembler.assemble("store8 [r0+1], r1\nhalt"), :strict).code
  outcome = studio.run(strict, [7, 7], 100)
  expect outcome.stop == :trapped and outcome.canvas() == [7, 7]
}

test "a jump past a mask lands before it" {
  // Unmasked, this would skip the two instructions of the mask that the store gets.
  source = "address r4, paint\nadd r4, r4, 12\njump r4\npaint: store8 [r0], r1\nhalt"
  outcome = studio.run(rewritten(source), [7], 100)
  expect outcome.machine.memory.drawing == [7] and outcome.canvas() == [1]
}

test "code that can't be rewritten is refused" {
  expect rewritten("halt\nbytes {each("255", "3, 0")}") fails Refusal {
    offset: 1,
    reason: :bad_instruction,
  }

  target = each("0x10000002", "0x10000008", "0x0fffffff", "0xffffffff")
  expect rewritten(
    "halt\n{each("jump", "call", "address r1,", "bne r1, r2,")} {target}"
  ) fails Refusal { offset: 1, reason: :bad_target }
}

// Every operand of every instruction that has a register, as `#`.
const register_operands = [
  "set #, 1",
  "address #, end",
  "move #, r1",
  "move r1, #",
  "add #, r1, r2",
  "add r1, #, r2",
  "add r1, r2, #",
  "add #, r1, 1",
  "add r1, #, 1",
  "load8 #, [r1]",
  "load8 r1, [#]",
  "store8 [#], r1",
  "store8 [r1], #",
  "beq #, r1, end",
  "beq r1, #, end",
  "jump #",
  "call #",
]

test "the scratch register is refused wherever it's named, and no other is" {
  source = "{each(register_operands)}\nend: halt"
  expect rewritten(source.replace("#", "r15")) fails Refusal { offset: 0, reason: :uses_scratch }
  for register in 0..15 {
    expect rewritten(source.replace("#", "r{register}")) succeeds
  }
}

// The jump starts a new bundle, in which nothing is known of r2. So the first store is masked, and
// the second can share that mask.
fn two_stores(first_base: u32, change: Str) -> Text {
  "set r2, {first_base}\njump go\ngo: store8 [r2], r3\n{change}\nstore8 [r2], r3\nhalt"
}

test "a store follows its base when a register is added to it" {
  source = "set r3, 33\nset r4, 2\n{two_stores(layout.data_start, "add r2, r2, r4")}"
  expect studio.run(rewritten(source), copy "abcd".bytes, 100).canvas() == "!b!d".bytes
}

test "a store follows its base, whatever has changed it" {
  // Each change moves the base to another address in the data.
  change = each(
    "add r2, r2, 6",
    "sub r2, r2, 6",
    "mul r2, r2, 0x101",
    "and r2, r2, 0xffffffef",
    "or r2, r2, 6",
    "xor r2, r2, 6",
    "add r2, r5, 6",
    "sub r2, r5, 6",
    "add r2, r2, r4",
    "sub r2, r2, r4",
    "xor r2, r4, r2",
    "move r2, r5",
    "set r2, 0x20000006",
    "load32 r2, [r13-4]",
  )

  setup = "set r3, 33\nset r4, 6\nset r5, 0x20000020\nstore32 [r13-4], r5\n"
  expect_same_result(assembler.assemble(setup + two_stores(0x2000_0010, change)))
}

// No shift takes one address in the data to another, so this looks at the masks.
test "a mask isn't shared across a shift of its base" {
  source = two_stores(layout.data_start, "{each("shl", "shr")} r2, r2, {each("1", "r4")}")
  expect rewrite(assembler.assemble(source)).masks == MaskCounts { added: 2, omitted: 0 }
}

// Expects the plugin to halt, and to leave the same memory whether or not it's been rewritten.
fn expect_same_result(original: [u8]) {
  before = studio.run_machine(original, [], 100)
  after = studio.run(rewrite(original).code, [], 100)
  expect before.stop == :halted and after.stop == :halted
  expect after.machine.memory == before.machine.memory
}

test "any bytes are refused, or rewritten to code that's accepted" (original: List<u8>) {
  verifier.verify((rewrite(original, each(Form.all)) catch _ { return }).code)
}

test "any instructions with proper targets are rewritten, and accepted" (
  instructions: List<Instruction>,
) {
  usable = instructions.filter(each => not names_register(each, hints.scratch))
  var starts: List<Int> = [0]
  for instruction in usable { starts.push(starts[starts.size - 1] + instruction.size()) }

  var original = List<u8>()
  for instruction in usable {
    aim = u32(layout.code_start + starts[Int(instruction.target() else 0) % starts.size])
    isa.encode(edit original, match instruction {
      :address(to, _) => :address(to, aim)
      :branch(condition, left, right, _) => :branch(condition, left, right, aim)
      :jump(_) => :jump(aim)
      :call(_) => :call(aim)
      else => instruction
    })
  }

  verifier.verify(rewrite(original, each(Form.all)).code)
}

test "a plugin that behaves gives the same result after it's rewritten" (seed: u32) {
  original = assembler.assemble(random_plugins.source(seed, is_faulty: false))
  before = studio.run_machine(original, [1, 2, 3], 100_000)
  after = studio.run(rewrite(original, each(Form.all)).code, [1, 2, 3], 100_000)
  expect before.stop == :halted and after.stop == :halted
  expect after.machine.memory == before.machine.memory

  // The others hold code addresses, or belong to the rewriter.
  for register in [0, 1, 2, 3, 4, 5, 6, 7, 8, 10, 11, 12, 13] {
    expect after.machine.registers[register] == before.machine.registers[register]
  }
}

test "faulty plugins overwrite the drawing until they're rewritten" {
  drawing = List.filled(64, u8(0xaa))
  var harmful = 0
  for seed in 0..50 {
    original = assembler.assemble(random_plugins.source(seed, is_faulty: true))
    harmful += Int(studio.run_machine(original, drawing, 2000).machine.memory.drawing != drawing)

    after = studio.run(rewrite(original).code, drawing, 2000)
    helpers.expect_no_harm(after, drawing)
  }

  expect harmful >= 10
}

// A hostile author needn't use the rewriter, but its output is the best place to look for a hole.
test "rewritten code with a changed byte is rejected, or still does no harm" (seed: u32) {
  drawing = List.filled(64, u8(0xaa))
  ordinary = rewritten(random_plugins.source(seed, is_faulty: true))
  var rng = random.new(seed)
  for _ in 0..10 {
    var changed = copy ordinary
    changed[rng.below(ordinary.size)] ^= u8(1) << rng.below(8)
    outcome = studio.run(changed, drawing, 2000) catch _ { continue }
    helpers.expect_no_harm(outcome, drawing)
  }
}
