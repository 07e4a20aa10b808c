import random
import ./assembler
import ./random_plugins
import ./studio
import ./verifier

fn rewritten(source: Str) -> List<u8> { rewrite(assembler.assemble(source)).code }

test "each target moves to the start of a bundle" {
  source = """
    address r1, second
    first: beq r0, r0, end
    second: jump first
    end:
    """

  expected = """
    address r1, second
    pad 26
    first: beq r0, r0, end
    pad 26
    second: jump first
    pad 27
    end:
    """

  expect rewritten(source) == assembler.assemble(expected)
  expect rewritten("") == []
}

test "a call returns to the instruction after it" {
  call = each("call f", "address r4, f\ncall r4")
  outcome = studio.run(rewritten("{call}\nadd r3, r3, 1\nhalt\nf: set r3, 10\njump r14"), [], 100)
  expect outcome.stop == :halted and outcome.machine.registers[3] == 11
}

test "a store to the drawing lands in the plugin's own data" {
  outcome = studio.run(rewritten("store8 [r0+1], r1\nhalt"), [7, 7], 100)
  expect outcome.machine.memory.drawing == [7, 7] and outcome.canvas() == [7, 2]
}

test "a jump past a mask lands before it" {
  // Unmasked, this would skip the two instructions of the mask that the store gets.
  source = "address r4, paint\nadd r4, r4, 12\njump r4\npaint: store8 [r0], r1\nhalt"
  outcome = studio.run(rewritten(source), [7], 100)
  expect outcome.machine.memory.drawing == [7] and outcome.canvas() == [1]
}

test "code that can't be rewritten is refused" {
  expect rewritten("halt\nbytes {each("255", "3, 0")}") fails Refusal {
    offset: 1,
    reason: :bad_instruction,
  }

  target = each("0x10000002", "0x10000008", "0x0fffffff", "0xffffffff")
  expect rewritten(
    "halt\n{each("jump", "call", "address r1,", "bne r1, r2,")} {target}"
  ) fails Refusal { offset: 1, reason: :bad_target }
}

test "the scratch register is refused wherever it's named" {
  source = each(
    "set r15, 1",
    "move r1, r15",
    "add r1, r2, r15",
    "load8 r1, [r15]",
    "store8 [r1], r15",
    "call r15",
  )
  expect rewritten(source) fails Refusal { offset: 0, reason: :uses_scratch }
}

test "any bytes are refused, or rewritten to code that's accepted" (code: List<u8>) {
  verifier.verify((rewrite(code) catch _ { return }).code)
}

test "any instructions with proper targets are rewritten, and accepted" (
  instructions: List<Instruction>,
) {
  usable = instructions.filter(each => not names_register(each, hints.scratch))
  var starts: List<Int> = [0]
  for instruction in usable { starts.push(starts[starts.size - 1] + instruction.size()) }

  var code = List<u8>()
  for instruction in usable {
    aim = u32(layout.code_start + starts[Int(instruction.target() else 0) % starts.size])
    isa.encode(edit code, match instruction {
      :address(to, _) => :address(to, aim)
      :branch(condition, left, right, _) => :branch(condition, left, right, aim)
      :jump(_) => :jump(aim)
      :call(_) => :call(aim)
      else => instruction
    })
  }

  verifier.verify(rewrite(code).code)
}

test "a plugin that behaves gives the same result after it's rewritten" (seed: u32) {
  code = assembler.assemble(random_plugins.source(seed, is_faulty: false))
  before = studio.run_unchecked(code, [1, 2, 3], 100_000)
  after = studio.run(rewrite(code).code, [1, 2, 3], 100_000)
  expect before.stop == :halted and after.stop == :halted
  expect after.machine.memory == before.machine.memory

  // The others hold code addresses, or belong to the rewriter.
  for register in [0, 1, 2, 3, 4, 5, 6, 7, 8, 10, 11, 12, 13] {
    expect after.machine.registers[register] == before.machine.registers[register]
  }
}

test "faulty plugins overwrite the drawing until they're rewritten" {
  drawing = List.filled(64, u8(0xaa))
  var harmful = 0
  for seed in 0..50 {
    code = assembler.assemble(random_plugins.source(seed, is_faulty: true))
    harmful += Int(studio.run_unchecked(code, drawing, 2000).machine.memory.drawing != drawing)

    fenced = studio.run(rewrite(code).code, drawing, 2000)
    expect fenced.machine.memory.drawing == drawing
    expect fenced.stop is not some(:left_code_space | :bad_instruction)
  }

  expect harmful >= 10
}

// A hostile author needn't use the rewriter, but its output is the best place to look for a hole.
test "rewritten code with a changed byte is rejected, or still does no harm" (seed: u32) {
  drawing = List.filled(64, u8(0xaa))
  code = rewritten(random_plugins.source(seed, is_faulty: true))
  var rng = random.new(seed)
  for _ in 0..10 {
    var changed = copy code
    changed[rng.below(code.size)] ^= u8(1) << rng.below(8)
    outcome = studio.run(changed, drawing, 2000) catch _ { continue }
    expect outcome.machine.memory.drawing == drawing
    expect outcome.stop is not some(:left_code_space | :bad_instruction)
  }
}
