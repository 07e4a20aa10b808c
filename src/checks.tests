import ./assembler
import ./conduct { Marks }
import ./random_plugins
import ./rewriter
import ./studio

// Runs a form of the plugin, and returns what strayed.
fn stray_in(source: Str, form: Form = :strict) -> Stray? {
  rewritten = rewriter.rewrite(assembler.assemble(source), form).code
  stray_at(rewritten, studio.run(rewritten, [7, 7], 1000).machine)
}

fn store_at(address: u32, offset: i16, bits: Int) -> Text {
  sign = if offset < 0 { "" } else { "+" }
  "set r3, {address -% u32.wrap(offset)}\nstore{bits} [r3{sign}{offset}], r1\nhalt"
}

const offsets: [i16; 5] = [0, 1, -1, 32_767, -32_768]

test "a store is stray if any of its bytes is outside the data" {
  outside = each(0, 0x1000_0000, 0x1fff_ffff, 0x2100_0000, 0x4000_0001, 0xa000_0000, 0xffff_ffff)
  expect stray_in(store_at(u32(outside), each(offsets), each(8, 32))) == :store(u32(outside))
}

test "a word that straddles an end of the data is stray" {
  address = u32(each(0x1fff_fffd, 0x20ff_fffd, 0x20ff_fffe, 0x20ff_ffff))
  expect stray_in(store_at(address, each(offsets), 32)) == :store(address)
}

test "a store at either end of the data isn't stray" {
  (address, bits) = each((0x2000_0000, 8), (0x2000_0000, 32), (0x20ff_ffff, 8), (0x20ff_fffc, 32))
  expect stray_in(store_at(u32(address), each(offsets), bits)) is none
}

test "a store that could share the last one's mask is still checked" {
  expect stray_in("store8 [r2], r1\nstore8 [r2-1], r1\nhalt") == :store(0x1fff_ffff)
}

test "a jump or a call is stray unless it's to the start of a bundle in the code space" {
  jump = each("jump r3", "call r3", "move r14, r3\ncall r14")
  for target in [0, 0x63, 0x0fff_ffe0, 0x1000_0001, 0x1000_0010, 0x1100_0000, 0x9000_0000] {
    expect stray_in("set r3, {target}\n{jump}") == :jump(u32(target))
  }

  for target in [0x1000_0000, 0x1000_1000, 0x10ff_ffe0] {
    expect stray_in("set r3, {target}\n{jump}") is none
  }
}

test "a wrong jump into the middle of a strict form makes no sound store look stray" {
  source = "set r3, {layout.code_start + each(0..8) * bundle_size}\njump r3"
  expect stray_in("{source}\nstore8 [r2], r1\nstore32 [r13-4], r1\ntrap") is none
}

// A check of `[r0]` that goes on to the second bundle, as it would be written by hand.
const check_of_r0 = """
  add r15, r0, 0x60000000
  shr r15, r15, 31
  mul r15, r15, 0x21000000
  blt r0, r15, 0x10000020
  trap
  load8 r15, [r0]
  pad 3
  halt
  """

test "a plugin's own trap isn't stray, even in a copy of a check" {
  expect stray_in(check_of_r0.replace("r15", "r14"), each(Form.all)) is none
}

test "a trap in code that was fenced by hand is only stray if it's in a whole check" {
  (part, changed) = each(("0x60000000", "0x6000"), ("shr", "shl"), ("blt", "beq"), ("[r0]", "[r1]"))
  whole = assembler.assemble(check_of_r0)
  expect stray_at(whole, studio.run_machine(whole, [], 100).machine) == :store(0x4000_0000)

  code = assembler.assemble(check_of_r0.replace(part, changed))
  outcome = studio.run_machine(code, [], 100)
  expect outcome.stop == :trapped and stray_at(code, outcome.machine) is none
}

// Runs a plugin as it is, and returns the offset and the address of its first store that has a byte
// outside the data. It's none if the plugin stops or misbehaves before that.
fn first_stray_store(original: [u8], drawing: studio.Drawing) -> (Int, u32)? {
  var state = studio.first_machine(drawing), marks = Marks.new()
  loop {
    at = Int(state.pc) - layout.code_start
    instruction = try isa.decode(original[at..])
    if instruction is :store(access, _) {
      address = address_of(access, state.registers)
      if address < 0x2000_0000 or Int(address) + access.width.size > 0x2100_0000 {
        return (at, address)
      }
    }

    if not marks.follow(instruction, state.registers) or state.step(original) is not none {
      return none
    }
  }
}

test "faulty plugins are stopped at their first stray store" {
  drawing = List.filled(64, u8(0xaa))
  var caught = 0
  for seed in 0..50 {
    original = assembler.assemble(random_plugins.source(seed, is_faulty: true))
    (at, address) = first_stray_store(original, drawing) else continue
    strict = rewriter.rewrite(original, :strict).code
    stopped = studio.run(strict, drawing, 100_000).machine
    expect stray_at(strict, stopped) == :store(address)
    expect rewriter.origin_of(original, :strict, Int(stopped.pc) - layout.code_start) == at
    caught += 1
  }

  expect caught >= 20
}

test "an ordinary form has no place that would be called stray" (seed: u32) {
  source = random_plugins.source(seed, is_faulty: true).replace("store8 [r0", "trap\nstore8 [r0")
  rewritten = rewriter.rewrite(assembler.assemble(source)).code
  var anywhere = Machine {
    registers: [0; 16],
    pc: 0,
    memory: machine.Memory { plugin_data: [], drawing: [] },
  }

  for at in 0..rewritten.size {
    anywhere.pc = u32(layout.code_start + at)
    expect stray_at(rewritten, anywhere) is none
  }
}
