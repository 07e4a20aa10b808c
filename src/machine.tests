import ./assembler

// Runs until it stops, with eight bytes of data and a drawing of four.
fn run(source: Str) -> (Stop, Machine) {
  code = assembler.assemble(source)
  memory = Memory { plugin_data: List.filled(8, 0), drawing: [1, 2, 3, 4] }
  var machine = Machine { registers: [0; 16], pc: layout.code_start, memory }
  loop {
    if machine.step(code) is some(stop) { return (stop, machine) }
  }
}

fn r0_after(source: Str) -> u32 { run(source).1.registers[0] }

test "each operation, with a number and with a register" {
  (mnemonic, left, right, expected) = each(
    ("add", -1, 3, 2),
    ("sub", 1, 3, 0xffff_fffe),
    ("mul", 0x8000_0003, 2, 6),
    ("and", 12, 10, 8),
    ("or", 12, 10, 14),
    ("xor", 12, 10, 6),
    ("shl", 0x8000_0001, 33, 2),
    ("shr", 0x8000_0000, 31, 1),
  )

  expect r0_after("set r1, {left}\n{mnemonic} r0, r1, {right}") == expected
  expect r0_after("set r1, {left}\nset r2, {right}\n{mnemonic} r3, r1, r2\nmove r0, r3") == expected
}

test "each condition, on a smaller, an equal and a larger number" {
  (mnemonic, expected) = each(("beq", "-y-"), ("bne", "y-y"), ("blt", "y--"), ("bge", "-yy"))
  for i, left in [4, 5, -1] {
    stop = run("set r1, {left}\nset r2, 5\n{mnemonic} r1, r2, yes\ntrap\nyes: halt").0
    expect (stop is :halted) == (expected[i] == 'y')
  }
}

test "a call can return, even one through the link register" {
  function = "add r0, r0, 1\nhalt\nf: set r0, 10\njump r14"
  expect r0_after("call f\n{function}") == 11
  expect r0_after("address r14, f\ncall r14\n{function}") == 11
}

test "words are little-endian, and needn't be aligned" {
  machine = run("set r1, 0x20000008\nset r2, 0x0a0b0c0d\nstore32 [r1-7], r2\nstore8 [r1-1], r2").1
  expect machine.memory.plugin_data == [0, 0x0d, 0x0c, 0x0b, 0x0a, 0, 0, 0x0d]
  expect r0_after("set r1, 0x40000000\nload32 r0, [r1]") == 0x0403_0201
  expect r0_after("set r1, 0x40000000\nload8 r0, [r1+3]") == 4
}

test "nothing keeps code from overwriting the drawing" {
  expect run("set r1, 0x40000000\nstore8 [r1+1], r0").1.memory.drawing == [1, 0, 3, 4]
}

test "a jump may land inside an instruction" {
  expect run("jump 0x10000007\nset r1, 1").0 == :halted
}

test "each way to stop" {
  expect run("halt").0 == :halted
  expect run(each("", "trap", "pad 5", "jump 0x10ffffff")).0 == :trapped
  expect run(each("bytes 0xff", "bytes 3, 0")).0 == :bad_instruction
  expect run(each("jump 0x0fffffff", "jump 0x11000000", "jump r0")).0 == :left_code_space
  expect run("set r1, 0x40000001\nload32 r0, [r1]").0 == :bad_load(0x4000_0001)
  expect run("set r1, 0x20000005\nstore32 [r1], r0").0 == :bad_store(0x2000_0005)
  expect run("set r1, 0x10000000\nstore8 [r1], r0").0 == :bad_store(0x1000_0000)
}
