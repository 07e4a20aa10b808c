// The plugins in examples/, from their source to their result.
import ./assembler
import ./checks { Form }
import ./helpers { mirror, rain }
import ./rewriter
import ./studio

fn assembled(source: [u8]) -> List<u8> { assembler.assemble(source.utf8_lossy()) }

test "mirror flips a drawing, with or without its masks" {
  drawing = copy "(a/\n\n<bc".bytes
  before = studio.run_machine(assembled(mirror), drawing, 10_000)
  after = studio.run(rewriter.rewrite(assembled(mirror), each(Form.all)).code, drawing, 10_000)
  expect before.stop == :halted and before.canvas() == "\\a)\n\ncb>".bytes
  expect after.stop == :halted and after.canvas() == before.canvas()
}

test "rain falls on the open drawing, until its masks move it to the canvas" {
  drawing = List.filled(20, u8(' '))
  before = studio.run_machine(assembled(rain), drawing, 10_000)
  after = studio.run(rewriter.rewrite(assembled(rain)).code, drawing, 10_000)
  expect before.machine.memory.drawing.has(',')
  expect after.machine.memory.drawing == drawing
  expect after.canvas() == before.machine.memory.drawing
}

test "rain's strict form stops at its first drop" {
  strict = rewriter.rewrite(assembled(rain), :strict).code
  drawing = List.filled(20, u8(' '))
  before = studio.run_machine(assembled(rain), drawing, 10_000)
  drop = before.machine.memory.drawing.find(',') else panic("it rains")
  stopped = studio.run(strict, drawing, 10_000).machine
  expect checks.stray_at(strict, stopped) == :store(u32(0x4000_0000 + drop))
  expect rewriter.origin_of(assembled(rain), :strict, Int(stopped.pc) - 0x1000_0000) == 0x37
}
