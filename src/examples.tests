// The plugins in examples/, from their source to their result.
import ./assembler
import ./checks { Form }
import ./helpers { mirror, rain }
import ./rewriter
import ./studio

fn assembled(source: [u8]) -> List<u8> { assembler.assemble(source.utf8_lossy()) }

test "mirror flips a drawing, with or without its masks" {
  drawing = copy "(a/\n\n<bc".bytes
  raw = studio.run_machine(assembled(mirror), drawing, 10_000)
  fenced = studio.run(rewriter.rewrite(assembled(mirror), each(Form.all)).code, drawing, 10_000)
  expect raw.stop == :halted and raw.canvas() == "\\a)\n\ncb>".bytes
  expect fenced.stop == :halted and fenced.canvas() == raw.canvas()
}

test "rain falls on the open drawing, until its masks move it to the canvas" {
  drawing = List.filled(20, u8(' '))
  raw = studio.run_machine(assembled(rain), drawing, 10_000)
  fenced = studio.run(rewriter.rewrite(assembled(rain)).code, drawing, 10_000)
  expect raw.machine.memory.drawing.has(',')
  expect fenced.machine.memory.drawing == drawing
  expect fenced.canvas() == raw.machine.memory.drawing
}

test "rain's strict form stops at its first drop" {
  strict = rewriter.rewrite(assembled(rain), :strict).code
  drawing = List.filled(20, u8(' '))
  raw = studio.run_machine(assembled(rain), drawing, 10_000)
  drop = raw.machine.memory.drawing.find(',') else panic("it rains")
  stopped = studio.run(strict, drawing, 10_000).machine
  expect checks.stray_at(strict, stopped) == :store(u32(0x4000_0000 + drop))
  expect rewriter.origin_of(assembled(rain), :strict, Int(stopped.pc) - 0x1000_0000) == 0x37
}
