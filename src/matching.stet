// Relates a plugin's registers and memory to those of its rewritten copy. They're the same, but for
// code addresses. None of this is built into the program.
import core/isa { Instruction, Width }
import core/layout { bundle_size, code_start }
import ./checks { Form }
import ./conduct { Marks }
import ./hints { scratch }
import ./machine { Machine, Memory, Registers, address_of, executed }
import ./reading
import ./translation { cursor_at, relocated }
import ./rewritable

// `raw` is the address of an instruction that has moved to the entry `fenced`.
pub spec fn has_moved(code: [u8], form: Form, raw: u32, fenced: u32) -> Bool {
  at = raw - code_start
  reading.is_instruction_boundary(code, at)
    and at < layout.code_space
    and layout.is_entry(fenced)
    and fenced == code_start + cursor_at(code, form, at).at
}

pub spec fn registers_match(
  code: [u8],
  form: Form,
  marks: Marks,
  raw: Registers,
  fenced: Registers,
) -> Bool {
  every register in 0..scratch {
    if marks.registers[register] {
      has_moved(code, form, raw[register], fenced[register])
    } else {
      raw[register] == fenced[register]
    }
  }
}

pub spec fn memories_match(
  code: [u8],
  form: Form,
  marks: Marks,
  raw: Memory,
  fenced: Memory,
) -> Bool {
  raw.drawing == fenced.drawing
    and data_matches(code, form, marks, raw.plugin_data, fenced.plugin_data)
}

spec fn data_matches(code: [u8], form: Form, marks: Marks, raw: [u8], fenced: [u8]) -> Bool {
  raw.size == layout.data_size
    and fenced.size == layout.data_size
    and marks.bytes.size == layout.data_size
    and (every at in 0..layout.data_size { marks.bytes[at] is not :plain or raw[at] == fenced[at] })
    and every at in 0..layout.data_size {
      not marks.has_address(at) or words_match(code, form, raw, fenced, at)
    }
}

spec fn words_match(code: [u8], form: Form, raw: [u8], fenced: [u8], at: Int) -> Bool {
  0 <= at <= layout.data_size
    and raw.le32(at) is some(address)
    and fenced.le32(at) is some(moved)
    and has_moved(code, form, address, moved)
}

pub spec fn marks_after(before: Marks, instruction: Instruction, registers: Registers) -> Marks {
  var marks = before
  _ = marks.follow(instruction, registers)
  marks
}

// If an instruction behaves, it and its relocated copy keep the two machines matched. They both
// stop, or both go on to the next instruction, or jump to the same one.
pub proof fn execution_matches(
  code: [u8],
  form: Form,
  marks: Marks,
  instruction: Instruction,
  raw: Machine,
  fenced: Machine,
) {
  require rewritable.is_well_formed(code)
  require registers_match(code, form, marks, raw.registers, fenced.registers),
    memories_match(code, form, marks, raw.memory, fenced.memory)
  require marks.allow(instruction, raw.registers), not reading.operands(instruction).has(scratch)
  require if instruction.target() is some(target) {
    has_moved(code, form, target, translation.new_address(code, form, target))
  }

  spec raw_next = raw.pc +% u32(instruction.size())
  spec fenced_next = fenced.pc +% u32(instruction.size())

  require if instruction is :call(_) | :call_via(_) { has_moved(code, form, raw_next, fenced_next) }

  spec later = marks_after(marks, instruction, raw.registers)
  spec a = executed(raw, instruction)
  spec b = executed(fenced, relocated(code, form, instruction))
  claim a.stop == b.stop
  claim memories_match(code, form, later, a.machine.memory, b.machine.memory)
  claim a.stop is not none
    or registers_match(code, form, later, a.machine.registers, b.machine.registers)
  claim a.stop is not none
    or has_moved(code, form, a.machine.pc, b.machine.pc)
    or instruction is not :jump_via(_) and a.machine.pc == raw_next and b.machine.pc == fenced_next

  // Two code addresses compare as they did before they moved.
  if instruction is :branch(_, left, right, _)
      and marks.registers[left]
      and marks.registers[right] {
    low = min(raw.registers[left], raw.registers[right]) - code_start
    high = max(raw.registers[left], raw.registers[right]) - code_start
    if low < high { translation.order_is_kept(code, form, low, high) }
  }
}
