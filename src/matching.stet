// Relates a plugin's registers and memory to those of its rewritten copy. They're the same, but for
// code addresses. None of this is built into the program.
import core/isa { Instruction, Width }
import core/layout { bundle_size, code_start }
import ./checks { Form }
import ./conduct { Marks }
import ./hints { scratch }
import ./machine { Machine, Memory, Registers, address_of, executed }
import ./reading
import ./rewritable
import ./translation { cursor_at, relocated }

// `in_original` is the address of an instruction that has moved to the entry `in_rewritten`.
pub spec fn has_moved(original: [u8], form: Form, in_original: u32, in_rewritten: u32) -> Bool {
  at = in_original - code_start
  reading.is_instruction_boundary(original, at)
    and at < layout.code_space
    and layout.is_entry(in_rewritten)
    and in_rewritten == code_start + cursor_at(original, form, at).at
}

pub spec fn registers_match(
  original: [u8],
  form: Form,
  marks: Marks,
  in_original: Registers,
  in_rewritten: Registers,
) -> Bool {
  every register in 0..scratch {
    if marks.registers[register] {
      has_moved(original, form, in_original[register], in_rewritten[register])
    } else {
      in_original[register] == in_rewritten[register]
    }
  }
}

pub spec fn memories_match(
  original: [u8],
  form: Form,
  marks: Marks,
  in_original: Memory,
  in_rewritten: Memory,
) -> Bool {
  in_original.drawing == in_rewritten.drawing
    and data_matches(original, form, marks, in_original.plugin_data, in_rewritten.plugin_data)
}

spec fn data_matches(
  original: [u8],
  form: Form,
  marks: Marks,
  in_original: [u8],
  in_rewritten: [u8],
) -> Bool {
  in_original.size == layout.data_size
    and in_rewritten.size == layout.data_size
    and marks.bytes.size == layout.data_size
    and (every at in 0..layout.data_size {
      marks.bytes[at] is not :plain or in_original[at] == in_rewritten[at]
    })
    and every at in 0..layout.data_size {
      not marks.has_address(at) or words_match(original, form, in_original, in_rewritten, at)
    }
}

spec fn words_match(
  original: [u8],
  form: Form,
  in_original: [u8],
  in_rewritten: [u8],
  at: Int,
) -> Bool {
  0 <= at <= layout.data_size
    and in_original.le32(at) is some(address)
    and in_rewritten.le32(at) is some(moved)
    and has_moved(original, form, address, moved)
}

pub spec fn marks_after(before: Marks, instruction: Instruction, registers: Registers) -> Marks {
  var marks = before
  _ = marks.follow(instruction, registers)
  marks
}

// If an instruction behaves, it and its relocated copy keep the two machines matched. They both
// stop, or both go on to the next instruction, or jump to the same one.
pub proof fn execution_matches(
  original: [u8],
  form: Form,
  marks: Marks,
  instruction: Instruction,
  in_original: Machine,
  in_rewritten: Machine,
) {
  require rewritable.is_well_formed(original)
  require registers_match(original, form, marks, in_original.registers, in_rewritten.registers),
    memories_match(original, form, marks, in_original.memory, in_rewritten.memory)
  require marks.allow(instruction, in_original.registers),
    not reading.operands(instruction).has(scratch)
  require if instruction.target() is some(target) {
    has_moved(original, form, target, translation.new_address(original, form, target))
  }

  spec original_next = in_original.pc +% u32(instruction.size())
  spec rewritten_next = in_rewritten.pc +% u32(instruction.size())

  require if instruction is :call(_) | :call_via(_) {
    has_moved(original, form, original_next, rewritten_next)
  }

  spec later = marks_after(marks, instruction, in_original.registers)
  spec a = executed(in_original, instruction)
  spec b = executed(in_rewritten, relocated(original, form, instruction))
  claim a.stop == b.stop
  claim memories_match(original, form, later, a.machine.memory, b.machine.memory)
  claim a.stop is not none
    or registers_match(original, form, later, a.machine.registers, b.machine.registers)
  claim a.stop is not none
    or has_moved(original, form, a.machine.pc, b.machine.pc)
    or instruction is not :jump_via(_)
      and a.machine.pc == original_next
      and b.machine.pc == rewritten_next

  // Two code addresses compare as they did before they moved.
  if instruction is :branch(_, left, right, _)
      and marks.registers[left]
      and marks.registers[right] {
    low = min(in_original.registers[left], in_original.registers[right]) - code_start
    high = max(in_original.registers[left], in_original.registers[right]) - code_start
    if low < high { translation.order_is_kept(original, form, low, high) }
  }
}
