// The checks that a strict form has before each store and indirect jump. check_proofs.stet proves
// that they work.
//
// A check fills a bundle. It branches to the next bundle if all is well, and otherwise runs into a
// trap. So it can only be entered at its start, and no jump finds its trap without being tested.
// After the trap is a note of what was checked, which never runs. That writes the scratch register
// in a way that neither a plugin nor a mask does.
import core/isa { Access, Instruction, Register }
import core/layout { bundle_size }
import ./check_proofs
import ./hints { scratch }
import ./machine { Machine, Registers, address_of }
import ./plan

// The ordinary form bends a stray store or jump into the plugin's region. The strict one stops.
pub type Form = ordinary | strict

// What a check tests.
pub type Aim = store(Access) | jump(Register)

// Where a store or a jump that failed its check would have gone.
pub type Stray = store(address: u32) | jump(target: u32)

// How far into its bundle a check has its trap.
pub const trap_offset = 24

// Returns what this form checks before the instruction, if anything.
pub fn aim_of(form: Form, instruction: Instruction) -> Aim? {
  if form is :ordinary { return none }
  match instruction {
    :store(access, _) => :store(access)
    :jump_via(register) | :call_via(register) => :jump(register)
    else => none
  }
}

// The instructions of a check that goes on to `next`. A branch can only compare two registers, and
// just one is free, so each check works out a number to compare the plugin's own register with.
pub fn instructions(aim: Aim, next: u32) -> [Instruction; 6] {
  match aim {
    :store(access) => {
      // The base has to be in `low..end`. The scratch register gets 0 if it's below, and `end` if
      // it's inside. If it's above, either will do.
      low = layout.data_start - Int(access.offset)
      end = low + layout.data_size - access.width.size + 1
      [
        :compute_with(:add, scratch, access.base, u32((1 << 31) - low)),
        :compute_with(:shift_right, scratch, scratch, 31),
        :compute_with(:multiply, scratch, scratch, u32(end)),
        :branch(:less, access.base, scratch, next),
        :trap,
        :load(scratch, access),
      ]
    }
    // The scratch register gets an entry, which is the target itself if that's one.
    :jump(register) => [
      :compute_with(:subtract, scratch, register, layout.code_start),
      :compute_with(:bit_and, scratch, scratch, layout.entry_mask),
      :compute_with(:add, scratch, scratch, layout.code_start),
      :branch(:equal, register, scratch, next),
      :trap,
      :move(scratch, register),
    ]
  }
}

// Returns what strayed, if the machine is at the trap of a check. Only a whole check counts, read
// from the start of its bundle, so no register or constant can pass another trap off as one.
pub fn stray_at(code: [u8], stopped: Machine) -> Stray? {
  spec start = stopped.pc - layout.code_start - trap_offset
  claim if result is not none {
    start % bundle_size == 0 and any aim: Aim { plan.has_check(code, start, aim) }
  }

  claim every aim: Aim {
    if code.size <= layout.max_code_size
        and start % bundle_size == 0
        and plan.has_check(code, start, aim) {
      match aim {
        :store(access) => result == :store(address_of(access, stopped.registers))
        :jump(register) => result == :jump(stopped.registers[register])
      }
    }
  }

  match try check_at(code, Int(stopped.pc) - layout.code_start - trap_offset) {
    :store(access) => :store(address_of(access, stopped.registers))
    :jump(register) => :jump(stopped.registers[register])
  }
}

// Returns what's checked, if a bundle starts at this offset and has a whole check.
pub fn check_at(code: [u8], start: Int) -> Aim? {
  claim if result is some(found) {
    start % bundle_size == 0 and plan.has_check(code, start, found)
  }

  claim every aim: Aim {
    if code.size <= layout.max_code_size
        and start % bundle_size == 0
        and plan.has_check(code, start, aim) {
      result == aim
    }
  }

  if not (0 <= start < min(code.size, layout.max_code_size) - trap_offset)
      or start % bundle_size != 0 {
    return none
  }

  aim: Aim = match try isa.decode(code[start + trap_offset + 1..]) {
    :load(_, access) => :store(access)
    :move(_, register) => :jump(register)
    else => return none
  }

  var read_to = start
  for instruction in instructions(aim, u32(layout.code_start + start + bundle_size)) {
    if isa.decode(code[read_to..]) != instruction { return none }
    read_to += instruction.size()
  }

  aim
}

// Whether a check would pass, if it were run with these registers.
pub fn would_pass(aim: Aim, registers: Registers) -> Bool {
  claim result == not check_proofs.is_stray(aim, registers)

  match aim {
    :store(access) => {
      offset = Int(address_of(access, registers)) - layout.data_start
      0 <= offset <= layout.data_size - access.width.size
    }
    :jump(register) => layout.is_entry(registers[register])
  }
}
