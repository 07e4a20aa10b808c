// The checks that a strict form has before each store and indirect jump.
//
// A check fills a bundle. It branches to the next bundle if all is well, and otherwise runs into a
// trap. So it can only be entered at its start, and no jump finds its trap without being tested.
// After the trap is a note of what was checked, which never runs. That writes the scratch register
// in a way that neither a plugin nor a mask does.
import core/isa { Access, Instruction, Register }
import core/layout
import ./hints { scratch }

// What a check tests.
pub type Aim = store(Access) | jump(Register)

pub fn aim_of(instruction: Instruction) -> Aim? {
  match instruction {
    :store(access, _) => :store(access)
    :jump_via(register) | :call_via(register) => :jump(register)
    else => none
  }
}

// The instructions of a check that goes on to `next`. A branch can only compare two registers, and
// just one is free, so each check works out a number to compare the plugin's own register with.
pub fn instructions(aim: Aim, next: u32) -> [Instruction; 6] {
  match aim {
    :store(access) => {
      // The base has to be in `low..end`. The scratch register gets 0 if it's below, and `end` if
      // it's inside. If it's above, either will do.
      low = layout.data_start - Int(access.offset)
      end = low + layout.data_size - access.width.size + 1
      [
        :compute_with(:add, scratch, access.base, u32((1 << 31) - low)),
        :compute_with(:shift_right, scratch, scratch, 31),
        :compute_with(:multiply, scratch, scratch, u32(end)),
        :branch(:less, access.base, scratch, next),
        :trap,
        :load(scratch, access),
      ]
    }
    // The scratch register gets an entry, which is the target itself if that's one.
    :jump(register) => [
      :compute_with(:subtract, scratch, register, layout.code_start),
      :compute_with(:bit_and, scratch, scratch, layout.entry_mask),
      :compute_with(:add, scratch, scratch, layout.code_start),
      :branch(:equal, register, scratch, next),
      :trap,
      :move(scratch, register),
    ]
  }
}
