// Says which plugins the rewriter has to take. It's for the claims alone.
import ./reading { instruction_at, is_instruction_boundary, operands, target_at }

// The rewriter may only refuse a plugin that's well formed if it doesn't fit.
pub spec fn is_well_formed(code: [u8]) -> Bool {
  every at in 0..code.size {
    if is_instruction_boundary(code, at) {
      not is_garbled(code, at) and not names_r15(code, at) and not has_bad_target(code, at)
    }
  }
}

pub spec fn is_garbled(code: [u8], at: Int) -> Bool {
  at < code.size and instruction_at(code, at) is none
}

pub spec fn names_r15(code: [u8], at: Int) -> Bool {
  instruction_at(code, at) is some(instruction) and operands(instruction).has(15)
}

pub spec fn has_bad_target(code: [u8], at: Int) -> Bool {
  target_at(code, at) is some(target) and not is_instruction_boundary(code, target)
}
