// Says which plugins the rewriter has to take. It's for the claims alone.
import ./reading { instruction_at, is_instruction_boundary, operands, target_at }

// The rewriter may only refuse a plugin that's well formed if it doesn't fit.
pub spec fn is_well_formed(original: [u8]) -> Bool {
  every at in 0..original.size {
    if is_instruction_boundary(original, at) {
      not is_garbled(original, at)
        and not names_r15(original, at)
        and not has_bad_target(original, at)
    }
  }
}

pub spec fn is_garbled(original: [u8], at: Int) -> Bool {
  at < original.size and instruction_at(original, at) is none
}

pub spec fn names_r15(original: [u8], at: Int) -> Bool {
  instruction_at(original, at) is some(instruction) and operands(instruction).has(15)
}

pub spec fn has_bad_target(original: [u8], at: Int) -> Bool {
  target_at(original, at) is some(target) and not is_instruction_boundary(original, target)
}
