// Describes a plugin as it is before rewriting, and says which ones the rewriter has to take. It's
// for the claims alone, and shares only the decoder with the rewriter.
import core/isa { Instruction, Register }
import core/layout

// The rewriter may only refuse a plugin that's well formed if it doesn't fit.
pub spec fn is_well_formed(code: [u8]) -> Bool {
  every at in 0..code.size {
    if is_start(code, at) {
      not is_garbled(code, at) and not names_r15(code, at) and not has_bad_target(code, at)
    }
  }
}

pub spec fn is_garbled(code: [u8], at: Int) -> Bool {
  at < code.size and instruction_at(code, at) is none
}

pub spec fn names_r15(code: [u8], at: Int) -> Bool {
  instruction_at(code, at) is some(instruction) and operands(instruction).has(15)
}

pub spec fn has_bad_target(code: [u8], at: Int) -> Bool {
  target_at(code, at) is some(target) and not is_start(code, target)
}

pub spec fn operands(instruction: Instruction) -> [Register] {
  match instruction {
    :trap | :halt | :pad(_) | :jump(_) | :call(_) => []
    :set(to, _) | :address(to, _) => [to]
    :move(to, from) | :compute_with(_, to, from, _) => [to, from]
    :compute(_, to, left, right) => [to, left, right]
    :load(register, access) | :store(access, register) => [register, access.base]
    :branch(_, left, right, _) => [left, right]
    :jump_via(register) | :call_via(register) => [register]
  }
}

// Whether reading the code from its beginning comes to an instruction, or to its end, at `at`.
pub spec fn is_start(code: [u8], at: Int) -> Bool {
  0 <= at <= code.size and start_of(code, at) == at
}

// Where the instruction that has the byte at `at` starts.
pub spec fn start_of(code: [u8], at: Int) -> Int {
  claim 0 <= result <= max(at, 0)

  if at <= 0 { return 0 }
  start = start_of(code, at - 1)
  if at < end_of(code, start) { start } else { at }
}

pub spec fn end_of(code: [u8], at: Int) -> Int {
  at + if instruction_at(code, at) is some(instruction) { instruction.size() } else { 1 }
}

pub spec fn instruction_at(code: [u8], at: Int) -> Instruction? {
  opaque

  claim if result is some(instruction) { 0 <= at and at + instruction.size() <= code.size }

  if 0 <= at < code.size { isa.decode(code[at..]) } else { none }
}

// The offset in the code that the instruction at `at` names.
pub spec fn target_at(code: [u8], at: Int) -> Int? {
  match try instruction_at(code, at) {
    :address(_, target) | :branch(_, _, _, target) | :jump(target) | :call(target) =>
      Int(target) - layout.code_start
    else => none
  }
}

// Whether an instruction that starts before `end` has `at` as its target.
pub spec fn is_named(code: [u8], at: Int, end: Int) -> Bool {
  any from in 0..end { is_start(code, from) and target_at(code, from) == at }
}

pub spec fn is_landing(code: [u8], at: Int) -> Bool { is_named(code, at, code.size) }

// The number of instructions before the one that starts at `end`.
pub spec fn count_before(code: [u8], end: Int) -> Int {
  decreases max(end, 0)

  if end <= 0 { 0 } else { count_before(code, start_of(code, end - 1)) + 1 }
}

// The next instruction starts where this one ends, and none starts inside it.
pub proof fn next_start(code: [u8], at: Int) {
  require is_start(code, at), at < code.size

  claim every inside in at..end_of(code, at) { start_of(code, inside) == at }
  claim is_start(code, end_of(code, at))
}
