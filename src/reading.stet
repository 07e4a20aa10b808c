// Says what's found by reading any code from its first byte, whether or not it's been rewritten.
// It's for the claims alone, and shares only the decoder with the program.
import core/isa { Instruction, Register }
import core/layout

pub spec fn operands(instruction: Instruction) -> [Register] {
  match instruction {
    :trap | :halt | :pad(_) | :jump(_) | :call(_) => []
    :set(to, _) | :address(to, _) => [to]
    :move(to, from) | :compute_with(_, to, from, _) => [to, from]
    :compute(_, to, left, right) => [to, left, right]
    :load(register, access) | :store(access, register) => [register, access.base]
    :branch(_, left, right, _) => [left, right]
    :jump_via(register) | :call_via(register) => [register]
  }
}

// Whether reading the code from its beginning comes to an instruction, or to its end, at `at`.
pub spec fn is_instruction_boundary(code: [u8], at: Int) -> Bool {
  0 <= at <= code.size and beginning_of(code, at) == at
}

// Where the instruction that has the byte at `at` starts.
pub spec fn beginning_of(code: [u8], at: Int) -> Int {
  claim 0 <= result <= max(at, 0)

  if at <= 0 { return 0 }
  start = beginning_of(code, at - 1)
  if at < end_of(code, start) { start } else { at }
}

pub spec fn end_of(code: [u8], at: Int) -> Int {
  at + if instruction_at(code, at) is some(instruction) { instruction.size() } else { 1 }
}

pub spec fn instruction_at(code: [u8], at: Int) -> Instruction? {
  opaque

  claim if result is some(instruction) { 0 <= at and at + instruction.size() <= code.size }

  if 0 <= at < code.size { isa.decode(code[at..]) } else { none }
}

// The offset in the code that the instruction at `at` names.
pub spec fn target_at(code: [u8], at: Int) -> Int? {
  match try instruction_at(code, at) {
    :address(_, target) | :branch(_, _, _, target) | :jump(target) | :call(target) =>
      Int(target) - layout.code_start
    else => none
  }
}

// Whether an instruction that starts before `end` has `at` as its target.
pub spec fn is_named(code: [u8], at: Int, end: Int) -> Bool {
  any from in 0..end {
    is_instruction_boundary(code, from) and target_at(code, from) == at
  }
}

pub spec fn is_landing(code: [u8], at: Int) -> Bool { is_named(code, at, code.size) }

// The number of instructions before the one that starts at `end`.
pub spec fn count_before(code: [u8], end: Int) -> Int {
  decreases max(end, 0)

  if end <= 0 { 0 } else { count_before(code, beginning_of(code, end - 1)) + 1 }
}

// The next instruction starts where this one ends, and none starts inside it.
pub proof fn next_boundary(code: [u8], at: Int) {
  require is_instruction_boundary(code, at), at < code.size

  claim every inside in at..end_of(code, at) { beginning_of(code, inside) == at }
  claim is_instruction_boundary(code, end_of(code, at))
}
