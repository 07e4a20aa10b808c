// Decides whether a plugin is fenced in, from its bytes alone. It uses nothing of the rewriter's.
//
// Each bundle is checked by itself, starting with nothing known about any register. Every jump has
// to land on the start of a bundle. So a store or an indirect jump can only be reached through the
// instructions before it in its bundle, and those have to pin down enough bits of its address.
pub module
must not panic

import ./isa { Instruction }
import ./layout { bundle_size }

pub table Reason   | message: Str {
  too_large        | "the code doesn't fit in the plugin's code space"
  partial_bundle   | "the last bundle isn't full"
  bad_instruction  | "this isn't an instruction"
  crosses_boundary | "this instruction crosses a bundle boundary"
  unmasked_store   | "this store isn't masked into the plugin's data"
  unmasked_jump    | "this indirect jump isn't masked to the start of a bundle"
  bad_target       | "this jump's target isn't the start of a bundle in the plugin's code"
}

// The first thing that's wrong, and how far into the code it is.
pub data Rejection { offset: Size, reason: Reason }

// What's known of a register: `register & mask == value`.
pub data Known { mask: u32, value: u32 }
pub type Facts = [Known; 16]

const unknown = Known { mask: 0, value: 0 }
pub const no_facts: Facts = [unknown; 16]

pub fn verify(code: [u8]) fails Rejection {
  claim succeeds == is_fenced(code)
  claim terminates
  claim never panics
  claim never allocates

  // It makes one pass. It takes the bundles in order, each once, and decodes nothing outside them.
  claim before verify_bundle(_, start) { start == verify_bundle.calls.size * bundle_size }
  claim never uses isa.decode except [verify_bundle]

  if code.size > layout.max_code_size {
    fail Rejection { offset: layout.max_code_size, reason: :too_large }
  }

  bundles = code.size / bundle_size
  for index in 0..bundles { verify_bundle(code, index * bundle_size) }
  if code.size > bundles * bundle_size {
    fail Rejection { offset: bundles * bundle_size, reason: :partial_bundle }
  }
}

fn verify_bundle(code: [u8], start: Size) {
  require start + bundle_size <= code.size

  claim succeeds == passes(code[start..start + bundle_size])

  // It never goes back. Only bytes that it couldn't decode are looked at again, to say why.
  claim before isa.decode(rest) {
    every isa.decode(earlier) returned found {
      if found is some(instruction) {
        isa.decode returned none or rest.size <= earlier.size - instruction.size()
      }
    }
  }

  claim if succeeds { isa.decode.calls.size <= bundle_size }

  end = start + bundle_size
  var facts = no_facts, at = start
  while at < end {
    invariant facts_after(code[at..end], facts) == facts_after(code[start..end], no_facts)

    instruction = isa.decode(code[at..end]) else {
      is_instruction = isa.decode(code[at..]) is not none
      fail Rejection {
        offset: at,
        reason: if is_instruction { :crosses_boundary } else { :bad_instruction },
      }
    }

    if objection(facts, instruction) is some(reason) { fail Rejection { offset: at, reason } }
    learn(edit facts, instruction)
    at += instruction.size()
  }
}

// Whether a run of accepted code may begin at this offset. It may if it skips no mask: whatever it
// can reach in the rest of the bundle has to be safe with nothing known at the start.
pub fn allows_start(code: [u8], start: Size) -> Bool {
  require start < code.size, code.size % bundle_size == 0

  claim result == runs_safely(rest_of_bundle(code, start), no_facts)
  claim if is_fenced(code) and start % bundle_size == 0 { result } by {
    what_passes_runs_safely(bundle_at(code, start / bundle_size), no_facts)
  }

  end = start - start % bundle_size + bundle_size
  var facts = no_facts, at = start
  while at < end {
    invariant runs_safely(code[at..end], facts) == runs_safely(code[start..end], no_facts)

    instruction = isa.decode(code[at..end]) else return false
    if objection(facts, instruction) is not none { return false }
    if not may_run_on(instruction) { return true }
    learn(edit facts, instruction)
    at += instruction.size()
  }

  true
}

// Whether the next instruction may run straight after this one. A call only comes back by a jump.
pub fn may_run_on(instruction: Instruction) -> Bool {
  instruction is not :trap | :halt | :jump(_) | :jump_via(_) | :call(_) | :call_via(_)
}

// Returns why the instruction may not run when only these facts are known, or none if it may.
pub inline fn objection(facts: Facts, instruction: Instruction) -> Reason? {
  match instruction {
    :store(access, _) => if is_data_address(facts[access.base]) { none } else { :unmasked_store }
    :jump_via(register) | :call_via(register) => if is_entry(facts[register]) {
      none
    } else {
      :unmasked_jump
    }
    :jump(target) | :call(target) | :branch(_, _, _, target) => if is_entry(exactly(target)) {
      none
    } else {
      :bad_target
    }
    :trap | :halt | :pad(_) | :move(..) | :set(..) | :address(..) => none
    :compute(..) | :compute_with(..) | :load(..) => none
  }
}

// Updates the facts to those that hold after the instruction.
inline fn learn(edit facts: Facts, instruction: Instruction) {
  match instruction {
    :set(to, value) | :address(to, value) => facts[to] = exactly(value)
    :move(to, from) => facts[to] = facts[from]
    :compute_with(:bit_and, to, from, bits) => facts[to] = Known {
      mask: facts[from].mask | ~bits,
      value: facts[from].value & bits,
    }
    :compute_with(:bit_or, to, from, bits) => facts[to] = Known {
      mask: facts[from].mask | bits,
      value: facts[from].value | bits,
    }
    :compute_with(_, to, _, _) | :compute(_, to, _, _) | :load(to, _) => facts[to] = unknown
    :call(_) | :call_via(_) => facts[isa.link_register] = unknown
    :trap | :halt | :pad(_) | :store(..) | :branch(..) | :jump(_) | :jump_via(_) => {}
  }
}

fn exactly(value: u32) -> Known { Known { mask: 0xffff_ffff, value } }

fn is_data_address(known: Known) -> Bool { is_pinned(known, layout.data_start, layout.data_mask) }

fn is_entry(known: Known) -> Bool { is_pinned(known, layout.code_start, layout.entry_mask) }

// Whether every bit but the `free` ones is known, and is the same as in `start`.
pub fn is_pinned(known: Known, start: u32, free: u32) -> Bool {
  (known.mask | free) == 0xffff_ffff and (known.value & ~free) == start
}

// The rest of this file says, for the proofs, which code is accepted.

pub spec fn is_fenced(code: [u8]) -> Bool {
  code.size <= layout.max_code_size and code.size % bundle_size == 0 and full_bundles_pass(code)
}

pub spec fn full_bundles_pass(code: [u8]) -> Bool {
  every index in 0..code.size / bundle_size { passes(bundle_at(code, index)) }
}

pub spec fn bundle_at(code: [u8], index: Int) -> [u8] {
  require 0 <= index < code.size / bundle_size

  code[index * bundle_size..index * bundle_size + bundle_size]
}

pub spec fn passes(bundle: [u8]) -> Bool { facts_after(bundle, no_facts) is not none }

// The facts after part of a bundle, or none unless it's whole instructions that may all run.
pub spec fn facts_after(bytes: [u8], facts: Facts) -> Facts? {
  if bytes.size == 0 { return facts }
  if bytes.size > bundle_size { return none }
  instruction = try isa.decode(bytes)
  if objection(facts, instruction) is not none { return none }
  facts_after(bytes[instruction.size()..], learned(facts, instruction))
}

pub fn learned(facts: Facts, instruction: Instruction) -> Facts {
  var next = facts
  learn(edit next, instruction)
  next
}

// Checking a bundle can pause between two instructions, and go on from the facts at that point.
pub proof fn checking_resumes(bytes: [u8], at: Int, facts: Facts) {
  require 0 <= at <= bytes.size <= bundle_size
  decreases at

  claim if facts_after(bytes[..at], facts) is some(later) {
    facts_after(bytes, facts) == facts_after(bytes[at..], later)
  }

  if at > 0 and isa.decode(bytes[..at]) is some(first) {
    isa.decoding_is_local(bytes, at)
    checking_resumes(bytes[first.size()..], at - first.size(), learned(facts, first))
  }
}

pub spec fn rest_of_bundle(code: [u8], at: Int) -> [u8] {
  require 0 <= at < code.size

  code[at..min(at - at % bundle_size + bundle_size, code.size)]
}

// Whether all that a run can reach in the rest of a bundle may run, given these facts at first.
pub spec fn runs_safely(bytes: [u8], facts: Facts) -> Bool {
  if bytes.size == 0 { return true }
  if bytes.size > bundle_size { return false }
  instruction = isa.decode(bytes) else return false
  if objection(facts, instruction) is not none { return false }
  not may_run_on(instruction)
    or runs_safely(bytes[instruction.size()..], learned(facts, instruction))
}

pub proof fn what_passes_runs_safely(bytes: [u8], facts: Facts) {
  require facts_after(bytes, facts) is not none
  decreases bytes.size

  claim runs_safely(bytes, facts)

  if isa.decode(bytes) is some(first) {
    what_passes_runs_safely(bytes[first.size()..], learned(facts, first))
  }
}
