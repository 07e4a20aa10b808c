// Why a strict form stops at a plugin's first stray store. None of this is built into the program.
import core/layout { code_start, data_size, data_start }
import ./check_proofs
import ./checks { stray_at }
import ./conduct { Marks }
import ./fidelity { are_in_step, caught_up, is_rewriting, last_marks, next_marks, slowdown }
import ./hints
import ./machine { Machine, State, address_of, after_steps, leads_to, running, stepped }
import ./masking
import ./matching
import ./reading { instruction_at }
import ./rewriter
import ./studio { Drawing }
import ./translation { cursor_at }
import ./rewritable

// A plugin that has behaved for some steps, and whose next is a stray store, is stopped there in
// its strict form, and `--original` names that store.
pub proof fn first_stray_store_is_caught(code: [u8], drawing: Drawing, steps: Int, limit: Int) {
  require steps >= 0, limit >= slowdown(:strict) * (steps + 1)

  spec start = running(studio.first_machine(drawing))
  spec raw = after_steps(code, start, steps)
  claim if last_marks(code, Marks.new(), start, steps) is some(marks)
      and is_at_stray_store(code, raw)
      and rewriter.rewrite(code, :strict) returns new {
    studio.run(new.code, drawing, limit) returns after
      and is_caught(new.code, code, marks, raw.machine, State {
        machine: after.machine,
        stop: after.stop,
      })
      and rewriter.origin_of(code, :strict, after.machine.pc - code_start)
        == raw.machine.pc - code_start
  }

  if last_marks(code, Marks.new(), start, steps) is some(marks)
      and is_at_stray_store(code, raw)
      and rewriter.rewrite(code, :strict) returns new {
    run_is_caught(new.code, code, Marks.new(), start, start, steps, limit)
    offset = after_steps(new.code, start, limit).machine.pc - code_start
    owner_is_named(code, raw.machine.pc - code_start, offset)
  }
}

// `--original` names the instruction that owns a byte.
proof fn owner_is_named(code: [u8], at: Int, offset: Int) {
  require translation.owns(code, :strict, at, offset)
  require code.size <= layout.max_code_size, rewritable.is_well_formed(code)
  require translation.packed_size(code, :strict) <= layout.max_code_size

  claim 0 <= offset <= layout.max_code_size and rewriter.origin_of(code, :strict, offset) == at

  reading.next_boundary(code, at)
  translation.arrivals_keep_order(code, :strict, reading.end_of(code, at), code.size)
  if rewriter.origin_of(code, :strict, offset) returns found and found is some(named) {
    translation.owner_is_unique(code, :strict, at, named, offset)
  }
}

// The plugin is about to run a store that has a byte outside its data.
spec fn is_at_stray_store(code: [u8], raw: State) -> Bool {
  raw.stop is none
    and instruction_at(code, raw.machine.pc - code_start) is some(:store(access, _))
    and any byte in 0..access.width.size {
      not (data_start <= address_of(access, raw.machine.registers) + byte < data_start + data_size)
    }
}

// The strict form has stopped in that store's check, with the memory that the plugin had before it.
// It reports the same address, unless the store's base is a code address, which has moved.
spec fn is_caught(new: [u8], code: [u8], marks: Marks, raw: Machine, strict: State) -> Bool {
  strict.stop == :trapped
    and translation.owns(code, :strict, raw.pc - code_start, strict.machine.pc - code_start)
    and matching.memories_match(code, :strict, marks, raw.memory, strict.machine.memory)
    and instruction_at(code, raw.pc - code_start) is some(:store(access, _))
    and stray_at(new, strict.machine) is some(:store(address))
    and if marks.registers[access.base] {
      matching.has_moved(
        code,
        :strict,
        raw.registers[access.base],
        address -% u32.wrap(access.offset),
      )
    } else {
      address == address_of(access, raw.registers)
    }
}

proof fn run_is_caught(
  new: [u8],
  code: [u8],
  marks: Marks,
  raw: State,
  fenced: State,
  steps: Int,
  limit: Int,
) {
  require is_rewriting(new, code, :strict), are_in_step(code, :strict, marks, raw, fenced)
  require steps >= 0, limit >= slowdown(:strict) * (steps + 1)
  decreases steps

  spec end = after_steps(code, raw, steps)
  claim if is_at_stray_store(code, end) and last_marks(code, marks, raw, steps) is some(last) {
    is_caught(new, code, last, end.machine, after_steps(new, fenced, limit))
  }

  if is_at_stray_store(code, end) and last_marks(code, marks, raw, steps) is not none {
    if steps == 0 {
      check_catches(new, code, marks, raw.machine, fenced.machine, limit)
    } else if next_marks(code, marks, raw.machine) is some(later) {
      next = caught_up(new, code, :strict, raw.machine, fenced.machine)
      rest = limit - slowdown(:strict)
      fidelity.copy_keeps_up(new, code, :strict, marks, raw.machine, fenced.machine, later)
      run_is_caught(new, code, later, stepped(code, raw.machine), next, steps - 1, rest)
      machine.stops_alike(new, fenced, next, slowdown(:strict), rest, limit)
    }
  }
}

// If the two are in step at a stray store, its check fails and traps.
proof fn check_catches(
  new: [u8],
  code: [u8],
  marks: Marks,
  raw: Machine,
  fenced: Machine,
  limit: Int,
) {
  require is_rewriting(new, code, :strict),
    are_in_step(code, :strict, marks, running(raw), running(fenced))
  require is_at_stray_store(code, running(raw)), limit > check_proofs.most_steps

  claim is_caught(new, code, marks, raw, after_steps(new, running(fenced), limit))

  at = raw.pc - code_start
  if instruction_at(code, at) is some(:store(access, from)) {
    cursor = cursor_at(code, :strict, at)
    failed = check_proofs.failed(cursor, :store(access), fenced)
    fidelity.addresses_have_moved(new, code, :strict, at, :store(access, from))
    prove translation.is_translated_at(new, code, :strict, at)
    prove not rewritable.names_r15(code, at) and access.base != hints.scratch
    prove check_proofs.is_stray(:store(access), fenced.registers)
    check_proofs.check_runs(new, cursor, :store(access), fenced)
    masking.instruction_runs(new, cursor.aligned().at + checks.trap_offset, :trap, failed)
    machine.stops_alike(new, running(fenced), running(failed), check_proofs.most_steps, 1, limit)
    prove after_steps(new, running(fenced), limit) == State { machine: failed, stop: :trapped }
    prove stray_at(new, failed) == :store(address_of(access, fenced.registers))
  }
}
