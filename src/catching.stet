// Why a strict form stops at a plugin's first stray store. None of this is built into the program.
import core/layout { code_start, data_size, data_start }
import ./check_proofs
import ./checks { stray_at }
import ./conduct { Marks }
import ./fidelity { are_in_step, caught_up, is_rewriting, last_marks, next_marks, slowdown }
import ./hints
import ./machine { Machine, State, address_of, after_steps, leads_to, running, stepped }
import ./masking
import ./matching
import ./reading { instruction_at }
import ./rewritable
import ./rewriter
import ./studio { Drawing }
import ./translation { cursor_at }

// A plugin that has behaved for some steps, and whose next is a stray store, is stopped there in
// its strict form, and `--original` names that store.
pub proof fn first_stray_store_is_caught(original: [u8], drawing: Drawing, steps: Int, limit: Int) {
  require steps >= 0, limit >= slowdown(:strict) * (steps + 1)

  spec start = running(studio.first_machine(drawing))
  spec in_original = after_steps(original, start, steps)
  claim if last_marks(original, Marks.new(), start, steps) is some(marks)
      and is_at_stray_store(original, in_original)
      and rewriter.rewrite(original, :strict) returns rewritten {
    studio.run(rewritten.code, drawing, limit) returns after
      and is_caught(rewritten.code, original, marks, in_original.machine, State {
        machine: after.machine,
        stop: after.stop,
      })
      and rewriter.origin_of(original, :strict, after.machine.pc - code_start)
        == in_original.machine.pc - code_start
  }

  if last_marks(original, Marks.new(), start, steps) is some(marks)
      and is_at_stray_store(original, in_original)
      and rewriter.rewrite(original, :strict) returns rewritten {
    run_is_caught(rewritten.code, original, Marks.new(), start, start, steps, limit)
    offset = after_steps(rewritten.code, start, limit).machine.pc - code_start
    owner_is_named(original, in_original.machine.pc - code_start, offset)
  }
}

// `--original` names the instruction that owns a byte.
proof fn owner_is_named(original: [u8], at: Int, offset: Int) {
  require translation.owns(original, :strict, at, offset)
  require original.size <= layout.max_code_size, rewritable.is_well_formed(original)
  require translation.packed_size(original, :strict) <= layout.max_code_size

  claim 0 <= offset <= layout.max_code_size and rewriter.origin_of(original, :strict, offset) == at

  reading.next_boundary(original, at)
  translation.arrivals_keep_order(original, :strict, reading.end_of(original, at), original.size)
  if rewriter.origin_of(original, :strict, offset) returns found and found is some(named) {
    translation.owner_is_unique(original, :strict, at, named, offset)
  }
}

// The plugin is about to run a store that has a byte outside its data.
spec fn is_at_stray_store(original: [u8], in_original: State) -> Bool {
  in_original.stop is none
    and instruction_at(original, in_original.machine.pc - code_start) is some(:store(access, _))
    and any byte in 0..access.width.size {
      not (data_start
        <= address_of(access, in_original.machine.registers) + byte
        < data_start + data_size)
    }
}

// The strict form has stopped in that store's check, with the memory that the plugin had before it.
// It reports the same address, unless the store's base is a code address, which has moved.
spec fn is_caught(
  rewritten: [u8],
  original: [u8],
  marks: Marks,
  in_original: Machine,
  strict: State,
) -> Bool {
  strict.stop == :trapped
    and translation.owns(
      original,
      :strict,
      in_original.pc - code_start,
      strict.machine.pc - code_start,
    )
    and matching.memories_match(original, :strict, marks, in_original.memory, strict.machine.memory)
    and instruction_at(original, in_original.pc - code_start) is some(:store(access, _))
    and stray_at(rewritten, strict.machine) is some(:store(address))
    and if marks.registers[access.base] {
      matching.has_moved(
        original,
        :strict,
        in_original.registers[access.base],
        address -% u32.wrap(access.offset),
      )
    } else {
      address == address_of(access, in_original.registers)
    }
}

proof fn run_is_caught(
  rewritten: [u8],
  original: [u8],
  marks: Marks,
  in_original: State,
  in_rewritten: State,
  steps: Int,
  limit: Int,
) {
  require is_rewriting(rewritten, original, :strict),
    are_in_step(original, :strict, marks, in_original, in_rewritten)
  require steps >= 0, limit >= slowdown(:strict) * (steps + 1)
  decreases steps

  spec end = after_steps(original, in_original, steps)
  claim if is_at_stray_store(original, end)
      and last_marks(original, marks, in_original, steps) is some(last) {
    is_caught(rewritten, original, last, end.machine, after_steps(rewritten, in_rewritten, limit))
  }

  if is_at_stray_store(original, end)
      and last_marks(original, marks, in_original, steps) is not none {
    if steps == 0 {
      check_catches(rewritten, original, marks, in_original.machine, in_rewritten.machine, limit)
    } else if next_marks(original, marks, in_original.machine) is some(later) {
      next = caught_up(rewritten, original, :strict, in_original.machine, in_rewritten.machine)
      rest = limit - slowdown(:strict)
      fidelity.copy_keeps_up(
        rewritten, original, :strict, marks, in_original.machine, in_rewritten.machine, later,
      )
      run_is_caught(
        rewritten,
        original,
        later,
        stepped(original, in_original.machine),
        next,
        steps - 1,
        rest,
      )
      machine.stops_alike(rewritten, in_rewritten, next, slowdown(:strict), rest, limit)
    }
  }
}

// If the two are in step at a stray store, its check fails and traps.
proof fn check_catches(
  rewritten: [u8],
  original: [u8],
  marks: Marks,
  in_original: Machine,
  in_rewritten: Machine,
  limit: Int,
) {
  require is_rewriting(rewritten, original, :strict),
    are_in_step(original, :strict, marks, running(in_original), running(in_rewritten))
  require is_at_stray_store(original, running(in_original)), limit > check_proofs.most_steps

  claim is_caught(
    rewritten,
    original,
    marks,
    in_original,
    after_steps(rewritten, running(in_rewritten), limit),
  )

  at = in_original.pc - code_start
  if instruction_at(original, at) is some(:store(access, from)) {
    cursor = cursor_at(original, :strict, at)
    failed = check_proofs.failed(cursor, :store(access), in_rewritten)
    fidelity.addresses_have_moved(rewritten, original, :strict, at, :store(access, from))
    prove translation.is_translated_at(rewritten, original, :strict, at)
    prove not rewritable.names_r15(original, at) and access.base != hints.scratch
    prove check_proofs.is_stray(:store(access), in_rewritten.registers)
    check_proofs.check_runs(rewritten, cursor, :store(access), in_rewritten)
    masking.instruction_runs(rewritten, cursor.aligned().at + checks.trap_offset, :trap, failed)
    machine.stops_alike(
      rewritten,
      running(in_rewritten),
      running(failed),
      check_proofs.most_steps,
      1,
      limit,
    )
    prove after_steps(rewritten, running(in_rewritten), limit)
      == State { machine: failed, stop: :trapped }
    prove stray_at(rewritten, failed) == :store(address_of(access, in_rewritten.registers))
  }
}
