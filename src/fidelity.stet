// Why a plugin that behaves gives the same result after it's rewritten. None of this is built into
// the program.
//
// The plugin and its rewritten copy run side by side, and `are_in_step` is the invariant. For each
// instruction that the plugin runs, the copy runs what the packer made of it. Here and in the other
// proofs, `in_original` and `in_rewritten` are a machine, or part of one, in each of the two runs.
import core/isa { Instruction }
import core/layout { code_start }
import ./check_proofs
import ./checks { Form, aim_of }
import ./conduct { Marks }
import ./hints
import ./machine { Machine, State, after_steps, executed, running, stepped }
import ./masking { at_offset }
import ./matching { has_moved, memories_match, registers_match }
import ./reading { end_of, instruction_at, is_instruction_boundary }
import ./rewritable
import ./rewriter
import ./studio { Drawing }
import ./translation { arrival_at, cursor_at, relocated }

// The copy runs what stands for an instruction, and then any padding before a landing. README.md
// promises these numbers, so they aren't worked out from `masking.most_steps`.
pub spec fn slowdown(form: Form) -> Int {
  if form is :strict { 12 } else { 7 }
}

// A plugin that behaves and stops is accepted once it's rewritten. It stops for the same reason,
// with the same canvas, and takes at most `slowdown` times as many steps.
pub proof fn rewriting_keeps_the_result(
  original: [u8],
  form: Form,
  drawing: Drawing,
  steps: Int,
  limit: Int,
) {
  require limit >= slowdown(form) * steps, behaves(original, drawing, code_start, steps)

  claim if rewriter.rewrite(original, form) returns rewritten
      and studio.run_machine(original, drawing, steps) returns before
      and before.stop is not none {
    studio.run(rewritten.code, drawing, limit) returns after
      and after.stop == before.stop
      and after.canvas() == before.canvas()
  }

  if rewriter.rewrite(original, form) returns rewritten {
    start = running(studio.first_machine(drawing))
    runs_match(rewritten.code, original, form, Marks.new(), start, start, steps, limit)
  }
}

// The plugin keeps the rules of conduct.stet for these steps from the start, and leaves no code
// address on the canvas.
pub spec fn behaves(original: [u8], drawing: Drawing, start: u32, steps: Int) -> Bool {
  last_marks(original, Marks.new(), running(studio.first_machine(drawing, start)), steps)
      is some(marks)
    and every at in 0..drawing.size { marks.is_plain(at) }
}

// The marks at the end of the run, or none if it misbehaves on the way.
pub spec fn last_marks(original: [u8], marks: Marks, in_original: State, steps: Int) -> Marks? {
  decreases max(steps, 0)

  if steps <= 0 or in_original.stop is not none { return marks }
  last_marks(
    original,
    try next_marks(original, marks, in_original.machine),
    stepped(original, in_original.machine),
    steps - 1,
  )
}

pub spec fn is_rewriting(rewritten: [u8], original: [u8], form: Form) -> Bool {
  original.size <= layout.max_code_size
    and rewritten.size <= layout.max_code_size
    and rewritable.is_well_formed(original)
    and translation.is_translation(rewritten, original, form)
}

pub spec fn are_in_step(
  original: [u8],
  form: Form,
  marks: Marks,
  in_original: State,
  in_rewritten: State,
) -> Bool {
  if in_original.stop != in_rewritten.stop { return false }
  if not memories_match(
    original, form, marks, in_original.machine.memory, in_rewritten.machine.memory,
  ) {
    return false
  }

  if in_original.stop is not none { return true }

  at = in_original.machine.pc - code_start
  is_instruction_boundary(original, at)
    and in_rewritten.machine.pc == code_start + cursor_at(original, form, at).at
    and cursor_at(original, form, at).hints.hold(in_rewritten.machine.registers)
    and registers_match(
      original, form, marks, in_original.machine.registers, in_rewritten.machine.registers,
    )
}

// The marks after the plugin's next step, or none if that misbehaves.
pub spec fn next_marks(original: [u8], marks: Marks, in_original: Machine) -> Marks? {
  instruction = instruction_at(original, in_original.pc - code_start) else return marks
  if not marks.allow(instruction, in_original.registers) { return none }
  matching.marks_after(marks, instruction, in_original.registers)
}

// The copy's state once it has run what stands for the plugin's next instruction.
spec fn after_group(
  rewritten: [u8],
  original: [u8],
  form: Form,
  in_original: Machine,
  in_rewritten: Machine,
) -> State {
  at = in_original.pc - code_start
  match instruction_at(original, at) {
    none => stepped(rewritten, in_rewritten)
    some(instruction) => {
      cursor = cursor_at(original, form, at)
      aim = aim_of(form, instruction)
      masking.outcome(
        cursor.checked(aim),
        relocated(original, form, instruction),
        check_proofs.passed(cursor, aim, in_rewritten),
      )
    }
  }
}

// The same, once it has also run any padding after that.
pub spec fn caught_up(
  rewritten: [u8],
  original: [u8],
  form: Form,
  in_original: Machine,
  in_rewritten: Machine,
) -> State {
  state = after_group(rewritten, original, form, in_original, in_rewritten)
  if state.stop is not none { return state }
  running(
    at_offset(
      state.machine,
      cursor_at(original, form, stepped(original, in_original).machine.pc - code_start).at,
    )
  )
}

// The places that a plugin can get the address of are all entries in the copy.
pub proof fn addresses_have_moved(
  rewritten: [u8],
  original: [u8],
  form: Form,
  at: Int,
  instruction: Instruction,
) {
  require is_rewriting(rewritten, original, form),
    is_instruction_boundary(original, at),
    instruction_at(original, at) == instruction

  spec next = end_of(original, at)
  claim is_instruction_boundary(original, next),
    cursor_at(original, form, next).at <= rewritten.size
  claim arrival_at(original, form, next)
    == cursor_at(original, form, at)
      .checked(aim_of(form, instruction))
      .after(relocated(original, form, instruction))
  claim if instruction.target() is some(target) {
    has_moved(original, form, target, translation.new_address(original, form, target))
  }

  claim if instruction is :call(_) | :call_via(_) {
    arrival_at(original, form, next) == cursor_at(original, form, next)
      and cursor_at(original, form, next).at % layout.bundle_size == 0
  }

  if instruction.target() is some(target) {
    prove reading.is_landing(original, target - code_start)
    translation.cursor_is_inside(original, form, target - code_start)
  }

  reading.next_boundary(original, at)
  translation.next_arrival(original, form, at, relocated(original, form, instruction))
}

proof fn group_keeps_up(
  rewritten: [u8],
  original: [u8],
  form: Form,
  marks: Marks,
  in_original: Machine,
  in_rewritten: Machine,
  instruction: Instruction,
) {
  require is_rewriting(rewritten, original, form),
    are_in_step(original, form, marks, running(in_original), running(in_rewritten))
  require instruction_at(original, in_original.pc - code_start) == instruction,
    marks.allow(instruction, in_original.registers)

  spec at = in_original.pc - code_start
  spec arrival = arrival_at(original, form, end_of(original, at))
  spec later = matching.marks_after(marks, instruction, in_original.registers)
  spec a = executed(in_original, instruction)
  spec b = after_group(rewritten, original, form, in_original, in_rewritten)

  // This leaves one step for any padding before the next instruction.
  claim machine.moves_to(rewritten, in_rewritten, b, slowdown(form) - 1)
  claim a.stop == b.stop
    and memories_match(original, form, later, a.machine.memory, b.machine.memory)
  claim a.stop is not none
    or registers_match(original, form, later, a.machine.registers, b.machine.registers)
  claim a.stop is not none
    or has_moved(original, form, a.machine.pc, b.machine.pc)
    or a.machine.pc == code_start + end_of(original, at)
      and b.machine.pc == code_start + arrival.at
      and arrival.hints.hold(b.machine.registers)

  addresses_have_moved(rewritten, original, form, at, instruction)
  translation.cursor_advances(original, form, at)
  moved = relocated(original, form, instruction)
  prove translation.is_translated_at(rewritten, original, form, at)
  prove not reading.operands(instruction).has(hints.scratch)

  // Any check lets the instruction through, and leaves the plugin's registers as they were.
  aim = aim_of(form, instruction)
  cursor = cursor_at(original, form, at).checked(aim)
  ready = check_proofs.passed(cursor_at(original, form, at), aim, in_rewritten)
  check_steps = if form is :strict { check_proofs.most_steps } else { 0 }
  if aim is some(checked) {
    check_proofs.check_runs(rewritten, cursor_at(original, form, at), checked, in_rewritten)
  }

  prove registers_match(original, form, marks, in_original.registers, ready.registers)
  prove masking.is_well_aimed(moved, ready.registers)
  masking.packed_code_runs(rewritten, cursor, moved, ready)
  machine.moves_on(rewritten, in_rewritten, ready, b, check_steps, masking.most_steps)
  masking.masks_change_nothing(cursor, moved, ready)
  matching.execution_matches(
    original,
    form,
    marks,
    instruction,
    in_original,
    at_offset(ready, arrival.at - instruction.size()),
  )
}

// Whenever the plugin takes a step that behaves, the copy can catch up with it.
pub proof fn copy_keeps_up(
  rewritten: [u8],
  original: [u8],
  form: Form,
  marks: Marks,
  in_original: Machine,
  in_rewritten: Machine,
  later: Marks,
) {
  require is_rewriting(rewritten, original, form),
    are_in_step(original, form, marks, running(in_original), running(in_rewritten))
  require next_marks(original, marks, in_original) == later

  spec next = caught_up(rewritten, original, form, in_original, in_rewritten)
  claim are_in_step(original, form, later, stepped(original, in_original), next)
  claim machine.moves_to(rewritten, in_rewritten, next, slowdown(form))

  at = in_original.pc - code_start
  middle = after_group(rewritten, original, form, in_original, in_rewritten)
  if instruction_at(original, at) is some(instruction) {
    masking.instruction_runs(original, at, instruction, in_original)
    addresses_have_moved(rewritten, original, form, at, instruction)
    group_keeps_up(rewritten, original, form, marks, in_original, in_rewritten, instruction)
    end = end_of(original, at)
    if middle.stop is none
        and not has_moved(
          original,
          form,
          stepped(original, in_original).machine.pc,
          middle.machine.pc,
        ) {
      masking.padding_runs(
        rewritten,
        arrival_at(original, form, end).at,
        cursor_at(original, form, end).at,
        middle.machine,
      )
    }

    machine.leads_on(rewritten, running(in_rewritten), middle, next, slowdown(form) - 1, 1)
  } else {
    // The plugin has run off its end, and so has the copy. Both find a trap.
    prove at == original.size
  }
}

// If the plugin behaves until it stops, the two are still in step when the copy has stopped too.
pub proof fn runs_match(
  rewritten: [u8],
  original: [u8],
  form: Form,
  marks: Marks,
  in_original: State,
  in_rewritten: State,
  steps: Int,
  limit: Int,
) {
  require is_rewriting(rewritten, original, form),
    are_in_step(original, form, marks, in_original, in_rewritten),
    limit >= slowdown(form) * steps
  decreases max(steps, 0)

  spec end = after_steps(original, in_original, steps)
  claim if end.stop is not none and last_marks(original, marks, in_original, steps) is some(last) {
    are_in_step(original, form, last, end, after_steps(rewritten, in_rewritten, limit))
  }

  if steps > 0
      and in_original.stop is none
      and end.stop is not none
      and last_marks(original, marks, in_original, steps) is not none
      and next_marks(original, marks, in_original.machine) is some(later) {
    next = caught_up(rewritten, original, form, in_original.machine, in_rewritten.machine)
    copy_keeps_up(
      rewritten, original, form, marks, in_original.machine, in_rewritten.machine, later,
    )
    runs_match(
      rewritten,
      original,
      form,
      later,
      stepped(original, in_original.machine),
      next,
      steps - 1,
      limit - slowdown(form),
    )
    machine.stops_alike(
      rewritten,
      in_rewritten,
      next,
      slowdown(form),
      limit - slowdown(form),
      limit,
    )
  }
}
