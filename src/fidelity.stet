// Why a plugin that behaves gives the same result after it's rewritten. None of this is built into
// the program.
//
// The plugin and its rewritten copy run side by side, and `are_in_step` is the invariant. For each
// instruction that the plugin runs, the copy runs what the packer made of it.
import core/isa { Instruction }
import core/layout { code_start }
import ./check_proofs
import ./checks { Form, aim_of }
import ./conduct { Marks }
import ./hints
import ./machine { Machine, State, after_steps, executed, leads_to, running, stepped }
import ./masking { at_offset }
import ./matching { has_moved, memories_match, registers_match }
import ./reading { end_of, instruction_at, is_instruction_boundary }
import ./rewriter
import ./studio { Drawing }
import ./translation { arrival_at, cursor_at, relocated }
import ./rewritable

// The copy runs what stands for an instruction, and then any padding before a landing. README.md
// promises these numbers, so they aren't worked out from `masking.most_steps`.
pub spec fn slowdown(form: Form) -> Int {
  if form is :strict { 12 } else { 7 }
}

// A plugin that behaves and stops is accepted once it's rewritten. It stops for the same reason,
// with the same canvas, and takes at most `slowdown` times as many steps.
pub proof fn rewriting_keeps_the_result(
  code: [u8],
  form: Form,
  drawing: Drawing,
  steps: Int,
  limit: Int,
) {
  require limit >= slowdown(form) * steps, behaves(code, drawing, code_start, steps)

  claim if rewriter.rewrite(code, form) returns new
      and studio.run_machine(code, drawing, steps) returns before
      and before.stop is not none {
    studio.run(new.code, drawing, limit) returns after
      and after.stop == before.stop
      and after.canvas() == before.canvas()
  }

  if rewriter.rewrite(code, form) returns new {
    start = running(studio.first_machine(drawing))
    runs_match(new.code, code, form, Marks.new(), start, start, steps, limit)
  }
}

// The plugin keeps the rules of conduct.stet for these steps from the start, and leaves no code
// address on the canvas.
pub spec fn behaves(code: [u8], drawing: Drawing, start: u32, steps: Int) -> Bool {
  last_marks(code, Marks.new(), running(studio.first_machine(drawing, start)), steps) is some(marks)
    and every at in 0..drawing.size { marks.is_plain(at) }
}

// The marks at the end of the run, or none if it misbehaves on the way.
pub spec fn last_marks(code: [u8], marks: Marks, raw: State, steps: Int) -> Marks? {
  decreases max(steps, 0)

  if steps <= 0 or raw.stop is not none { return marks }
  last_marks(code, try next_marks(code, marks, raw.machine), stepped(code, raw.machine), steps - 1)
}

pub spec fn is_rewriting(new: [u8], code: [u8], form: Form) -> Bool {
  code.size <= layout.max_code_size
    and new.size <= layout.max_code_size
    and rewritable.is_well_formed(code)
    and translation.is_translation(new, code, form)
}

pub spec fn are_in_step(code: [u8], form: Form, marks: Marks, raw: State, fenced: State) -> Bool {
  if raw.stop != fenced.stop { return false }
  if not memories_match(code, form, marks, raw.machine.memory, fenced.machine.memory) {
    return false
  }

  if raw.stop is not none { return true }

  at = raw.machine.pc - code_start
  is_instruction_boundary(code, at)
    and fenced.machine.pc == code_start + cursor_at(code, form, at).at
    and cursor_at(code, form, at).hints.hold(fenced.machine.registers)
    and registers_match(code, form, marks, raw.machine.registers, fenced.machine.registers)
}

// The marks after the plugin's next step, or none if that misbehaves.
pub spec fn next_marks(code: [u8], marks: Marks, raw: Machine) -> Marks? {
  instruction = instruction_at(code, raw.pc - code_start) else return marks
  if not marks.allow(instruction, raw.registers) { return none }
  matching.marks_after(marks, instruction, raw.registers)
}

// The copy's state once it has run what stands for the plugin's next instruction.
spec fn after_group(new: [u8], code: [u8], form: Form, raw: Machine, fenced: Machine) -> State {
  at = raw.pc - code_start
  match instruction_at(code, at) {
    none => stepped(new, fenced)
    some(instruction) => {
      cursor = cursor_at(code, form, at)
      aim = aim_of(form, instruction)
      masking.outcome(
        cursor.checked(aim),
        relocated(code, form, instruction),
        check_proofs.passed(cursor, aim, fenced),
      )
    }
  }
}

// The same, once it has also run any padding after that.
pub spec fn caught_up(new: [u8], code: [u8], form: Form, raw: Machine, fenced: Machine) -> State {
  state = after_group(new, code, form, raw, fenced)
  if state.stop is not none { return state }
  running(
    at_offset(state.machine, cursor_at(code, form, stepped(code, raw).machine.pc - code_start).at)
  )
}

// The places that a plugin can get the address of are all entries in the copy.
pub proof fn addresses_have_moved(
  new: [u8],
  code: [u8],
  form: Form,
  at: Int,
  instruction: Instruction,
) {
  require is_rewriting(new, code, form),
    is_instruction_boundary(code, at),
    instruction_at(code, at) == instruction

  spec next = end_of(code, at)
  claim is_instruction_boundary(code, next), cursor_at(code, form, next).at <= new.size
  claim arrival_at(code, form, next)
    == cursor_at(code, form, at)
      .checked(aim_of(form, instruction))
      .after(relocated(code, form, instruction))
  claim if instruction.target() is some(target) {
    has_moved(code, form, target, translation.new_address(code, form, target))
  }

  claim if instruction is :call(_) | :call_via(_) {
    arrival_at(code, form, next) == cursor_at(code, form, next)
      and cursor_at(code, form, next).at % layout.bundle_size == 0
  }

  if instruction.target() is some(target) {
    prove reading.is_landing(code, target - code_start)
    translation.cursor_is_inside(code, form, target - code_start)
  }

  reading.next_boundary(code, at)
  translation.next_arrival(code, form, at, relocated(code, form, instruction))
}

proof fn group_keeps_up(
  new: [u8],
  code: [u8],
  form: Form,
  marks: Marks,
  raw: Machine,
  fenced: Machine,
  instruction: Instruction,
) {
  require is_rewriting(new, code, form),
    are_in_step(code, form, marks, running(raw), running(fenced))
  require instruction_at(code, raw.pc - code_start) == instruction,
    marks.allow(instruction, raw.registers)

  spec at = raw.pc - code_start
  spec arrival = arrival_at(code, form, end_of(code, at))
  spec later = matching.marks_after(marks, instruction, raw.registers)
  spec a = executed(raw, instruction)
  spec b = after_group(new, code, form, raw, fenced)
  claim leads_to(new, running(fenced), b, slowdown(form) - 1)
  claim machine.moves_to(new, fenced, b, slowdown(form) - 1)
  claim a.stop == b.stop and memories_match(code, form, later, a.machine.memory, b.machine.memory)
  claim a.stop is not none
    or registers_match(code, form, later, a.machine.registers, b.machine.registers)
  claim a.stop is not none
    or has_moved(code, form, a.machine.pc, b.machine.pc)
    or a.machine.pc == code_start + end_of(code, at)
      and b.machine.pc == code_start + arrival.at
      and arrival.hints.hold(b.machine.registers)

  addresses_have_moved(new, code, form, at, instruction)
  translation.cursor_advances(code, form, at)
  moved = relocated(code, form, instruction)
  prove translation.is_translated_at(new, code, form, at)
  prove not reading.operands(instruction).has(hints.scratch)

  // Any check lets the instruction through, and leaves the plugin's registers as they were.
  aim = aim_of(form, instruction)
  cursor = cursor_at(code, form, at).checked(aim)
  ready = check_proofs.passed(cursor_at(code, form, at), aim, fenced)
  if aim is some(checked) {
    check_proofs.check_runs(new, cursor_at(code, form, at), checked, fenced)
  }

  prove registers_match(code, form, marks, raw.registers, ready.registers)
  prove masking.is_well_aimed(moved, ready.registers)
  masking.packed_code_runs(new, cursor, moved, ready)
  machine.leads_on(new, running(fenced), running(ready), b, slowdown(form) - 7, masking.most_steps)
  machine.moves_on(new, fenced, ready, b, slowdown(form) - 7, masking.most_steps)
  masking.masks_change_nothing(cursor, moved, ready)
  matching.execution_matches(
    code,
    form,
    marks,
    instruction,
    raw,
    at_offset(ready, arrival.at - instruction.size()),
  )
}

// Whenever the plugin takes a step that behaves, the copy can catch up with it.
pub proof fn copy_keeps_up(
  new: [u8],
  code: [u8],
  form: Form,
  marks: Marks,
  raw: Machine,
  fenced: Machine,
  later: Marks,
) {
  require is_rewriting(new, code, form),
    are_in_step(code, form, marks, running(raw), running(fenced))
  require next_marks(code, marks, raw) == later

  spec next = caught_up(new, code, form, raw, fenced)
  claim are_in_step(code, form, later, stepped(code, raw), next)
  claim leads_to(new, running(fenced), next, slowdown(form))
  claim machine.moves_to(new, fenced, next, slowdown(form))

  at = raw.pc - code_start
  middle = after_group(new, code, form, raw, fenced)
  if instruction_at(code, at) is some(instruction) {
    masking.instruction_runs(code, at, instruction, raw)
    addresses_have_moved(new, code, form, at, instruction)
    group_keeps_up(new, code, form, marks, raw, fenced, instruction)
    end = end_of(code, at)
    if middle.stop is none
        and not has_moved(code, form, stepped(code, raw).machine.pc, middle.machine.pc) {
      masking.padding_runs(
        new,
        arrival_at(code, form, end).at,
        cursor_at(code, form, end).at,
        middle.machine,
      )
    }

    machine.leads_on(new, running(fenced), middle, next, slowdown(form) - 1, 1)
  } else {
    // The plugin has run off its end, and so has the copy. Both find a trap.
    prove at == code.size
  }
}

// If the plugin behaves until it stops, the two are still in step when the copy has stopped too.
pub proof fn runs_match(
  new: [u8],
  code: [u8],
  form: Form,
  marks: Marks,
  raw: State,
  fenced: State,
  steps: Int,
  limit: Int,
) {
  require is_rewriting(new, code, form),
    are_in_step(code, form, marks, raw, fenced),
    limit >= slowdown(form) * steps
  decreases max(steps, 0)

  spec end = after_steps(code, raw, steps)
  claim if end.stop is not none and last_marks(code, marks, raw, steps) is some(last) {
    are_in_step(code, form, last, end, after_steps(new, fenced, limit))
  }

  if steps > 0
      and raw.stop is none
      and end.stop is not none
      and last_marks(code, marks, raw, steps) is not none
      and next_marks(code, marks, raw.machine) is some(later) {
    next = caught_up(new, code, form, raw.machine, fenced.machine)
    copy_keeps_up(new, code, form, marks, raw.machine, fenced.machine, later)
    runs_match(
      new,
      code,
      form,
      later,
      stepped(code, raw.machine),
      next,
      steps - 1,
      limit - slowdown(form),
    )
    machine.stops_alike(new, fenced, next, slowdown(form), limit - slowdown(form), limit)
  }
}
