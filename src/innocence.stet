// Why a plugin is never called stray unless it is. None of this is built into the program.
import core/layout { bundle_size, code_start }
import ./checks { Aim, Form, stray_at }
import ./conduct { Marks }
import ./fidelity { are_in_step, caught_up, is_rewriting, last_marks, next_marks, slowdown }
import ./hints { scratch }
import ./machine { Machine, State, after_steps, running, stepped }
import ./reading { end_of, instruction_at, is_instruction_boundary }
import ./plan
import ./rewriter
import ./studio { Drawing }
import ./translation { arrival_at, cursor_at }

// No stop of an ordinary form is called stray, whatever the plugin has done.
pub proof fn ordinary_form_never_strays(code: [u8], stopped: Machine) {
  claim if rewriter.rewrite(code, :ordinary) returns new { stray_at(new.code, stopped) is none }

  if rewriter.rewrite(code, :ordinary) returns new {
    bundle = stopped.pc - code_start - checks.trap_offset
    prove every aim: Aim {
      bundle % bundle_size != 0 or not plan.has_check(new.code, bundle, aim)
    } by {
      no_bundle_is_a_check(new.code, code, 0, bundle, aim)
    }
  }
}

proof fn no_bundle_is_a_check(new: [u8], code: [u8], at: Int, bundle: Int, aim: Aim) {
  require is_rewriting(new, code, :ordinary), is_instruction_boundary(code, at)
  decreases code.size - at

  claim if bundle % bundle_size == 0 and bundle >= arrival_at(code, :ordinary, at).at {
    not plan.has_check(new, bundle, aim)
  }

  prove translation.is_translated_at(new, code, :ordinary, at)

  if at < code.size {
    reading.next_boundary(code, at)
    if instruction_at(code, at) is some(instruction) {
      fidelity.addresses_have_moved(new, code, :ordinary, at, instruction)
      prove not reading.operands(instruction).has(scratch)
    }

    no_bundle_is_a_check(new, code, end_of(code, at), bundle, aim)
  }
}

// A plugin that has behaved for some steps isn't called stray in as many steps of either form. So
// one that behaves throughout never is, whether or not it stops.
pub proof fn behaving_never_strays(code: [u8], form: Form, drawing: Drawing, steps: Int) {
  require last_marks(code, Marks.new(), running(studio.first_machine(drawing)), steps) is not none

  claim if rewriter.rewrite(code, form) returns new
      and studio.run(new.code, drawing, steps) returns after {
    after.stop != :trapped or stray_at(new.code, after.machine) is none
  }

  if rewriter.rewrite(code, form) returns new {
    start = studio.first_machine(drawing)
    run_never_strays(new.code, code, form, Marks.new(), start, start, steps)
  }
}

spec fn is_called_stray(new: [u8], state: State) -> Bool {
  state.stop == :trapped and stray_at(new, state.machine) is not none
}

proof fn run_never_strays(
  new: [u8],
  code: [u8],
  form: Form,
  marks: Marks,
  raw: Machine,
  fenced: Machine,
  steps: Int,
) {
  require is_rewriting(new, code, form),
    are_in_step(code, form, marks, running(raw), running(fenced))
  require last_marks(code, marks, running(raw), steps) is not none
  decreases max(steps, 0)

  spec end = after_steps(new, running(fenced), steps)
  claim not is_called_stray(new, end)

  if steps > 0 and end.stop is not none and next_marks(code, marks, raw) is some(later) {
    next = caught_up(new, code, form, raw, fenced)
    fidelity.copy_keeps_up(new, code, form, marks, raw, fenced, later)
    machine.stops_from_later(new, stepped(new, fenced), next, slowdown(form) - 1, steps - 1)
    if next.stop is none {
      run_never_strays(new, code, form, later, stepped(code, raw).machine, next.machine, steps - 1)
    } else {
      own_stop_is_no_stray(new, code, form, marks, raw, fenced)
    }
  }
}

// If what stands for an instruction traps, that's the plugin's own trap or the end of its code.
proof fn own_stop_is_no_stray(
  new: [u8],
  code: [u8],
  form: Form,
  marks: Marks,
  raw: Machine,
  fenced: Machine,
) {
  require is_rewriting(new, code, form),
    are_in_step(code, form, marks, running(raw), running(fenced))

  spec next = caught_up(new, code, form, raw, fenced)
  claim not is_called_stray(new, next)

  at = raw.pc - code_start
  if next.stop == :trapped and instruction_at(code, at) is some(instruction) {
    prove instruction is :trap and next.machine.pc == fenced.pc
    own_trap_is_no_stray(new, code, form, at, next.machine)
  }
}

// A plugin's own trap is never called stray, in either form, whatever is in its registers.
pub proof fn own_trap_is_no_stray(new: [u8], code: [u8], form: Form, at: Int, stopped: Machine) {
  require is_rewriting(new, code, form),
    is_instruction_boundary(code, at),
    instruction_at(code, at) == :trap
  require stopped.pc == code_start + cursor_at(code, form, at).at

  claim stray_at(new, stopped) is none

  // What follows the trap isn't a check's note.
  fidelity.addresses_have_moved(new, code, form, at, :trap)
  prove arrival_at(code, form, at + 1).at == cursor_at(code, form, at).at + 1
  nothing_starts_with_a_note(new, code, form, at + 1)
}

proof fn nothing_starts_with_a_note(new: [u8], code: [u8], form: Form, at: Int) {
  require is_rewriting(new, code, form), is_instruction_boundary(code, at)

  claim instruction_at(new, arrival_at(code, form, at).at) is not some(:load(15, _) | :move(15, _))

  prove translation.is_translated_at(new, code, form, at)

  if instruction_at(code, at) is some(instruction) {
    prove not reading.operands(instruction).has(scratch)
  }
}
