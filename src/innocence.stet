// Why a plugin is never called stray unless it is. None of this is built into the program.
import core/isa { Instruction }
import core/layout { bundle_size, code_start }
import ./checks { Aim, Form, stray_at }
import ./conduct { Marks }
import ./fidelity { are_in_step, caught_up, is_rewriting, last_marks, next_marks, slowdown }
import ./hints { scratch }
import ./machine { Machine, State, after_steps, running, stepped }
import ./plan { Cursor }
import ./reading { end_of, instruction_at, is_instruction_boundary }
import ./rewriter
import ./studio { Drawing }
import ./translation { arrival_at, cursor_at }

// No stop of an ordinary form is called stray, whatever the plugin has done.
pub proof fn ordinary_form_never_strays(original: [u8], stopped: Machine) {
  claim if rewriter.rewrite(original, :ordinary) returns rewritten {
    stray_at(rewritten.code, stopped) is none
  }

  if rewriter.rewrite(original, :ordinary) returns rewritten {
    bundle = stopped.pc - code_start - checks.trap_offset
    prove every aim: Aim {
      bundle % bundle_size != 0 or not plan.has_check(rewritten.code, bundle, aim)
    } by {
      no_bundle_is_a_check(rewritten.code, original, 0, bundle, aim)
    }
  }
}

proof fn no_bundle_is_a_check(rewritten: [u8], original: [u8], at: Int, bundle: Int, aim: Aim) {
  require is_rewriting(rewritten, original, :ordinary), is_instruction_boundary(original, at)
  decreases original.size - at

  claim if bundle % bundle_size == 0 and bundle >= arrival_at(original, :ordinary, at).at {
    not plan.has_check(rewritten, bundle, aim)
  }

  prove translation.is_translated_at(rewritten, original, :ordinary, at)

  if at < original.size {
    if instruction_at(original, at) is some(instruction) {
      fidelity.addresses_have_moved(rewritten, original, :ordinary, at, instruction)
      moved = translation.relocated(original, :ordinary, instruction)
      group_is_no_check(rewritten, cursor_at(original, :ordinary, at), moved, bundle, aim)
    }

    no_bundle_is_a_check(rewritten, original, end_of(original, at), bundle, aim)
  }
}

// No check begins in an instruction's padding or its group.
proof fn group_is_no_check(
  rewritten: [u8],
  cursor: Cursor,
  instruction: Instruction,
  bundle: Int,
  aim: Aim,
) {
  require plan.is_packed(rewritten, cursor, instruction)
  require not reading.operands(instruction).has(scratch)

  claim if bundle % bundle_size == 0 and cursor.at <= bundle < cursor.after(instruction).at {
    not plan.has_check(rewritten, bundle, aim)
  }
}

// A plugin that has behaved for some steps isn't called stray in as many steps of either form. So
// one that behaves throughout never is, whether or not it stops.
pub proof fn behaving_never_strays(original: [u8], form: Form, drawing: Drawing, steps: Int) {
  require last_marks(original, Marks.new(), running(studio.first_machine(drawing)), steps)
    is not none

  claim if rewriter.rewrite(original, form) returns rewritten
      and studio.run(rewritten.code, drawing, steps) returns after {
    after.stop != :trapped or stray_at(rewritten.code, after.machine) is none
  }

  if rewriter.rewrite(original, form) returns rewritten {
    start = studio.first_machine(drawing)
    run_never_strays(rewritten.code, original, form, Marks.new(), start, start, steps)
  }
}

spec fn is_called_stray(rewritten: [u8], state: State) -> Bool {
  state.stop == :trapped and stray_at(rewritten, state.machine) is not none
}

proof fn run_never_strays(
  rewritten: [u8],
  original: [u8],
  form: Form,
  marks: Marks,
  in_original: Machine,
  in_rewritten: Machine,
  steps: Int,
) {
  require is_rewriting(rewritten, original, form),
    are_in_step(original, form, marks, running(in_original), running(in_rewritten))
  require last_marks(original, marks, running(in_original), steps) is not none
  decreases max(steps, 0)

  spec end = after_steps(rewritten, running(in_rewritten), steps)
  claim not is_called_stray(rewritten, end)

  if steps > 0
      and end.stop is not none
      and next_marks(original, marks, in_original) is some(later) {
    next = caught_up(rewritten, original, form, in_original, in_rewritten)
    fidelity.copy_keeps_up(rewritten, original, form, marks, in_original, in_rewritten, later)
    machine.stops_from_later(
      rewritten,
      stepped(rewritten, in_rewritten),
      next,
      slowdown(form) - 1,
      steps - 1,
    )
    if next.stop is none {
      run_never_strays(
        rewritten,
        original,
        form,
        later,
        stepped(original, in_original).machine,
        next.machine,
        steps - 1,
      )
    } else {
      own_stop_is_no_stray(rewritten, original, form, marks, in_original, in_rewritten)
    }
  }
}

// If what stands for an instruction traps, that's the plugin's own trap or the end of its code.
proof fn own_stop_is_no_stray(
  rewritten: [u8],
  original: [u8],
  form: Form,
  marks: Marks,
  in_original: Machine,
  in_rewritten: Machine,
) {
  require is_rewriting(rewritten, original, form),
    are_in_step(original, form, marks, running(in_original), running(in_rewritten))

  spec next = caught_up(rewritten, original, form, in_original, in_rewritten)
  claim not is_called_stray(rewritten, next)

  at = in_original.pc - code_start
  if next.stop == :trapped and instruction_at(original, at) is some(instruction) {
    prove instruction is :trap and next.machine.pc == in_rewritten.pc
    own_trap_is_no_stray(rewritten, original, form, at, next.machine)
  }
}

// A plugin's own trap is never called stray, in either form, whatever is in its registers.
pub proof fn own_trap_is_no_stray(
  rewritten: [u8],
  original: [u8],
  form: Form,
  at: Int,
  stopped: Machine,
) {
  require is_rewriting(rewritten, original, form),
    is_instruction_boundary(original, at),
    instruction_at(original, at) == :trap
  require stopped.pc == code_start + cursor_at(original, form, at).at

  claim stray_at(rewritten, stopped) is none

  // What follows the trap isn't a check's note.
  fidelity.addresses_have_moved(rewritten, original, form, at, :trap)
  prove arrival_at(original, form, at + 1).at == cursor_at(original, form, at).at + 1
  nothing_starts_with_a_note(rewritten, original, form, at + 1)
}

proof fn nothing_starts_with_a_note(rewritten: [u8], original: [u8], form: Form, at: Int) {
  require is_rewriting(rewritten, original, form), is_instruction_boundary(original, at)

  claim instruction_at(rewritten, arrival_at(original, form, at).at)
    is not some(:load(15, _) | :move(15, _))

  prove translation.is_translated_at(rewritten, original, form, at)

  if instruction_at(original, at) is some(instruction) {
    prove not reading.operands(instruction).has(scratch)
  }
}
