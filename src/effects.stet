// Why each of a plugin's effects stands alone once it's rewritten. None of this is built into the
// program.
import core/isa { Instruction }
import core/layout { bundle_size, code_start }
import core/verifier { Facts, learned, no_facts, rest_of_bundle, runs_safely }
import ./checks { Form, aim_of }
import ./conduct { Marks }
import ./fidelity { is_rewriting, slowdown }
import ./hints { Hints }
import ./machine { running }
import ./plan { Cursor }
import ./reading { end_of, instruction_at, is_instruction_boundary, beginning_of }
import ./rewriter
import ./safety
import ./studio { Drawing }
import ./translation { arrival_at, cursor_at, new_address, relocated }

// An effect is whatever follows a `halt`, a `trap` or a jump.
spec fn is_effect(original: [u8], at: Int) -> Bool {
  0 < at < original.size
    and is_instruction_boundary(original, at)
    and instruction_at(original, beginning_of(original, at - 1))
      is some(:halt | :trap | :jump(_) | :jump_via(_))
}

// The verifier allows a start at every effect, so none relies on a mask that it would skip.
pub proof fn effect_skips_no_mask(original: [u8], form: Form, address: u32) {
  require is_effect(original, address - code_start)

  claim if rewriter.rewrite(original, form) returns rewritten {
    safety.is_fenced_from(rewritten.code, new_address(original, form, address))
  }

  at = address - code_start
  if rewriter.rewrite(original, form) returns rewritten {
    effect_has_no_hints(original, form, at)
    translation.cursor_is_inside(original, form, at)
    rest_runs_safely(rewritten.code, original, form, at, no_facts)
  }
}

// An effect that behaves and stops does so for the same reason after it's rewritten, with the same
// canvas.
pub proof fn effect_keeps_its_result(
  original: [u8],
  form: Form,
  drawing: Drawing,
  address: u32,
  steps: Int,
  limit: Int,
) {
  require is_effect(original, address - code_start)
  require limit >= slowdown(form) * steps, fidelity.behaves(original, drawing, address, steps)

  spec moved = new_address(original, form, address)
  claim if rewriter.rewrite(original, form) returns rewritten
      and studio.run_machine(original, drawing, steps, address) returns before
      and before.stop is not none
      and studio.run(rewritten.code, drawing, limit, moved) returns after {
    after.stop == before.stop and after.canvas() == before.canvas()
  }

  if rewriter.rewrite(original, form) returns rewritten {
    effect_has_no_hints(original, form, address - code_start)
    translation.cursor_is_inside(original, form, address - code_start)
    in_original = running(studio.first_machine(drawing, address))
    in_rewritten = running(studio.first_machine(drawing, moved))
    fidelity.runs_match(
      rewritten.code,
      original,
      form,
      Marks.new(),
      in_original,
      in_rewritten,
      steps,
      limit,
    )
  }
}

proof fn effect_has_no_hints(original: [u8], form: Form, at: Int) {
  require is_effect(original, at)

  claim cursor_at(original, form, at).hints == Hints.new()
}

// The rest of an instruction's bundle is safe, given any facts that imply its hints.
proof fn rest_runs_safely(rewritten: [u8], original: [u8], form: Form, at: Int, facts: Facts) {
  require is_rewriting(rewritten, original, form),
    verifier.is_fenced(rewritten),
    is_instruction_boundary(original, at)
  require cursor_at(original, form, at).hints.are_implied_by(facts)
  decreases original.size - at

  spec cursor = cursor_at(original, form, at)
  claim is_safe_from(rewritten, cursor.at, facts)

  prove translation.is_translated_at(rewritten, original, form, at)
  if cursor.room() < bundle_size and instruction_at(original, at) is some(instruction) {
    fidelity.addresses_have_moved(rewritten, original, form, at, instruction)
    if aim_of(form, instruction) is not none {
      padding_is_safe(rewritten, cursor.at, cursor.aligned().at, facts)
    } else {
      next = end_of(original, at)
      moved = relocated(original, form, instruction)
      later = facts_after_group(facts, plan.group_for(cursor, moved))
      hints_stay_implied(cursor, moved, facts)
      if cursor.with_room(plan.group_for(cursor, moved)) == cursor {
        rest_runs_safely(rewritten, original, form, next, later)
      }

      group_is_safe(rewritten, cursor, moved, facts)
    }
  }
}

// At the start of a bundle there's nothing to show, since it's been verified.
spec fn is_safe_from(rewritten: [u8], at: Int, facts: Facts) -> Bool {
  at % bundle_size == 0
    or 0 <= at < rewritten.size and runs_safely(rest_of_bundle(rewritten, at), facts)
}

spec fn facts_after_mask(facts: Facts, group: plan.Group) -> Facts {
  mask = group.mask else return facts
  added = if mask.offset == 0 { facts } else { learned(facts, mask.add()) }
  learned(learned(added, mask.clear()), mask.place())
}

spec fn facts_after_group(facts: Facts, group: plan.Group) -> Facts {
  learned(facts_after_mask(facts, group), group.instruction)
}

// The verifier allows what the mask protects, and then still knows as much as the hints do.
proof fn hints_stay_implied(cursor: Cursor, instruction: Instruction, facts: Facts) {
  require cursor.hints.are_implied_by(facts)
  require if instruction.target() is some(target) { layout.is_entry(target) }

  spec group = plan.group_for(cursor, instruction)
  claim verifier.objection(facts_after_mask(facts, group), group.instruction) is none
  claim cursor.after(instruction).hints.are_implied_by(facts_after_group(facts, group))

  known = cursor.with_room(group).hints
  if group.mask is some(mask) {
    hints.verifier_keeps_up(known, facts, mask.add())
    added = if mask.offset == 0 { known } else { known.followed(mask.add()) }
    added_facts = if mask.offset == 0 { facts } else { learned(facts, mask.add()) }
    hints.verifier_keeps_up(added, added_facts, mask.clear())
    cleared = added.followed(mask.clear())
    hints.verifier_keeps_up(cleared, learned(added_facts, mask.clear()), mask.place())
    hints.verifier_keeps_up(
      cleared.followed(mask.place()),
      facts_after_mask(facts, group),
      group.instruction,
    )
  } else {
    hints.verifier_keeps_up(cursor.hints, facts, group.instruction)
    hints.verifier_keeps_up(known, facts, group.instruction)
  }
}

// What stands for an instruction is safe, if what comes after it in the bundle is.
proof fn group_is_safe(rewritten: [u8], cursor: Cursor, instruction: Instruction, facts: Facts) {
  spec group = plan.group_for(cursor, instruction)

  require rewritten.size % bundle_size == 0, plan.is_packed(rewritten, cursor, instruction)
  require verifier.objection(facts_after_mask(facts, group), group.instruction) is none
  require cursor.room() < group.size()
    or is_safe_from(rewritten, cursor.after(instruction).at, facts_after_group(facts, group))

  claim is_safe_from(rewritten, cursor.at, facts)

  // A group that doesn't fit leaves only padding in this bundle.
  if group.size() <= cursor.room() {
    start = cursor.beginning_of(group)
    step_is_safe(
      rewritten,
      start + group.mask_size(),
      group.instruction,
      facts_after_mask(facts, group),
    )
    if group.mask is some(mask) {
      added = if mask.offset == 0 { facts } else { learned(facts, mask.add()) }
      step_is_safe(rewritten, mask.place_at(start), mask.place(), learned(added, mask.clear()))
      step_is_safe(rewritten, mask.clear_at(start), mask.clear(), added)
      if mask.offset != 0 { step_is_safe(rewritten, start, mask.add(), facts) }
    }

    padding_is_safe(rewritten, cursor.at, start, facts)
  }
}

proof fn padding_is_safe(rewritten: [u8], from: Int, to: Int, facts: Facts) {
  require rewritten.size % bundle_size == 0,
    plan.has_padding(rewritten, from, to),
    is_safe_from(rewritten, to, facts)
  require from % bundle_size + to - from <= bundle_size

  claim is_safe_from(rewritten, from, facts)
}

proof fn step_is_safe(rewritten: [u8], at: Int, instruction: Instruction, facts: Facts) {
  require rewritten.size % bundle_size == 0, instruction_at(rewritten, at) == instruction
  require at % bundle_size + instruction.size() <= bundle_size
  require verifier.objection(facts, instruction) is none
  require is_safe_from(rewritten, at + instruction.size(), learned(facts, instruction))

  claim is_safe_from(rewritten, at, facts)

  isa.decoding_is_local(rewritten[at..], bundle_size - at % bundle_size)
}
