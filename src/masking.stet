// Why an instruction still does what it did, once it's been masked and packed. None of this is
// built into the program.
import core/isa { Instruction }
import core/layout { code_start }
import ./hints { scratch }
import ./machine { Machine, Registers, State, address_of, executed, leads_to, running }
import ./plan { Cursor, Mask }
import ./reading { instruction_at }

// Two pads, the three instructions of a mask, and what it protects.
pub const most_steps = 6

// A mask has nothing to correct, since a store is aimed at the data and an indirect jump at an
// entry.
pub spec fn is_well_aimed(instruction: Instruction, registers: Registers) -> Bool {
  match instruction {
    :store(access, _) =>
      layout.data_start <= address_of(access, registers) < layout.data_start + layout.data_size
    :jump_via(register) | :call_via(register) => layout.is_entry(registers[register])
    else => true
  }
}

pub spec fn differ_only_in_scratch(a: State, b: State) -> Bool {
  a.stop == b.stop
    and a.machine.pc == b.machine.pc
    and a.machine.memory == b.machine.memory
    and every register in 0..scratch {
      a.machine.registers[register] == b.machine.registers[register]
    }
}

// The machine, moved to an offset in the code.
pub spec fn at_offset(before: Machine, at: Int) -> Machine {
  Machine { ..before, pc: u32((code_start + at).floor_mod(1 << 32)) }
}

spec fn masked(before: Machine, mask: Mask?) -> Machine {
  var after = before
  if mask is some(it) {
    after.registers[scratch] = ((before.registers[it.base] +% it.offset) & it.bits) | it.start
  }

  after
}

// What comes of running all that the packer made of the instruction.
pub spec fn outcome(cursor: Cursor, instruction: Instruction, before: Machine) -> State {
  group = plan.group_for(cursor, instruction)
  executed(
    at_offset(masked(before, group.mask), cursor.beginning_of(group) + group.mask_size()),
    group.instruction,
  )
}

// The packed code has the same effect as the instruction would, if that ended where its group does.
pub proof fn masks_change_nothing(cursor: Cursor, instruction: Instruction, before: Machine) {
  require not reading.operands(instruction).has(scratch)
  require cursor.hints.hold(before.registers), is_well_aimed(instruction, before.registers)

  spec next = cursor.after(instruction)
  spec after = outcome(cursor, instruction, before)
  claim differ_only_in_scratch(
    after,
    executed(at_offset(before, next.at - instruction.size()), instruction),
  )
  claim after.stop is not none
    or instruction is :jump_via(_)
    or next.hints.hold(after.machine.registers)

  group = plan.group_for(cursor, instruction)
  if instruction is :store(access, _) {
    hints.omitted_mask_is_redundant(cursor.hints, access, before.registers)
    masks_keep_good_addresses(address_of(access, before.registers))
  }

  if instruction is :jump_via(register) | :call_via(register) {
    masks_keep_good_addresses(before.registers[register])
  }

  // So once the mask has run, the group's last instruction has the operands that the plugin's had.
  ready = masked(before, group.mask)
  prove every register in 0..scratch { ready.registers[register] == before.registers[register] }
  if instruction is :store(access, from) {
    prove group.instruction is :store(safe, same)
      and same == from
      and safe.width == access.width
      and address_of(safe, ready.registers) == address_of(access, before.registers)
  }

  if instruction is :jump_via(register) {
    prove group.instruction is :jump_via(safe)
      and ready.registers[safe] == before.registers[register]
  }

  if instruction is :call_via(register) {
    prove group.instruction is :call_via(safe)
      and ready.registers[safe] == before.registers[register]
  }

  prove cursor.beginning_of(group) + group.mask_size() == next.at - instruction.size()

  hints.hints_keep_up(
    cursor.with_room(group).hints,
    at_offset(before, next.at - instruction.size()),
    instruction,
  )
}

proof fn masks_keep_good_addresses(address: u32) {
  claim if layout.data_start <= address < layout.data_start + layout.data_size {
    ((address & layout.data_mask) | layout.data_start) == address
  } by bits

  claim if layout.is_entry(address) {
    ((address & layout.entry_mask) | layout.code_start) == address
  } by bits
}

// The machine really comes to that outcome, by running the packed bytes.
pub proof fn packed_code_runs(
  code: [u8],
  cursor: Cursor,
  instruction: Instruction,
  before: Machine,
) {
  require code.size <= layout.code_space, plan.is_packed(code, cursor, instruction)
  require before.pc == code_start + cursor.at

  claim machine.moves_to(code, before, outcome(cursor, instruction, before), most_steps)

  group = plan.group_for(cursor, instruction)
  start = cursor.beginning_of(group)
  in_bundle = at_offset(before, cursor.with_room(group).at)
  at_group = at_offset(before, start)
  ready = at_offset(masked(before, group.mask), start + group.mask_size())

  // One pad may finish the bundle, and another push a call to the end of its own.
  padding_runs(code, cursor.at, cursor.with_room(group).at, before)
  padding_runs(code, cursor.with_room(group).at, start, in_bundle)

  // That's the two pads. The mask comes next, and then what it protects.
  machine.leads_on(code, running(before), running(in_bundle), running(at_group), 1, 1)
  if group.mask is some(mask) { mask_runs(code, start, mask, at_group) }
  machine.leads_on(code, running(before), running(at_group), running(ready), 2, 3)
  instruction_runs(code, start + group.mask_size(), group.instruction, ready)
  machine.moves_on(code, before, ready, executed(ready, group.instruction), 5, 1)
}

pub proof fn padding_runs(code: [u8], from: Int, to: Int, before: Machine) {
  require code.size <= layout.code_space,
    plan.has_padding(code, from, to),
    before.pc == code_start + from

  claim leads_to(code, running(before), running(at_offset(before, to)), 1)
}

proof fn mask_runs(code: [u8], at: Int, mask: Mask, before: Machine) {
  require code.size <= layout.code_space,
    plan.has_mask(code, at, mask),
    before.pc == code_start + at

  claim leads_to(code, running(before), running(at_offset(masked(before, mask), mask.end(at))), 3)

  added = if mask.offset == 0 { running(before) } else { executed(before, mask.add()) }
  cleared = executed(added.machine, mask.clear())
  if mask.offset != 0 { instruction_runs(code, at, mask.add(), before) }
  instruction_runs(code, mask.clear_at(at), mask.clear(), added.machine)
  machine.leads_on(code, running(before), added, cleared, 1, 1)
  instruction_runs(code, mask.place_at(at), mask.place(), cleared.machine)
  machine.leads_on(code, running(before), cleared, executed(cleared.machine, mask.place()), 2, 1)
}

pub proof fn instruction_runs(code: [u8], at: Int, instruction: Instruction, before: Machine) {
  require code.size <= layout.code_space,
    instruction_at(code, at) == instruction,
    before.pc == code_start + at

  claim machine.stepped(code, before) == executed(before, instruction)
  claim leads_to(code, running(before), executed(before, instruction), 1)
}
