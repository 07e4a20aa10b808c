// Why a check stops a store or a jump that's stray, and no other. None of this is built into the
// program.
import core/layout { code_start, data_size, data_start }
import ./checks { Aim }
import ./hints { scratch }
import ./machine { Machine, Registers, State, address_of, executed, leads_to, running }
import ./masking { at_offset, instruction_runs }
import ./plan { Cursor }

// A pad, and then four instructions as far as the branch.
pub const most_steps = 5

pub spec fn is_stray(aim: Aim, registers: Registers) -> Bool {
  match aim {
    :store(access) => {
      address = address_of(access, registers)
      address < data_start or address + access.width.size > data_start + data_size
    }
    :jump(register) => not layout.is_entry(registers[register])
  }
}

spec fn register_of(aim: Aim) -> Int {
  match aim {
    :store(access) => access.base
    :jump(register) => register
  }
}

// The machine once the check has worked out what to compare with.
spec fn worked_out(aim: Aim, before: Machine) -> Machine {
  check = checks.instructions(aim, 0)
  executed(executed(executed(before, check[0]).machine, check[1]).machine, check[2]).machine
}

spec fn with_scratch(aim: Aim, before: Machine) -> Machine {
  var after = before
  after.registers[scratch] = worked_out(aim, before).registers[scratch]
  after
}

// The machine once it has passed any check at the cursor.
pub spec fn passed(cursor: Cursor, aim: Aim?, before: Machine) -> Machine {
  checked = aim else return before
  at_offset(with_scratch(checked, before), cursor.checked(aim).at)
}

// The machine once it has failed the check, and is about to run its trap.
pub spec fn failed(cursor: Cursor, aim: Aim, before: Machine) -> Machine {
  at_offset(with_scratch(aim, before), cursor.aligned().at + checks.trap_offset)
}

// The check's branch is taken unless the aim is stray.
proof fn branch_decides(aim: Aim, before: Machine, next: u32) {
  require register_of(aim) != scratch

  spec ready = worked_out(aim, before)
  claim executed(ready, checks.instructions(aim, next)[3]) == running(Machine {
    ..ready,
    pc: if is_stray(aim, before.registers) { ready.pc +% 6 } else { next },
  })
}

// The machine really passes or fails, by running the check's bytes.
pub proof fn check_runs(code: [u8], cursor: Cursor, aim: Aim, before: Machine) {
  require code.size <= layout.code_space, plan.is_checked(code, cursor, aim)
  require before.pc == code_start + cursor.at, register_of(aim) != scratch

  spec after = if is_stray(aim, before.registers) {
    failed(cursor, aim, before)
  } else {
    passed(cursor, aim, before)
  }

  claim leads_to(code, running(before), running(after), most_steps)

  at = cursor.aligned().at
  next = u32((code_start + at + layout.bundle_size).floor_mod(1 << 32))
  check = checks.instructions(aim, next)
  start = at_offset(before, at)
  first = executed(start, check[0])
  second = executed(first.machine, check[1])
  third = executed(second.machine, check[2])
  masking.padding_runs(code, cursor.at, at, before)
  instruction_runs(code, at, check[0], start)
  machine.leads_on(code, running(before), running(start), first, 1, 1)  // The pad took a step.
  instruction_runs(code, at + 6, check[1], first.machine)
  machine.leads_on(code, running(before), first, second, 2, 1)  // Each instruction adds a step.
  instruction_runs(code, at + 12, check[2], second.machine)
  machine.leads_on(code, running(before), second, third, 3, 1)
  instruction_runs(code, at + 18, check[3], third.machine)
  prove third.machine == worked_out(aim, start)
  branch_decides(aim, start, next)
  prove executed(third.machine, check[3]) == running(after)
  machine.leads_on(code, running(before), third, running(after), 4, 1)
}
