// Runs a plugin beside the open drawing.
//
// The plugin starts at its first byte, or at an instruction that the user names. r0 points to the
// drawing, r1 has its size, r2 points to the canvas, and r13 to the end of the data, for a stack.
// The canvas is a copy of the drawing at the start of the plugin's data, and what's in it when the
// plugin halts is the plugin's result.
import core/layout
import core/verifier
import ./machine { Machine, Memory, Registers, State, Stop, after_steps, running, stepped }
import ./safety { is_fenced_from }
import ./starts

// The canvas takes at most half of the data, which leaves the rest for tables and a stack.
pub const max_drawing_size = layout.data_size / 2

pub type Drawing = List<u8> where it.size <= max_drawing_size

// How a run ended. `stop` is none if the plugin used up its steps.
pub data Outcome { stop: Stop?, steps: Int, machine: Machine }

// The plugin can't start at the address that was named.
pub data BadStart { address: u32 }

// Runs the plugin if the verifier accepts it or the run is unchecked, and if any start that's named
// is allowed. If none is named, there needn't be an instruction at the first byte.
pub fn run(
  code: [u8],
  drawing: Drawing,
  max_steps: Int,
  start: u32? = none,
  is_unchecked: Bool = false,
) -> Outcome fails verifier.Rejection | BadStart {
  spec may_run = is_unchecked or verifier.is_fenced(code)
  claim (fails verifier.Rejection) == not may_run
  claim if start is none { succeeds == may_run }
  claim if start is some(address) {
    succeeds
      == (may_run and starts.can_start(code, address, first_registers(drawing), is_unchecked))
  }

  claim if succeeds and not is_unchecked { did_no_harm(result, drawing) }
  claim if succeeds {
    result.state() == run_from(code, drawing, start else layout.code_start, max_steps)
  }

  if not is_unchecked { verifier.verify(code) }
  if start is some(address)
      and not starts.can_start(code, address, first_registers(drawing), is_unchecked) {
    fail BadStart { address }
  }

  run_machine(code, drawing, max_steps, start else layout.code_start)
}

// Runs any code at all, from any address.
pub fn run_machine(
  code: [u8],
  drawing: Drawing,
  max_steps: Int,
  start: u32 = layout.code_start,
) -> Outcome {
  claim result.state() == run_from(code, drawing, start, max_steps)
  claim if is_fenced_from(code, start) { did_no_harm(result, drawing) }
  claim before Memory.store(_, address, width, _) {
    if is_fenced_from(code, start) { safety.is_in_region(address, width.size) }
  }

  claim before step(next, _) {
    if is_fenced_from(code, start) { safety.is_confined(code, next.pc, next.registers) }
  }

  var machine = first_machine(drawing, start)

  // Nothing is assumed of the registers where the plugin starts.
  proof if is_fenced_from(code, start) {
    safety.starts_are_on_track(code, start, machine.registers)
  }

  var steps = 0
  while steps < max_steps {
    invariant after_steps(code, running(machine), max_steps - steps)
      == run_from(code, drawing, start, max_steps)
    invariant if is_fenced_from(code, start) {
      safety.is_on_track(code, machine.pc, machine.registers) and machine.memory.drawing == drawing
    }

    prove if is_fenced_from(code, start) {
      safety.is_confined(code, machine.pc, machine.registers)
    } by {
      safety.on_track_is_confined(code, machine.pc, machine.registers)
    }

    steps += 1
    if step(edit machine, code) is some(stop) { return Outcome { stop, steps, machine } }
  }

  Outcome { stop: none, steps, machine }
}

// The machine's own step, with the proof that it keeps accepted code on track.
inline fn step(edit machine: Machine, code: [u8]) -> Stop? {
  spec was_on_track =
    verifier.is_fenced(code) and safety.is_on_track(code, old machine.pc, old machine.registers)
  claim State { machine, stop: result } == stepped(code, old machine)
  claim if was_on_track { safety.is_on_track(code, machine.pc, machine.registers) }
  claim if was_on_track {
    machine.memory.drawing == old machine.memory.drawing and is_harmless_stop(result)
  }

  prove if was_on_track { safety.is_confined(code, machine.pc, machine.registers) } by {
    safety.on_track_is_confined(code, machine.pc, machine.registers)
  }

  spec before = machine
  stop = machine.step(code)
  prove if was_on_track { safety.is_on_track(code, machine.pc, machine.registers) } by {
    safety.stays_on_track(code, before.pc, before.registers, machine.pc, machine.registers)
  }

  stop
}

pub spec fn run_from(code: [u8], drawing: Drawing, start: u32, steps: Int) -> State {
  after_steps(code, running(first_machine(drawing, start)), steps)
}

spec fn Outcome.state(self) -> State { State { machine: @machine, stop: @stop } }

spec fn did_no_harm(outcome: Outcome, drawing: [u8]) -> Bool {
  outcome.machine.memory.drawing == drawing and is_harmless_stop(outcome.stop)
}

// An accepted plugin may still trap, load from nowhere, or store into a guard strip.
spec fn is_harmless_stop(stop: Stop?) -> Bool {
  match stop {
    some(:left_code_space | :bad_instruction) => false
    some(:bad_store(address)) => safety.is_in_region(address, 1)
    else => true
  }
}

pub fn first_machine(drawing: Drawing, start: u32 = layout.code_start) -> Machine {
  var plugin_data = List.filled(layout.data_size, u8(0))
  plugin_data[..drawing.size].copy_from(drawing)
  Machine {
    registers: first_registers(drawing),
    pc: start,
    memory: Memory { plugin_data, drawing },
  }
}

fn first_registers(drawing: Drawing) -> Registers {
  var registers = [u32(0); 16]
  registers[0] = layout.drawing_start
  registers[1] = u32(drawing.size)
  registers[2] = layout.data_start
  registers[13] = layout.data_start + layout.data_size
  registers
}

pub fn Outcome.canvas(self) -> [u8] { @machine.memory.plugin_data[..@machine.memory.drawing.size] }
