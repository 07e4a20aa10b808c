// Runs the invented machine's code. It protects nothing: a store to the drawing overwrites it, and
// a jump may land on any byte. It knows nothing of masks, bundles or the verifier.
import core/isa { Access, Condition, Instruction, Operation, Width }
import core/layout

pub type Registers = [u32; 16]

pub type Stop =
  | halted
  | trapped
  | bad_instruction
  | left_code_space
  | bad_load(address: u32)
  | bad_store(address: u32)

pub data Memory { plugin_data: List<u8>, drawing: List<u8> }

pub data Machine { registers: Registers, pc: u32, memory: Memory }

// Runs one instruction. If that stops the machine, it returns why, and `pc` stays where it was.
pub inline fn Machine.step(edit self, code: [u8]) -> Stop? {
  at = Int(@pc) - layout.code_start
  if not (0 <= at < layout.code_space) { return :left_code_space }
  if at >= code.size { return :trapped }
  instruction = isa.decode(code[at..]) else return :bad_instruction
  @execute(instruction)
}

inline fn Machine.execute(edit self, instruction: Instruction) -> Stop? {
  var next = @pc +% u32(instruction.size())
  match instruction {
    :trap => return :trapped
    :halt => return :halted
    :pad(_) => {}
    :move(to, from) => @registers[to] = @registers[from]
    :set(to, value) | :address(to, value) => @registers[to] = value
    :compute(operation, to, left, right) =>
      @registers[to] = compute(operation, @registers[left], @registers[right])
    :compute_with(operation, to, left, value) =>
      @registers[to] = compute(operation, @registers[left], value)
    :load(to, access) => {
      address = address_of(access, @registers)
      @registers[to] = @memory.load(address, access.width) else return :bad_load(address)
    }
    :store(access, from) => {
      address = address_of(access, @registers)
      if not @memory.store(address, access.width, @registers[from]) { return :bad_store(address) }
    }
    :branch(condition, left, right, target) => {
      if compare(condition, @registers[left], @registers[right]) { next = target }
    }
    :jump(target) => next = target
    :jump_via(register) => next = @registers[register]
    :call(target) => @registers[isa.link_register] = replace(edit next, target)
    :call_via(register) => @registers[isa.link_register] = replace(edit next, @registers[register])
  }

  @pc = next
  none
}

// Arithmetic wraps, and a shift uses the low five bits of its count.
fn compute(operation: Operation, left: u32, right: u32) -> u32 {
  match operation {
    :add => left +% right
    :subtract => left -% right
    :multiply => left *% right
    :bit_and => left & right
    :bit_or => left | right
    :bit_xor => left ^ right
    :shift_left => left <<% (right % 32)
    :shift_right => left >> (right % 32)
  }
}

fn compare(condition: Condition, left: u32, right: u32) -> Bool {
  match condition {
    :equal => left == right
    :unequal => left != right
    :less => left < right
    :at_least => left >= right
  }
}

pub fn address_of(access: Access, registers: Registers) -> u32 {
  registers[access.base] +% u32.wrap(access.offset)
}

// Returns none unless every byte is mapped. The code can't be read.
fn Memory.load(self, address: u32, width: Width) -> u32? {
  if address >= layout.drawing_start {
    read_at(@drawing, Int(address) - layout.drawing_start, width)
  } else {
    read_at(@plugin_data, Int(address) - layout.data_start, width)
  }
}

// Returns false, and changes nothing, unless every byte is mapped. The code can't be written.
pub fn Memory.store(edit self, address: u32, width: Width, value: u32) -> Bool {
  if address >= layout.drawing_start {
    write_at(edit @drawing, Int(address) - layout.drawing_start, width, value)
  } else {
    write_at(edit @plugin_data, Int(address) - layout.data_start, width, value)
  }
}

fn read_at(bytes: [u8], at: Int, width: Width) -> u32? {
  match width {
    :byte => u32(try bytes.get(at))
    :word => bytes.le32(at)
  }
}

fn write_at(edit bytes: [u8], at: Int, width: Width, value: u32) -> Bool {
  if at < 0 or at > bytes.size - width.size { return false }
  match width {
    :byte => bytes[at] = u8.wrap(value)
    :word => bytes.store_le32(at, value)
  }

  true
}

// The rest of this file lets a claim run the machine.

// The machine, and why it has stopped if it has.
pub data State { machine: Machine, stop: Stop? }

pub spec fn executed(before: Machine, instruction: Instruction) -> State {
  var machine = before
  stop = machine.execute(instruction)
  State { machine, stop }
}

pub spec fn running(machine: Machine) -> State { State { machine, stop: none } }

pub spec fn stepped(code: [u8], before: Machine) -> State {
  opaque

  var machine = before
  stop = machine.step(code)
  State { machine, stop }
}

// The state once the machine has stopped, or has taken all of these steps.
pub spec fn after_steps(code: [u8], from: State, steps: Int) -> State {
  decreases max(steps, 0)

  if steps <= 0 or from.stop is not none { return from }
  after_steps(code, stepped(code, from.machine), steps - 1)
}

// Whether running the code takes the machine from one state to the other, in at most these steps.
pub spec fn leads_to(code: [u8], from: State, to: State, steps: Int) -> Bool {
  decreases max(steps, 0)

  from == to
    or steps > 0
      and from.stop is none
      and leads_to(code, stepped(code, from.machine), to, steps - 1)
}

pub proof fn leads_on(code: [u8], a: State, b: State, c: State, first: Int, second: Int) {
  require first >= 0, second >= 0, leads_to(code, a, b, first), leads_to(code, b, c, second)
  decreases first

  claim leads_to(code, a, c, first + second)

  if a == b {
    spare_steps_are_harmless(code, b, c, second, first + second)
  } else {
    leads_on(code, stepped(code, a.machine), b, c, first - 1, second)
  }
}

// The same as `leads_to`, but in at least one step.
pub spec fn moves_to(code: [u8], from: Machine, to: State, steps: Int) -> Bool {
  steps > 0 and leads_to(code, stepped(code, from), to, steps - 1)
}

pub proof fn moves_on(code: [u8], a: Machine, b: Machine, c: State, first: Int, second: Int) {
  require first >= 0, leads_to(code, running(a), running(b), first), moves_to(code, b, c, second)

  claim moves_to(code, a, c, first + second)

  if running(a) == running(b) {
    spare_steps_are_harmless(code, stepped(code, a), c, second - 1, first + second - 1)
  } else {
    leads_on(code, stepped(code, a), running(b), c, first - 1, second)
  }
}

proof fn spare_steps_are_harmless(code: [u8], from: State, to: State, steps: Int, more: Int) {
  require 0 <= steps <= more, leads_to(code, from, to, steps)
  decreases steps

  claim leads_to(code, from, to, more)

  if from != to {
    spare_steps_are_harmless(code, stepped(code, from.machine), to, steps - 1, more - 1)
  }
}

// A run that comes to `to` stops as a run from there does, if it has the steps for both parts.
pub proof fn stops_alike(code: [u8], from: State, to: State, first: Int, second: Int, steps: Int) {
  require first >= 0, second >= 0, steps >= first + second
  require leads_to(code, from, to, first), after_steps(code, to, second).stop is not none
  decreases first + second

  claim after_steps(code, from, steps) == after_steps(code, to, second)

  if from != to {
    stops_alike(code, stepped(code, from.machine), to, first - 1, second, steps - 1)
  } else if to.stop is none {
    next = stepped(code, to.machine)
    stops_alike(code, next, next, 0, second - 1, steps - 1)
  }
}

// If a run stops, and it comes to `to` on the way, a run from there stops in the same state.
pub proof fn stops_from_later(code: [u8], from: State, to: State, first: Int, steps: Int) {
  require leads_to(code, from, to, first), after_steps(code, from, steps).stop is not none
  decreases max(first, 0)

  claim after_steps(code, to, steps) == after_steps(code, from, steps)

  if from != to {
    stops_from_later(code, stepped(code, from.machine), to, first - 1, steps - 1)
    stops_alike(code, to, to, 0, steps - 1, steps)
  }
}
