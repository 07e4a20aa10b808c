// What the rewriter has worked out about the registers since the current bundle began, which lets
// it leave masks out. The verifier forgets everything at a bundle's start, so this has to as well.
// It also forgets where an effect ends, since a run may start at the next. It's cruder than the
// verifier's own analysis, and mustn't ever know more.
import core/isa { Access, Instruction, Register }
import core/layout
import core/verifier { Facts, Known, is_pinned }
import ./machine { Machine, Registers, address_of }
import ./reading

pub type Kind =
  | unknown
  | data_offset   // has no bits outside data_mask
  | entry_offset  // has no bits outside entry_mask, so it's a data_offset too
  | data_address
  | entry

// The scratch register holds the masked value of `base + offset`.
data Origin { base: Register, offset: u32 }

pub type Hints { kinds: [Kind; 16], origin: Origin? }

// Plugins have to leave this register to the rewriter, which masks addresses in it.
pub const scratch = 15

pub fn Hints.new() -> Hints { Hints { kinds: [Kind.unknown; 16], origin: none } }

// Returns a way to make this store with no new mask, if there is one.
pub fn Hints.safe_access(self, access: Access) -> Access? {
  if @kinds[access.base] is :data_address { return access }

  origin = try @origin
  if origin.base != access.base or @kinds[scratch] is not :data_address { return none }
  offset = try i16.of(i32.wrap(u32.wrap(access.offset) -% origin.offset))
  Access { width: access.width, base: scratch, offset }
}

pub fn Hints.is_entry(self, register: Register) -> Bool { @kinds[register] is :entry }

// Records that this access's address has just been masked into the scratch register.
pub fn Hints.note_mask(edit self, access: Access) {
  @origin = Origin { base: access.base, offset: u32.wrap(access.offset) }
}

// Updates the hints to those that hold after the instruction.
pub fn Hints.follow(edit self, instruction: Instruction) {
  if instruction is :halt | :trap | :jump(_) | :jump_via(_) { self = Hints.new() }
  (to, kind) = @result_of(instruction) else return
  @kinds[to] = kind
  if @origin is some(origin) and origin.base == to { @origin = origin.after(instruction) }
}

// Returns the register that the instruction writes, and what's known of its new value.
fn Hints.result_of(self, instruction: Instruction) -> (Register, Kind)? {
  match instruction {
    :set(to, value) | :address(to, value) => (to, kind_of(value))
    :move(to, from) => (to, @kinds[from])
    :compute_with(:bit_and, to, _, bits) => (to, kind_of_offset(bits))
    :compute_with(:bit_or, to, from, bits) => (to, combined(@kinds[from], kind_of(bits)))
    :compute_with(_, to, _, _) | :compute(_, to, _, _) | :load(to, _) => (to, :unknown)
    :call(_) | :call_via(_) => (isa.link_register, :unknown)
    :trap | :halt | :pad(_) | :store(..) | :branch(..) | :jump(_) | :jump_via(_) => none
  }
}

// Follows an instruction that writes the base. Adding a constant to it only changes the offset.
fn Origin.after(self, instruction: Instruction) -> Origin? {
  match instruction {
    :compute_with(:add, _, from, step) if from == @base => Origin {
      ..self,
      offset: @offset -% step,
    }
    :compute_with(:subtract, _, from, step) if from == @base => Origin {
      ..self,
      offset: @offset +% step,
    }
    else => none
  }
}

fn kind_of(value: u32) -> Kind {
  if layout.is_entry(value) {
    :entry
  } else if layout.data_start <= value < layout.data_start + layout.data_size {
    :data_address
  } else {
    :unknown
  }
}

// The kind of any number that has no bits but these.
fn kind_of_offset(bits: u32) -> Kind {
  if (bits | layout.entry_mask) == layout.entry_mask {
    :entry_offset
  } else if (bits | layout.data_mask) == layout.data_mask {
    :data_offset
  } else {
    :unknown
  }
}

// The kind of a register once a constant has been or-ed into it.
table combined(register: Kind, constant: Kind) -> Kind {
  :data_offset or :entry_offset | :data_address => :data_address
  :entry_offset                 | :entry        => :entry
  _                             | _             => :unknown
}

// The rest of this file relates the hints to the verifier's facts and to the machine, for the
// proofs alone.

pub spec fn Hints.are_implied_by(self, facts: Facts) -> Bool {
  every register in 0..16 { is_implied_by(@kinds[register], facts[register]) }
}

spec fn is_implied_by(kind: Kind, known: Known) -> Bool {
  match kind {
    :unknown => true
    :data_offset => is_pinned(known, 0, layout.data_mask)
    :entry_offset => is_pinned(known, 0, layout.entry_mask)
    :data_address => is_pinned(known, layout.data_start, layout.data_mask)
    :entry => is_pinned(known, layout.code_start, layout.entry_mask)
  }
}

// Whether the instruction is safe with no further mask.
pub spec fn Hints.allow(self, instruction: Instruction) -> Bool {
  match instruction {
    :store(access, _) => @kinds[access.base] is :data_address
    :jump_via(register) | :call_via(register) => @kinds[register] is :entry
    :jump(target) | :call(target) | :branch(_, _, _, target) => layout.is_entry(target)
    else => true
  }
}

pub fn Hints.followed(self, instruction: Instruction) -> Hints {
  var next = self
  next.follow(instruction)
  next
}

// The verifier allows whatever the hints do, and still knows as much as they do afterward.
pub proof fn verifier_keeps_up(hints: Hints, facts: Facts, instruction: Instruction) {
  require hints.are_implied_by(facts)

  claim if hints.allow(instruction) { verifier.objection(facts, instruction) is none }
  claim hints.followed(instruction).are_implied_by(verifier.learned(facts, instruction)) by {
    cases instruction  // Without this, the proof takes a long search.
  }
}

// The scratch register really does hold the origin's address. That's so from a store whose mask
// changed nothing, since it was aimed at the data.
pub spec fn Hints.hold(self, registers: Registers) -> Bool {
  origin = @origin else return true
  origin.base != scratch and registers[scratch] == registers[origin.base] +% origin.offset
}

// A store whose mask is shared or left out still reaches the bytes that the plugin meant.
pub proof fn omitted_mask_is_redundant(hints: Hints, access: Access, registers: Registers) {
  require hints.hold(registers)

  claim if hints.safe_access(access) is some(safe) {
    safe.width == access.width and address_of(safe, registers) == address_of(access, registers)
  }
}

// The hints still hold after any instruction that a plugin may have.
pub proof fn hints_keep_up(hints: Hints, before: Machine, instruction: Instruction) {
  require hints.hold(before.registers), not reading.operands(instruction).has(scratch)

  spec after = machine.executed(before, instruction)
  claim after.stop is not none or hints.followed(instruction).hold(after.machine.registers)
}
