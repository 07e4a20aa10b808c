// The invented machine's instructions, and their encoding.
//
// An instruction is an opcode byte, then its registers, two to a byte with the first in the high
// half, and then a little-endian number. A half that isn't used has to be 0. Instructions differ in
// size, so a jump into the middle of one finds others that nobody wrote.
pub module
must not panic

pub type Register = Int where 0 <= it <= 15
pub type PadSize = Int where 1 <= it <= 31

// A call leaves its return address here.
pub const link_register = 14

pub table Operation | mnemonic: Str {
  add               | "add"
  subtract          | "sub"
  multiply          | "mul"
  bit_and           | "and"
  bit_or            | "or"
  bit_xor           | "xor"
  shift_left        | "shl"
  shift_right       | "shr"
}

// Comparisons are unsigned.
pub table Condition | mnemonic: Str {
  equal             | "beq"
  unequal           | "bne"
  less              | "blt"
  at_least          | "bge"
}

pub table Width | size: Int | bits: Int {
  byte          | 1         | 8
  word          | 4         | 32
}

// The memory that a load or a store reaches, at `base + offset`.
pub data Access { width: Width, base: Register, offset: i16 }

pub type Instruction =
  | trap
  | halt
  | pad(PadSize)  // does nothing, and its bytes after the first are ignored
  | move(to: Register, from: Register)
  | set(to: Register, value: u32)
  | address(to: Register, target: u32)  // like `set`, but marks the value as a place in the code
  | compute(Operation, to: Register, left: Register, right: Register)
  | compute_with(Operation, to: Register, left: Register, value: u32)
  | load(to: Register, Access)
  | store(Access, from: Register)
  | branch(Condition, left: Register, right: Register, target: u32)
  | jump(target: u32)
  | call(target: u32)
  | jump_via(Register)
  | call_via(Register)

// The size of a `compute_with`, which masks and checks are made of.
pub const compute_with_size = 6

pub fn Instruction.size(self) -> Int {
  claim 1 <= result <= 31

  match self {
    :trap | :halt => 1
    :pad(size) => size
    :move(..) | :jump_via(_) | :call_via(_) => 2
    :compute(..) => 3
    :load(..) | :store(..) => 4
    :jump(_) | :call(_) => 5
    :set(..) | :address(..) | :branch(..) => 6
    :compute_with(..) => compute_with_size
  }
}

// The place in the code that the instruction names, if any.
pub fn Instruction.target(self) -> u32? {
  match self {
    :address(_, target) | :branch(_, _, _, target) | :jump(target) | :call(target) => target
    :trap | :halt | :pad(_) | :move(..) | :set(..) | :compute(..) | :compute_with(..) => none
    :load(..) | :store(..) | :jump_via(_) | :call_via(_) => none
  }
}

// Returns the instruction that the bytes start with, or none if it's unknown or cut short.
pub inline fn decode(bytes: [u8]) -> Instruction? {
  claim if result is some(instruction) { instruction.size() <= bytes.size }

  opcode = Int(try bytes.first())
  match opcode {
    0x00 => :trap
    0x01 => :halt
    0x02 => {
      (to, from) = try pair_at(bytes, 1)
      :move(to, from)
    }
    0x03 => :set(try single_at(bytes, 1), try bytes.le32(2))
    0x04 => :address(try single_at(bytes, 1), try bytes.le32(2))
    0x05 => :jump(try bytes.le32(1))
    0x06 => :call(try bytes.le32(1))
    0x07 => :jump_via(try single_at(bytes, 1))
    0x08 => :call_via(try single_at(bytes, 1))
    0x10..=0x11 => {
      (to, base) = try pair_at(bytes, 1)
      :load(to, Access {
        width: Width.all[opcode - 0x10],
        base,
        offset: i16.wrap(try bytes.le16(2)),
      })
    }
    0x12..=0x13 => {
      (from, base) = try pair_at(bytes, 1)
      :store(
        Access { width: Width.all[opcode - 0x12], base, offset: i16.wrap(try bytes.le16(2)) },
        from,
      )
    }
    0x18..=0x1b => {
      (left, right) = try pair_at(bytes, 1)
      :branch(Condition.all[opcode - 0x18], left, right, try bytes.le32(2))
    }
    0x20..=0x27 => {
      (to, left) = try pair_at(bytes, 1)
      :compute(Operation.all[opcode - 0x20], to, left, try single_at(bytes, 2))
    }
    0x28..=0x2f => {
      (to, left) = try pair_at(bytes, 1)
      :compute_with(Operation.all[opcode - 0x28], to, left, try bytes.le32(2))
    }
    0x81..=0x9f if opcode - 0x80 <= bytes.size => :pad(opcode - 0x80)
    else => none
  }
}

// An instruction is decoded from its own bytes alone, wherever the bytes after it end.
pub proof fn decoding_is_local(bytes: [u8], end: Int) {
  require 0 <= end <= bytes.size

  claim if decode(bytes[..end]) is some(instruction) { decode(bytes) == instruction }
  claim if decode(bytes) is some(instruction) and instruction.size() <= end {
    decode(bytes[..end]) == instruction
  }
}

fn pair_at(bytes: [u8], at: Int) -> (Register, Register)? {
  byte = Int(try bytes.get(at))
  (byte / 16, byte % 16)
}

fn single_at(bytes: [u8], at: Int) -> Register? {
  (first, second) = try pair_at(bytes, at)
  if second == 0 { first } else { none }
}

// Appends the instruction's bytes.
pub fn encode(edit code: List<u8>, instruction: Instruction) {
  claim code.size == old code.size + instruction.size(), code[..old code.size] == old code
  claim decode(code[old code.size..]) == instruction

  match instruction {
    :trap => code.push(0x00)
    :halt => code.push(0x01)
    :move(to, from) => code.extend([0x02, pair(to, from)])
    :set(to, value) => put_long(edit code, 0x03, pair(to, 0), value)
    :address(to, target) => put_long(edit code, 0x04, pair(to, 0), target)
    :jump(target) => {
      code.push(0x05)
      code.put_le32(target)
    }
    :call(target) => {
      code.push(0x06)
      code.put_le32(target)
    }
    :jump_via(register) => code.extend([0x07, pair(register, 0)])
    :call_via(register) => code.extend([0x08, pair(register, 0)])
    :load(to, access) => put_access(edit code, 0x10, to, access)
    :store(access, from) => put_access(edit code, 0x12, from, access)
    :branch(condition, left, right, target) =>
      put_long(edit code, u8(0x18 + Int(condition)), pair(left, right), target)
    :compute(operation, to, left, right) =>
      code.extend([u8(0x20 + Int(operation)), pair(to, left), pair(right, 0)])
    :compute_with(operation, to, left, value) =>
      put_long(edit code, u8(0x28 + Int(operation)), pair(to, left), value)
    :pad(size) => {
      code.push(u8(0x80 + size))
      code.grow_by(size - 1, 0)
    }
  }
}

fn pair(first: Register, second: Register) -> u8 { u8(first * 16 + second) }

fn put_long(edit code: List<u8>, opcode: u8, registers: u8, value: u32) {
  code.extend([opcode, registers])
  code.put_le32(value)
}

fn put_access(edit code: List<u8>, byte_opcode: u8, register: Register, access: Access) {
  require byte_opcode < 0xff

  code.extend([byte_opcode + u8(Int(access.width)), pair(register, access.base)])
  code.put_le16(u16.wrap(access.offset))
}
