// Says what the packer makes of an instruction, and where it puts it. It's for the claims alone.
import core/isa { Access, Instruction, Register }
import core/layout { bundle_size }
import ./checks { Aim }
import ./hints { Hints, scratch }
import ./reading { instruction_at }

// An offset in the packed code, and the hints that the packer has there.
pub spec data Cursor { at: Int, hints: Hints }

// Puts `((base + offset) & bits) | start` in the scratch register.
pub data Mask { base: Register, offset: u32, bits: u32, start: u32 }

// What stands for one of the plugin's instructions. It has to lie in one bundle.
pub data Group { mask: Mask?, instruction: Instruction }

pub spec fn group_for(cursor: Cursor, instruction: Instruction) -> Group {
  fits = instruction.size() <= cursor.room()
  match instruction {
    :store(access, from) => {
      if fits and cursor.hints.safe_access(access) is some(safe) {
        return Group { mask: none, instruction: :store(safe, from) }
      }

      Group {
        mask: Mask {
          base: access.base,
          offset: u32.wrap(access.offset),
          bits: layout.data_mask,
          start: layout.data_start,
        },
        instruction: :store(Access { width: access.width, base: scratch, offset: 0 }, from),
      }
    }
    :jump_via(base) | :call_via(base) if not (fits and cursor.hints.is_entry(base)) => Group {
      mask: Mask { base, offset: 0, bits: layout.entry_mask, start: layout.code_start },
      instruction: if instruction is :call_via(_) {
        :call_via(scratch)
      } else {
        :jump_via(scratch)
      },
    }
    else => Group { mask: none, instruction }
  }
}

// A mask's instructions. It only needs the `add` if it has an offset.
pub spec fn Mask.add(self) -> Instruction { :compute_with(:add, scratch, @base, @offset) }

pub spec fn Mask.clear(self) -> Instruction {
  :compute_with(:bit_and, scratch, if @offset == 0 { @base } else { scratch }, @bits)
}

pub spec fn Mask.place(self) -> Instruction { :compute_with(:bit_or, scratch, scratch, @start) }

// Where a mask that begins at `at` has its `and` and its `or`, and where it ends.
pub spec fn Mask.clear_at(self, at: Int) -> Int {
  if @offset == 0 { at } else { at + @add().size() }
}

pub spec fn Mask.place_at(self, at: Int) -> Int { @clear_at(at) + @clear().size() }

pub spec fn Mask.end(self, at: Int) -> Int { @place_at(at) + @place().size() }

pub spec fn Group.mask_size(self) -> Int {
  mask = @mask else return 0
  mask.end(0)
}

pub spec fn Group.size(self) -> Int { @mask_size() + @instruction.size() }

pub spec fn Cursor.room(self) -> Int { bundle_size - @at.floor_mod(bundle_size) }

pub spec fn Cursor.aligned(self) -> Cursor {
  if @room() == bundle_size { self } else { Cursor { at: @at + @room(), hints: Hints.new() } }
}

// The cursor once any check has been packed. That has a bundle to itself.
pub spec fn Cursor.checked(self, aim: Aim?) -> Cursor {
  if aim is none {
    self
  } else {
    Cursor { at: @aligned().at + bundle_size, hints: Hints.new() }
  }
}

// The cursor in the first bundle that has room for the group.
pub spec fn Cursor.with_room(self, group: Group) -> Cursor {
  if @room() < group.size() { @aligned() } else { self }
}

// Where the group starts. A call ends its bundle.
pub spec fn Cursor.beginning_of(self, group: Group) -> Int {
  cursor = @with_room(group)
  if group.instruction is :call(_) | :call_via(_) {
    cursor.at + cursor.room() - group.size()
  } else {
    cursor.at
  }
}

// The cursor once the instruction has been packed.
pub spec fn Cursor.after(self, instruction: Instruction) -> Cursor {
  group = group_for(self, instruction)
  at = @beginning_of(group) + group.size()
  if at % bundle_size == 0 { return Cursor { at, hints: Hints.new() } }

  var hints = @with_room(group).hints
  if group.mask is some(mask) {
    if mask.offset != 0 { hints.follow(mask.add()) }
    hints.follow(mask.clear())
    hints.follow(mask.place())
    if instruction is :store(access, _) { hints.note_mask(access) }
  }

  Cursor { at, hints: hints.followed(group.instruction) }
}

// Whether the code has the instruction's padding and its group at the cursor.
pub spec fn is_packed(code: [u8], cursor: Cursor, instruction: Instruction) -> Bool {
  group = group_for(cursor, instruction)
  start = cursor.beginning_of(group)
  has_padding(code, cursor.at, cursor.with_room(group).at)
    and has_padding(code, cursor.with_room(group).at, start)
    and (if group.mask is some(mask) { has_mask(code, start, mask) } else { true })
    and instruction_at(code, start + group.mask_size()) == group.instruction
}

// Whether the code has any check's padding and its bundle at the cursor.
pub spec fn is_checked(code: [u8], cursor: Cursor, aim: Aim?) -> Bool {
  checked = aim else return true
  has_padding(code, cursor.at, cursor.aligned().at)
    and has_check(code, cursor.aligned().at, checked)
}

pub spec fn has_check(code: [u8], at: Int, aim: Aim) -> Bool {
  check = checks.instructions(aim, u32((layout.code_start + at + bundle_size).floor_mod(1 << 32)))
  instruction_at(code, at) == check[0]
    and instruction_at(code, at + 6) == check[1]
    and instruction_at(code, at + 12) == check[2]
    and instruction_at(code, at + 18) == check[3]
    and instruction_at(code, at + 24) == check[4]
    and instruction_at(code, at + 25) == check[5]
}

pub spec fn has_padding(code: [u8], from: Int, to: Int) -> Bool {
  from == to or instruction_at(code, from) is some(:pad(size)) and from + size == to
}

pub spec fn has_mask(code: [u8], at: Int, mask: Mask) -> Bool {
  (mask.offset == 0 or instruction_at(code, at) == mask.add())
    and instruction_at(code, mask.clear_at(at)) == mask.clear()
    and instruction_at(code, mask.place_at(at)) == mask.place()
}

// Every instruction in `before` is still there in `after`.
pub spec fn keeps(before: [u8], after: [u8]) -> Bool {
  every at in 0..before.size {
    instruction_at(before, at) is none or instruction_at(after, at) == instruction_at(before, at)
  }
}

pub proof fn appending_keeps(before: [u8], after: [u8]) {
  require before.is_prefix_of(after)

  claim keeps(before, after)

  prove every at in 0..before.size {
    instruction_at(before, at) is none or instruction_at(after, at) == instruction_at(before, at)
  } by {
    isa.decoding_is_local(after[at..], before.size - at)
  }
}
