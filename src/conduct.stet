// Says what it is for a plugin to behave. None of this is built into the program, but it's ordinary
// code so that tests can show which plugins do.
//
// A plugin behaves if it stores only in its data, and treats code addresses as opaque. It gets one
// from `address` or a call. It may copy it, save it as a word, load it back, and compare it with
// another or with a number that's outside the code space, such as 0. It jumps through nothing else.
// Any other use could tell that the code has moved.
import core/isa { Access, Instruction, Width }
import core/layout
import ./machine { Registers, address_of }

// A byte of the data is plain, or else it's one of the four bytes of a code address.
pub type Mark = plain | first | second | third | fourth

// Which registers and which bytes of the data hold code addresses.
pub data Marks { registers: [Bool; 16], bytes: List<Mark> }

pub fn Marks.new() -> Marks {
  Marks { registers: [false; 16], bytes: List.filled(layout.data_size, Mark.plain) }
}

// Follows an instruction that's about to run with these registers. Returns false if it misbehaves.
pub fn Marks.follow(edit self, instruction: Instruction, registers: Registers) -> Bool {
  if not @allow(instruction, registers) { return false }

  match instruction {
    :trap | :halt | :pad(_) | :branch(..) | :jump(_) | :jump_via(_) => {}
    :set(to, _) | :compute(_, to, _, _) | :compute_with(_, to, _, _) => @registers[to] = false
    :address(to, _) => @registers[to] = true
    :call(_) | :call_via(_) => @registers[isa.link_register] = true
    :move(to, from) => @registers[to] = @registers[from]
    :load(to, access) => @registers[to] = not @is_plain(data_offset(access, registers))
    :store(access, from) => @mark(data_offset(access, registers), access.width, @registers[from])
  }

  true
}

pub fn Marks.allow(self, instruction: Instruction, registers: Registers) -> Bool {
  match instruction {
    :trap | :halt | :pad(_) | :set(..) | :address(..) | :move(..) | :jump(_) | :call(_) => true
    :compute_with(_, _, from, _) => not @registers[from]
    :compute(_, _, left, right) => not @registers[left] and not @registers[right]
    :branch(_, left, right, _) => @registers[left] == @registers[right]
      or is_outside_code(registers[if @registers[left] { right } else { left }])
    :jump_via(register) | :call_via(register) => @registers[register]
    :load(_, access) =>
      not @registers[access.base] and @may_load(data_offset(access, registers), access.width)
    :store(access, from) => not @registers[access.base]
      and 0 <= data_offset(access, registers) <= @bytes.size - access.width.size
      and (access.width is :word or not @registers[from])
  }
}

// A load takes the whole of a code address, or no part of one.
fn Marks.may_load(self, at: Int, width: Width) -> Bool {
  match width {
    :byte => @is_plain(at)
    :word => @has_address(at)
      or @is_plain(at) and @is_plain(at + 1) and @is_plain(at + 2) and @is_plain(at + 3)
  }
}

pub fn Marks.is_plain(self, at: Int) -> Bool { @bytes.get(at) is none | some(:plain) }

pub fn Marks.has_address(self, at: Int) -> Bool {
  0 <= at <= @bytes.size - 4
    and @bytes[at] is :first
    and @bytes[at + 1] is :second
    and @bytes[at + 2] is :third
    and @bytes[at + 3] is :fourth
}

fn Marks.mark(edit self, at: Int, width: Width, is_address: Bool) {
  require 0 <= at <= @bytes.size - width.size

  @bytes[at] = if is_address { :first } else { :plain }
  if width is :word {
    @bytes[at + 1] = if is_address { :second } else { :plain }
    @bytes[at + 2] = if is_address { :third } else { :plain }
    @bytes[at + 3] = if is_address { :fourth } else { :plain }
  }
}

fn data_offset(access: Access, registers: Registers) -> Int {
  Int(address_of(access, registers)) - layout.data_start
}

fn is_outside_code(value: u32) -> Bool {
  not (layout.code_start <= value < layout.code_start + layout.code_space)
}
