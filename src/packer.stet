// Packs instructions into bundles, with a mask before each store and indirect jump.
//
// An address is masked in the scratch register, so the plugin's own registers keep their values.
// A store's offset is added before the mask, since a base may point outside the data even though
// the store lands inside, as a stack pointer does at first.
import ./isa { Access, Instruction, Register }
import ./layout { bundle_size }

// Plugins have to leave this register to the rewriter.
pub const scratch = 15

const arithmetic_size = 6
const mask_size = 2 * arithmetic_size

pub type Packer { pub readonly code: List<u8>, pub readonly masks_added: Size }

pub fn Packer.new() -> Packer { Packer { code: [], masks_added: 0 } }

// The instruction mustn't use the scratch register, and any target has to be an entry.
pub fn Packer.add(edit self, instruction: Instruction) {
  match instruction {
    :pad(_) => {}
    :store(access, from) => @add_store(access, from)
    :jump_via(register) => @add_indirect(register, is_call: false)
    :call_via(register) => @add_indirect(register, is_call: true)
    else => {
      @make_room(instruction.size(), at_end: instruction is :call(_))
      @emit(instruction)
    }
  }
}

// Pads the bundle that's under way, if there is one, so that the next instruction is at an entry.
pub fn Packer.finish_bundle(edit self) {
  if @room() < bundle_size { @emit(:pad(@room())) }
}

fn Packer.add_store(edit self, access: Access, from: Register) {
  store: Instruction = :store(Access { width: access.width, base: scratch, offset: 0 }, from)
  if access.offset == 0 {
    @make_room(mask_size + store.size())
    @emit_mask(access.base, layout.data_mask, layout.data_start)
  } else {
    @make_room(arithmetic_size + mask_size + store.size())
    @emit(:compute_with(:add, scratch, access.base, u32.wrap(access.offset)))
    @emit_mask(scratch, layout.data_mask, layout.data_start)
  }

  @emit(store)
}

fn Packer.add_indirect(edit self, register: Register, is_call: Bool) {
  jump: Instruction = if is_call { :call_via(scratch) } else { :jump_via(scratch) }
  @make_room(mask_size + jump.size(), at_end: is_call)
  @emit_mask(register, layout.entry_mask, layout.code_start)
  @emit(jump)
}

fn Packer.emit_mask(edit self, from: Register, mask: u32, start: u32) {
  @emit(:compute_with(:bit_and, scratch, from, mask))
  @emit(:compute_with(:bit_or, scratch, scratch, start))
  @masks_added += 1
}

// Pads so that the next `size` bytes share a bundle. A call goes `at_end`, so that its return
// address is an entry, which the mask on the return leaves alone.
fn Packer.make_room(edit self, size: Int, at_end: Bool = false) {
  require 1 <= size <= bundle_size

  if @room() < size { @finish_bundle() }
  if at_end and @room() > size { @emit(:pad(@room() - size)) }
}

fn Packer.emit(edit self, instruction: Instruction) { isa.encode(edit @code, instruction) }

// The bytes that are left in the bundle that the next instruction would go in.
fn Packer.room(self) -> Int { bundle_size - @code.size % bundle_size }
