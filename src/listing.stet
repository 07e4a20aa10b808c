// Shows code as text that the assembler reads.
import core/isa { Access, Instruction }
import core/layout

const comment_column = 36

// Passes `add` a line for each instruction, with an empty one wherever a bundle starts. A byte that
// starts no instruction is shown as `bytes`.
pub fn write<E>(code: [u8], add: fn([u8]) fails E) {
  var at = 0
  while at < code.size {
    (text, size) = match isa.decode(code[at..]) {
      some(instruction) => (instruction_text(instruction), instruction.size())
      none => ("bytes 0x{code[at].hex(2)}", 1)
    }

    if at > 0 and at % layout.bundle_size == 0 { add("\n") }
    add("{text.pad_end(comment_column)}; {address_text(at)}\n")
    at += size
  }
}

// The address of an offset in the code.
pub fn address_text(offset: Size) -> Text { (layout.code_start + offset).hex(8) }

pub fn instruction_text(instruction: Instruction) -> Text {
  match instruction {
    :trap => "trap"
    :halt => "halt"
    :pad(size) => "pad {size}"
    :move(to, from) => "move r{to}, r{from}"
    :set(to, value) => "set r{to}, {word_text(value)}"
    :address(to, target) => "address r{to}, {word_text(target)}"
    :compute(operation, to, left, right) => "{operation.mnemonic} r{to}, r{left}, r{right}"
    :compute_with(operation, to, left, value) =>
      "{operation.mnemonic} r{to}, r{left}, {word_text(value)}"
    :load(to, access) => "load{access.width.bits} r{to}, {access_text(access)}"
    :store(access, from) => "store{access.width.bits} {access_text(access)}, r{from}"
    :branch(condition, left, right, target) =>
      "{condition.mnemonic} r{left}, r{right}, {word_text(target)}"
    :jump(target) => "jump {word_text(target)}"
    :call(target) => "call {word_text(target)}"
    :jump_via(register) => "jump r{register}"
    :call_via(register) => "call r{register}"
  }
}

// A small number is likely to be a count or an offset, and a large one an address or a mask.
fn word_text(word: u32) -> Text {
  if i16.of(i32.wrap(word)) is some(small) { "{small}" } else { "0x{word.hex(8)}" }
}

fn access_text(access: Access) -> Text {
  match access.offset {
    0 => "[r{access.base}]"
    offset if offset > 0 => "[r{access.base}+{offset}]"
    offset => "[r{access.base}{offset}]"
  }
}
