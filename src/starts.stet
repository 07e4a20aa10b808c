// Where a run may begin, with or without the fence. The verifier has a rule of its own about masks.
import core/isa
import core/layout

pub fn can_start(code: [u8], address: u32) -> Bool {
  at = Int(address) - layout.code_start
  0 <= at < code.size and is_listed(code, at)
}

// Whether `list` shows an instruction here. Another's operands or filling may decode as one too.
fn is_listed(code: [u8], start: Size) -> Bool {
  require start < code.size

  var at = 0
  while at < start { at += isa.decode(code[at..])?.size() else 1 }
  at == start and isa.decode(code[at..]) is not none
}
