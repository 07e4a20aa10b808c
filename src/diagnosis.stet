// Works out what went wrong in a run, and puts it in words.
import core/isa
import core/layout
import ./checks { Form }
import ./listing
import ./rewriter
import ./studio { Outcome }

// A plugin before rewriting, and which of its forms was run.
pub data Original { code: List<u8>, form: Form }

// Says what went wrong in a run, or returns none if the plugin halted and did no harm.
pub fn trouble(code: [u8], original: Original?, outcome: Outcome, drawing: [u8]) -> Text? {
  var overwritten = 0
  for at, byte in outcome.machine.memory.drawing { overwritten += Int(byte != drawing[at]) }
  if overwritten > 0 {
    return "it overwrote {overwritten.with_noun("byte", "bytes")} of the open drawing"
  }

  cause = match outcome.stop {
    some(:halted) => return none
    some(:trapped) => match checks.stray_at(code, outcome.machine) {
      some(:store(address)) => "stray store to {address.hex(8)}"
      some(:jump(target)) => "stray jump to {target.hex(8)}"
      none => "it reached a trap"
    }
    some(:bad_instruction) => "this isn't an instruction"
    some(:left_code_space) => "this is outside its code space"
    some(:bad_load(address)) => "it can't load from {address.hex(8)}"
    some(:bad_store(address)) => "it can't store to {address.hex(8)}"
    none => "it used up its {outcome.steps.with_noun("step", "steps")}"
  }

  pc = outcome.machine.pc
  place = if original is some(it) { "\n{place_in(it, pc)}" } else { "" }
  "stopped at {pc.hex(8)}: {cause}{place}"
}

// Says which of the original's instructions an address in its rewritten form belongs to.
pub fn place_in(original: Original, address: u32) -> Text {
  offset =
    rewriter.CodeOffset.of(Int(address) - layout.code_start) else return "outside the original"
  origin = rewriter.origin_of(original.code, original.form, offset) catch _ {
    panic("form_of has rewritten this code")
  }

  at = origin else return "past the end of the original"
  instruction = isa.decode(original.code[at..]) else panic("an origin is an instruction")
  "in the original at {listing.address_text(at)}: {listing.instruction_text(instruction)}"
}
