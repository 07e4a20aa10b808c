fn encoded(instructions: [Instruction]) -> List<u8> {
  var code = List<u8>()
  for instruction in instructions { isa.encode(edit code, instruction) }
  code
}

test "labels may be used before or after they're defined" {
  source = """
    start: call end  ; a comment: with, punctuation
    back:
      bne r1, r2, back

      address r3, start
    end:
    """

  expect assemble(source)
    == encoded([:call(0x1000_0011), :branch(:unequal, 1, 2, 0x1000_0005), :address(3, 0x1000_0000)])
}

test "an operand's form picks the instruction" {
  expect assemble("add r1, r2, r3") == encoded([:compute(:add, 1, 2, 3)])
  expect assemble("add\tr1,r2,-1\r\n") == encoded([:compute_with(:add, 1, 2, 0xffff_ffff)])
  expect assemble("jump r14") == encoded([:jump_via(14)])
  expect assemble("jump 0x20") == encoded([:jump(0x20)])
  expect assemble("load8 r1, [r2]")
    == encoded([:load(1, Access { width: :byte, base: 2, offset: 0 })])
  expect assemble("store32 [ r2 - 0x8000 ], r1")
    == encoded([:store(Access { width: :word, base: 2, offset: -32_768 }, 1)])
  expect assemble("bytes 0xff, 7") == [0xff, 7]
  expect assemble("") == []
}

fn problem_in(source: Str) -> Problem? {
  _ = assemble(source) catch mistake { return mistake.problem }
  none
}

test "each mistake is named" {
  expect problem_in("fly r1") == :unknown_mnemonic
  expect problem_in(each("halt r1", "add r1, r2", "beq r1", "load8 r1", "bytes")) == :wrong_operands
  expect problem_in(each("move r1, r16", "move r1, 5", "add r1, r1, r16", "jump r99"))
    == :bad_register
  expect problem_in(each("set r1, x", "set r1,", "set r1, 0x", "set r1, --1")) == :bad_number
  expect problem_in(
    each("set r1, 0x100000000", "set r1, -2147483649", "set r1, 99999999999999999999")
  ) == :out_of_range
  expect problem_in(each("pad 0", "pad 32", "bytes 256", "load8 r1, [r1+32768]")) == :out_of_range
  expect problem_in(each("load8 r1, r2", "load8 r1, [r2")) == :bad_access
  expect problem_in(each(":", "r1:", "9lives:", "a b:", "é:")) == :bad_label
  expect problem_in("a:\na:") == :repeated_label
  expect problem_in("jump nowhere") == :unknown_label
}

test "a mistake has its line's number" {
  expect assemble("halt\n\njump nowhere") fails Mistake { line_number: 3, .. }
  expect assemble("halt\r\r\n\n\r\rfly") fails Mistake { line_number: 6, .. }
}

test "any text is assembled or refused, without a panic" (mnemonic: u8, operands: Text) {
  mnemonics = ["", "add", "beq", "set", "load8", "store32", "jump", "pad", "bytes"]
  _ = problem_in("{mnemonics[mnemonic % 9]} {operands}")
}

table Sample | text: Str {
  empty      | ""
  comment    | "; a comment"
  commented  | "set r1, 1 ; a comment"
  plain      | "halt"
  label      | "here:"
  jump       | " jump here "
  wrong      | "fly"
}

table Ending | text: Str {
  lf         | "\n"
  cr         | "\r"
  cr_lf      | "\r\n"
}

type Assembled = plugin(List<u8>) | refused(Mistake)

fn outcome_of(source: Str) -> Assembled {
  :plugin(assemble(source) catch mistake { return :refused(mistake) })
}

test "a source gives the same plugin, or the same mistake, whichever way its lines end" (
  lines: List<(Sample, Ending)>,
  last: Sample,
) {
  var mixed = copy each("", "\u{feff}"), plain = ""
  for (line, ending) in lines {
    mixed.add(line.text)

    // An LF straight after a CR would be part of that ending, and not one of its own.
    mixed.add(if ending is :lf and mixed.ends_with("\r") { "\r\n" } else { ending.text })
    plain.add("{line.text}\n")
  }

  expect outcome_of(mixed + last.text) == outcome_of(plain + last.text)
}
