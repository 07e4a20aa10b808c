// Turns assembly text into code. It adds no masks and no padding of its own.
import core/isa { Access, Condition, Instruction, Operation, Register, Width }
import core/layout

pub table Problem  | message: Str {
  unknown_mnemonic | "there's no such instruction"
  wrong_operands   | "the instruction has the wrong number of operands"
  bad_register     | "expected a register, from r0 to r15"
  bad_number       | "expected a number"
  out_of_range     | "the number is out of range"
  bad_access       | "expected an address such as [r1+4]"
  bad_label        | "a label is made of letters, digits and _, and isn't a number or a register"
  repeated_label   | "the label is defined twice"
  unknown_label    | "there's no such label"
  too_large        | "the code doesn't fit in the plugin's code space"
}

pub data Mistake { line_number: Int, problem: Problem }

Mistake is Shown {
  fn text(self) -> Text { "line {@line_number}: {@problem.message}" }
}

// A line of source, without its comment. A line with no instruction has an empty mnemonic.
type Line { label: Str?, mnemonic: Str, operands: List<Str> }

// The address of each label. While `is_complete` is false, a name that's missing may come later.
type Labels { addresses: Map<Text, u32> = Map(), is_complete: Bool = false }

const blank = ascii_set(" \t")
const signs = ascii_set("+-")

pub fn assemble(source: Str) -> List<u8> {
  // No instruction's size depends on a label, so the first pass finds every label's address.
  var labels = Labels {}
  _ = assemble_pass(source, edit labels)
  labels.is_complete = true
  assemble_pass(source, edit labels)
}

fn assemble_pass(source: Str, edit labels: Labels) -> List<u8> {
  var code = List<u8>(), line_number = 0
  for part in source.lines() {
    // `lines` only splits at LF and CR LF, but a CR alone ends a line too.
    for text in part.split('\r') {
      line_number += 1
      add_line(edit code, edit labels, split_line(text)) catch problem {
        fail Mistake { line_number, problem }
      }
    }
  }

  code
}

fn split_line(text: Str) -> Line {
  statement = text.cut(';').0
  (label, rest): (Str?, Str) = match statement.cut(':') {
    (name, some(after)) => (name.trim(), after)
    (_, none) => (none, statement)
  }

  (mnemonic, operands) = rest.trim().cut_in(blank)
  Line {
    label,
    mnemonic,
    operands: if operands is some(list) { list.split(',').map(part => part.trim()) } else { [] },
  }
}

fn add_line(edit code: List<u8>, edit labels: Labels, line: Line) {
  if line.label is some(name) and not labels.is_complete {
    labels.define(name, u32(layout.code_start + code.size))
  }

  if line.mnemonic == "bytes" {
    if line.operands.is_empty() { fail Problem.wrong_operands }
    for operand in line.operands { code.push(u8(parse_number(operand, 0, 255))) }
  } else if not line.mnemonic.is_empty() {
    isa.encode(edit code, parse_instruction(line, labels))
  }

  if code.size > layout.max_code_size { fail Problem.too_large }
}

fn parse_instruction(line: Line, labels: Labels) -> Instruction {
  if Operation.all.first_where(each => each.mnemonic == line.mnemonic) is some(operation) {
    [to, left, right] = line.operands else fail Problem.wrong_operands
    return if is_register_name(right) {
      :compute(operation, parse_register(to), parse_register(left), parse_register(right))
    } else {
      :compute_with(operation, parse_register(to), parse_register(left), parse_word(right))
    }
  }

  if Condition.all.first_where(each => each.mnemonic == line.mnemonic) is some(condition) {
    [left, right, target] = line.operands else fail Problem.wrong_operands
    return :branch(condition, parse_register(left), parse_register(right), labels.target(target))
  }

  match (line.mnemonic, line.operands[..]) {
    ("trap", []) => :trap
    ("halt", []) => :halt
    ("pad", [size]) => :pad(parse_number(size, 1, 31))
    ("move", [to, from]) => :move(parse_register(to), parse_register(from))
    ("set", [to, value]) => :set(parse_register(to), parse_word(value))
    ("address", [to, target]) => :address(parse_register(to), labels.target(target))
    ("load8", [to, from]) => :load(parse_register(to), parse_access(from, :byte))
    ("load32", [to, from]) => :load(parse_register(to), parse_access(from, :word))
    ("store8", [to, from]) => :store(parse_access(to, :byte), parse_register(from))
    ("store32", [to, from]) => :store(parse_access(to, :word), parse_register(from))
    ("jump", [target]) if is_register_name(target) => :jump_via(parse_register(target))
    ("call", [target]) if is_register_name(target) => :call_via(parse_register(target))
    ("jump", [target]) => :jump(labels.target(target))
    ("call", [target]) => :call(labels.target(target))
    ("trap" | "halt" | "pad" | "move" | "set" | "address" | "jump" | "call", _) =>
      fail Problem.wrong_operands
    ("load8" | "load32" | "store8" | "store32", _) => fail Problem.wrong_operands
    else => fail Problem.unknown_mnemonic
  }
}

fn Labels.define(edit self, name: Str, address: u32) {
  if not is_label_name(name) { fail Problem.bad_label }
  if @addresses.has(name) { fail Problem.repeated_label }
  @addresses[name] = address
}

// A target is a label or an absolute address.
fn Labels.target(self, text: Str) -> u32 {
  if not is_label_name(text) { return parse_word(text) }
  if @addresses.get(text) is some(address) { return address }
  if @is_complete { fail Problem.unknown_label }
  0
}

fn is_label_name(text: Str) -> Bool {
  first = text.get(0) else return false
  not first.is_digit()
    and not is_register_name(text)
    and text.bytes.all(c => c.is_letter() or c.is_digit() or c == '_')
}

fn is_register_name(text: Str) -> Bool {
  text.strip_prefix("r") is some(digits) and digits.size > 0 and digits.bytes.all(c => c.is_digit())
}

fn parse_register(text: Str) -> Register {
  digits = text.strip_prefix("r") else fail Problem.bad_register
  digits.parse_digits_max(10, 15) else fail Problem.bad_register
}

fn parse_access(text: Str, width: Width) -> Access {
  inside = text.strip_prefix("[")?.strip_suffix("]") else fail Problem.bad_access
  sign_at = inside.find_in(signs) else inside.size
  base = parse_register(inside[..sign_at].trim())
  if sign_at == inside.size { return Access { width, base, offset: 0 } }

  digits = inside[sign_at + 1..].trim()
  offset = if inside[sign_at] == '+' {
    parse_number(digits, 0, 32_767)
  } else {
    -parse_number(digits, 0, 32_768)
  }

  Access { width, base, offset: i16(offset) }
}

// A negative number stands for its two's complement.
fn parse_word(text: Str) -> u32 { u32.wrap(parse_number(text, -0x8000_0000, 0xffff_ffff)) }

// Reads a decimal or hexadecimal number, which may have a minus sign.
fn parse_number(text: Str, low: Int, high: Int) -> Int {
  claim if succeeds { low <= result <= high }

  magnitude = text.trim_prefix("-")
  (digits, radix) = if magnitude.strip_prefix("0x") is some(hex) {
    (hex, 16)
  } else {
    (magnitude, 10)
  }

  if digits.is_empty() or digits.bytes.any(c => c.to_digit(radix) is none) {
    fail Problem.bad_number
  }

  size = digits.parse_digits(radix) else fail Problem.out_of_range
  number = if text.starts_with("-") { -size } else { size }
  if not (low <= number <= high) { fail Problem.out_of_range }
  number
}
