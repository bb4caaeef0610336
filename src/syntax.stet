// Reads the text of a program: its lines, and the registers and values in them. README.md has the
// form. Nothing here knows an address.
import ./instruction { Register }
import ./word { Word }

// A line that has a label, a statement or a CR with no LF after it. Its parts are cut out and
// trimmed, but not yet checked.
pub data Line { number: Int, label: Str?, statement: Str, has_lone_cr: Bool = false }

// Why a line is faulty.
pub type Mistake { pub readonly reason: Text }
  claim is_legible(@reason)

// Each reason begins with the offending part.
pub fn mistake(part: Str, complaint: Str) -> Mistake {
  proved require is_legible(complaint)

  var reason = "`"
  for symbol in part.chars {
    if symbol is ' '..='~' | '\t' {
      reason.push_char(symbol)
    } else {
      reason.add("\\u\{{Int(symbol).hex(1)}}")
    }
  }

  reason.add("` {complaint}")
  Mistake { reason }
}

// Whether it has only spaces, tabs and visible ASCII, so that what's read is what's there.
pub spec fn is_legible(text: [u8]) -> Bool {
  every byte in text { byte == ' ' or byte == '\t' or 0x21 <= byte <= 0x7e }
}

const blanks = ascii_set(" \t")
const signs = ascii_set("+-")

// Leaves out comments, and the lines that have nothing else and no lone CR.
pub fn lines(text: Str) -> List<Line> {
  claim are_in_order(result)
  claim if result.all(line => not line.has_lone_cr) { has_lf_after_every_cr(text) }

  proof lines_keep_lone_crs(text)
  var found = List<Line>()
  wholes = text.lines()
  for index, whole in wholes {
    invariant are_in_order(found) and every line in found { line.number <= index }
    invariant if found.all(line => not line.has_lone_cr) {
      every i in 0..index { not wholes[i].has('\r') }
    }

    has_lone_cr = whole.has('\r')
    code = trim(whole.cut(';').0)
    if code.is_empty() and not has_lone_cr { continue }

    number = index + 1
    (before, after) = code.cut(':')
    found.push(match after {
      some(rest) => Line { number, label: trim(before), statement: trim(rest), has_lone_cr }
      none => Line { number, label: none, statement: code, has_lone_cr }
    })
  }

  found
}

pub spec fn are_in_order(found: [Line]) -> Bool {
  every j in 0..found.size {
    found[j].number >= 1 and every i in 0..j { found[i].number < found[j].number }
  }
}

pub spec fn has_lf_after_every_cr(text: [u8]) -> Bool {
  every i in 0..text.size {
    if text[i] == '\r' { i + 1 < text.size and text[i + 1] == '\n' }
  }
}

// Cutting a text into lines drops a CR only if an LF comes right after it.
proof fn lines_keep_lone_crs(text: [u8]) {
  decreases text.size
  claim if every line in text.line_list() { not line.has('\r') } { has_lf_after_every_cr(text) }

  end = text.find_or_end('\n')
  if end < text.size { lines_keep_lone_crs(text[end + 1..]) }
}

// An editor may show a new line at a lone CR, which a comment would swallow.
pub fn Line.check_ending(self) fails Mistake {
  if @has_lone_cr {
    fail mistake("\r", "has no LF after it, and lines must end in LF or CRLF")
  }
}

// The statement's name, which is empty if the line has only a label.
pub fn Line.name(self) -> Str { @statement.cut_in(blanks).0 }

// Empty operands count too, so `word 1,,2` has three.
pub fn Line.operand_count(self) -> Size {
  rest = @statement.cut_in(blanks).1 else return 0
  rest.split(',').count()
}

// An operand's text is trimmed, so it also says whether it had blanks on either side.
pub data WrittenOperand { text: Str, has_blank_before: Bool, has_blank_after: Bool }

pub fn Line.operands(self) -> List<WrittenOperand> fails Mistake {
  claim if succeeds { result.size == @operand_count() }

  rest = @statement.cut_in(blanks).1 else return []
  var operands = List<WrittenOperand>()
  operands.reserve(4)  // That's enough for any instruction, and growing the list is slow.
  for whole in rest.split(',') {
    start = whole.trim_start_chars(blanks)
    text = start.trim_end_chars(blanks)
    if text.is_empty() {
      fail mistake(@statement, "has a comma with no operand on one side")
    }

    (has_blank_before, has_blank_after) = (start.size < whole.size, text.size < start.size)
    operands.push(WrittenOperand { text, has_blank_before, has_blank_after })
  }

  operands
}

inline fn trim(text: Str) -> Str { text.trim_chars(blanks) }

// Refuses a comma that may be inside a number, as in `5,050`, which would otherwise be two values.
// `value` is what the operand before the comma was read as.
pub fn check_comma(before: WrittenOperand, value: Expression, after: WrittenOperand) fails Mistake {
  if before.has_blank_after or after.has_blank_before { return }
  if value.ends_in_decimal() and after.text.size == 3 and count(after.text) is not none {
    fail mistake(
      "{before.text},{after.text}",
      "could be one value or two, so leave the comma out or put a space after it",
    )
  }
}

pub fn is_label(text: Str) -> Bool { is_identifier(text) and not is_reserved(text) }

fn is_identifier(text: Str) -> Bool {
  first = text.get(0) else return false
  not first.is_digit() and text.bytes.all(byte => byte is 'a'..='z' | 'A'..='Z' | '0'..='9' | '_')
}

// A plain `r` is reserved because `r-1` would be both a register and a label with an offset.
fn is_reserved(text: Str) -> Bool {
  text == "next" or (text.strip_prefix("r") is some(rest) and rest.bytes.all(b => b.is_digit()))
}

pub fn check_label(text: Str) fails Mistake {
  if text.is_empty() { fail mistake(":", "has no label before it") }
  if not is_identifier(text) {
    fail mistake(
      text,
      "isn't a label, which is letters, digits and underscores with no digit first",
    )
  }

  if is_reserved(text) {
    fail mistake(text, "can't be a label, since `next` and names like registers' are reserved")
  }
}

// Reads decimal digits. A number above 2^56 is read as 2^56, and neither fits in any place.
pub fn count(text: Str) -> Size? { text.bytes.parse_size_clamped() }

fn decimal(text: Str) -> Int? {
  if text.strip_prefix("-") is some(digits) { -(try count(digits)) } else { try count(text) }
}

// Whether the text has a register's form, even if there's no such register.
pub fn is_like_register(text: Str) -> Bool { register_number(text) is not none }

fn register_number(text: Str) -> Int? { decimal(try text.strip_prefix("r")) }

pub fn register(text: Str) -> Register fails Mistake {
  if register_number(text) is some(number) and Register.of(number) is some(register) {
    return register
  }

  fail mistake(text, "isn't one of the registers, r-13 to r13")
}

// A value as it's written. The last two hold an offset if they have one, even if it's `+0`.
pub type Expression = decimal(Int) | ternary(Int) | label(Str, Offset?) | next(Offset?)

// A `count` with a sign.
pub type Offset = Int where -(1 << 56) <= it <= 1 << 56

fn Expression.ends_in_decimal(self) -> Bool {
  match self {
    :decimal(_) => true
    :ternary(_) => false
    :label(_, offset) | :next(offset) => offset is not none
  }
}

pub fn expression(text: Str) -> Expression fails Mistake {
  if decimal(text) is some(number) { return :decimal(number) }
  if text.strip_prefix("%") is some(digits) {
    word = Word.parse(digits) else fail mistake(text, "needs 1 to 30 of -, 0 and + after the %")
    return :ternary(word.to_int())
  }

  if is_like_register(text) { fail mistake(text, "is a register, but a value goes here") }
  if name_and_offset(text) is some((name, offset)) {
    if name == "next" { return :next(offset) }
    if is_label(name) { return :label(name, offset) }
  }

  fail mistake(text, "isn't a number, or a label or `next` with an optional offset")
}

fn name_and_offset(text: Str) -> (Str, Offset?)? {
  (name, after_sign) = text.cut_in(signs)
  digits = after_sign else return (name, none)
  distance = try count(trim(digits))
  (trim(name), if text[name.size] == '-' { -distance } else { distance })
}
