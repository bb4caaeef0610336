// Writes generated programs as text, and compares what's assembled with what they were made from.
import ternary { Instruction, Machine, Word, assemble_text }
import /src/plain { Digits, largest, value_of }

// With only three labels, many are repeated and many are missing.
type Name = a1 | halt | r1x
type Offset = Int where -3 <= it <= 3
type Width = Int where 1 <= it <= 4
type Value = decimal(Int) | padded(i16, Width) | digits(Digits) | label(Name, Offset) | next(Offset)
type Comma = bare | blank_before | blank_after
type Count = Int where 0 <= it <= 4

type Statement =
  | nothing
  | set(Value)
  | branch(Value)
  | word(Value, Count)
  | pair(Value, Comma, Value)
  | space(Count)
  | unknown

data Line {
  label: Name?,
  statement: Statement,
  is_spaced: Bool,
  ends_in_crlf: Bool,
  has_lone_cr: Bool = false,
}

fn Value.written(self, gap: Str) -> Text {
  (name, offset) = match self {
    :decimal(number) => return "{number}"
    :padded(number, width) => return Int(number).zero_pad(width)
    :digits(digits) => return "%" + digits.reversed().map(d => ["-", "0", "+"][d + 1]).join("")
    :label(label, offset) => (label.name, offset)
    :next(offset) => ("next", offset)
  }

  if offset == 0 { return name }
  [name, if offset < 0 { "-" } else { "+" }, "{offset.abs()}"].join(gap)
}

fn Value.is_decimal_or_has_offset(self) -> Bool {
  match self {
    :decimal(_) | :padded(_, _) => true
    :digits(_) => false
    :label(_, offset) | :next(offset) => offset != 0
  }
}

fn Value.is_three_digits(self) -> Bool {
  match self {
    :decimal(number) => 100 <= number <= 999
    :padded(number, width) => number >= 0 and max("{number}".size, width) == 3
    :digits(_) | :label(_, _) | :next(_) => false
  }
}

fn Line.written(self) -> Text {
  gap = if @is_spaced { " \t" } else { "" }
  label = if @label is some(name) { "{name.name}{gap}:" } else { "" }
  statement = match @statement {
    :nothing => ""
    :set(value) => "set {gap}r-1{gap},{gap}{value.written(gap)}"
    :branch(value) => "branch r2,0,{gap}{value.written(gap)}{gap},1"
    :word(value, ones) => "word\t{value.written(gap)}" + "{gap},{gap}1".repeat(ones)
    :pair(first, comma, second) => {
      between = match comma {
        :bare => ","
        :blank_before => " ,"
        :blank_after => ",\t"
      }

      "word {first.written(gap)}{between}{second.written(gap)}"
    }
    :space(count) => "space {gap}{count}"
    :unknown => "nop"
  }

  comment = if @is_spaced { "; a: word 1, é" } else { "" }
  hidden = if @has_lone_cr { ";\rhalt" } else { "" }
  ["", label, statement, comment].join(gap) + hidden + if @ends_in_crlf { "\r\n" } else { "\n" }
}

fn Line.size(self) -> Int {
  match @statement {
    :nothing => 0
    :word(_, ones) => 1 + ones
    :pair(_, _, _) => 2
    :space(count) => count
    else => 1
  }
}

type Model { lines: List<Line>, at: Int }

fn Model.address(self, index: Int) -> Int { @at + @lines[..index].sum(line => line.size()) }

fn Model.definition(self, name: Name) -> Int? { @lines.find_where(line => line.label == name) }

// Returns none if the value is undefined, or beyond the limit.
fn Model.value(self, value: Value, index: Int, limit: Int) -> Int? {
  (address, offset) = match value {
    :decimal(number) => (0, number)
    :padded(number, _) => (0, Int(number))
    :digits(digits) => (0, value_of(digits))
    :label(name, offset) => (@address(try @definition(name)), Int(offset))
    :next(offset) => (@address(index + 1), Int(offset))
  }

  if address > 3280 and @address(@lines.size) > 3281 { return 0 }
  if -limit <= address + offset <= limit { address + offset } else { none }
}

// Returns none if the line is faulty.
fn Model.words(self, index: Int) -> List<Word>? {
  line = @lines[index]
  if line.has_lone_cr { return none }
  if line.label is some(name) and @definition(name) != index { return none }
  if @address(index) <= 3281 < @address(index + 1) { return none }
  match line.statement {
    :nothing => List<Word>()
    :set(x) => [Instruction.set(-1, :constant(try @value(x, index, 1_743_392_200))).encode()]
    :branch(x) => [Instruction.branch(2, 0, try @value(x, index, 3280), 1).encode()]
    :word(x, ones) => [Word(try @value(x, index, largest))] + List.filled(ones, Word(1))
    :pair(x, comma, y) => {
      if comma == :bare and x.is_decimal_or_has_offset() and y.is_three_digits() { return none }
      [Word(try @value(x, index, largest)), Word(try @value(y, index, largest))]
    }
    :space(count) => List.filled(count, Word.zero())
    :unknown => none
  }
}

fn Model.faulty(self) -> List<Int> {
  List.filled_by(@lines.size, index => index).filter(index => @words(index) is none)
}

fn expect_to_follow(model: Model) {
  text = model.lines.map(line => line.written()).join("")
  program = assemble_text(text, model.at) catch error {
    expect not error.lines.is_empty()
    expect error.lines.map(line => line.number - 1) == model.faulty()
    return
  }

  var machine = Machine.new()
  machine.load(program.bytes, model.at)
  expect program.bytes.size == 6 * (model.address(model.lines.size) - model.at)
  expect program.labels.size == model.lines.count(line => line.label is not none)
  for index, line in model.lines {
    start = model.address(index)
    if line.label is some(name) { expect program.labels[name.name] == start }
    for offset, word in (model.words(index) else panic("line {index + 1} is faulty")) {
      expect machine.read(start + offset) == word
      expect program.line_at(start + offset) == index + 1
    }
  }
}

test "text gives the words, labels and faults that the model does" (lines: List<Line>) {
  var model = Model { lines, at: each(-3280, -2, 3270, 3280) }
  expect_to_follow(model)

  // A lone CR hides its line's other faults.
  for edit line in model.lines { line.has_lone_cr = false }
  expect_to_follow(model)

  // Few generated programs are sound, so take out faulty lines until what's left is.
  while model.faulty().first() is some(index) {
    model.lines.remove(index)
    expect_to_follow(model)
  }
}

test "so does each kind of value, on each side of each kind of comma" {
  values: List<Value> = [
    :decimal(0),
    :decimal(-5),
    :decimal(99),
    :decimal(-99),
    :decimal(100),
    :decimal(-100),
    :decimal(999),
    :decimal(1000),
    :padded(0, 3),
    :padded(50, 3),
    :padded(50, 4),
    :digits([0; 30]),
    :digits([1; 30]),
    :label(:r1x, 0),
    :label(:r1x, 1),
    :label(:r1x, -1),
    :label(:a1, 0),
    :next(0),
    :next(-1),
  ]

  is_spaced = each(false, true)
  comma = each(Comma.all)
  for first in values {
    for second in values {
      lines = [
        Line {
          label: :r1x,
          statement: :pair(first, comma, second),
          is_spaced,
          ends_in_crlf: false,
        },
        Line { label: :a1, statement: :nothing, is_spaced, ends_in_crlf: false },
      ]

      expect_to_follow(Model { lines, at: 0 })
    }
  }
}

test "a number is never split at its commas, and leaving them out mends it" (digits: Digits) {
  number = value_of(digits) / 1000.pow(each(0..4))
  for (before, after) in [("", ""), ("7, ", " ,8"), ("t,", ",t"), ("%0,t + ", " ; a comment")] {
    if before.has('+') and number < 0 { continue }
    meant = assemble_text("t: word {before}{number}{after}")
    program = assemble_text("t: word {before}{number.with_commas()}{after}") catch error {
      expect number.abs() >= 1000 and error.lines.size == 1
      continue
    }

    expect program.bytes == meant.bytes
  }
}
