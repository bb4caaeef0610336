// Turns one statement into words, once the addresses of the labels are known.
import ./instruction {
  Address, Constant, Instruction, Operand, Register, max_address, max_constant,
}
import ./syntax { Expression, Line, Mistake, WrittenOperand, mistake }
import ./word { Word, max_value }

table Mnemonic    | operand_count: Size {
  halt            | 0
  set             | 2
  add             | 3
  add_with_carry  | 3
  read_carry      | 1
  compare         | 3
  multiply        | 3
  multiply_high   | 3
  shift           | 3
  min_digits      | 3
  max_digits      | 3
  add_digits      | 3
  multiply_digits | 3
  load            | 3
  store           | 3
  branch          | 4
  jump            | 1
  call            | 2
}

// Where a line's words begin or end. Just after the last address is still a true position, and
// `past_the_end` stands for all those after that.
pub type Position = Int where -max_address <= it <= past_the_end
pub const past_the_end = max_address + 2

// What the names on a line stand for.
pub type Scope { labels: read Map<Text, Int>, next: Position, program_fits: Bool }
  claim are_positions(@labels)

pub fn Scope.new(labels: Map<Text, Int>, next: Position, program_fits: Bool) -> Scope {
  proved require are_positions(labels)

  Scope { labels, next, program_fits }
}

// How many words a line takes. A faulty one takes what it most likely will when it's mended, and
// a `word` always takes one for each operand.
pub fn size(line: Line) -> Size {
  claim never panics
  claim terminates

  match line.name() {
    "" => 0
    "word" => line.operand_count()
    "space" => space_count(line) catch _ { 0 }
    else => 1
  }
}

// What a line puts in memory. A `space` is kept as a count, since it may be far too large to make.
pub type Contents = words(List<Word>) | zeros(Size)

pub fn contents(line: Line, scope: Scope) -> Contents fails Mistake {
  // The two passes agree on how many words a line has.
  claim if succeeds { result.size() == size(line) }
  claim if succeeds { (result is :zeros(_)) == (line.name() == "space") }

  match line.name() {
    "" => :words([])
    "word" => :words(scope.data_words(line))
    "space" => :zeros(space_count(line))
    else => :words([scope.instruction(line).encode()])
  }
}

fn Scope.data_words(self, line: Line) -> List<Word> fails Mistake {
  operands = line.operands()
  if operands.is_empty() { fail mistake("word", "takes one or more values") }

  List.filled_by(operands.size, index => {
    operand = operands[index]
    expression = syntax.expression(operand.text)
    word = Word.of(@value(expression)) else fail too_large(operand.text, "a word", max_value)
    if operands.get(index + 1) is some(after) { syntax.check_comma(operand, expression, after) }
    word
  })
}

fn space_count(line: Line) -> Size fails Mistake {
  text = exact_operands(line, 1)[0].text
  syntax.count(text) else fail mistake(text, "isn't a decimal count, from 0 up")
}

fn exact_operands(line: Line, count: Size) -> List<WrittenOperand> fails Mistake {
  claim if succeeds { result.size == count }

  operands = line.operands()
  if operands.size != count {
    fail mistake(line.name(), "takes {count.with_noun("operand")}, but has {operands.size}")
  }

  operands
}

fn Scope.instruction(self, line: Line) -> Instruction fails Mistake {
  mnemonic = Mnemonic.from_name(line.name())
    else fail mistake(line.name(), "isn't the name of an instruction, `word` or `space`")
  args = exact_operands(line, mnemonic.operand_count)
  match mnemonic {
    :halt => :halt
    :set => :set(register(args[0]), @operand(args[1]))
    :add => :add(register(args[0]), register(args[1]), @operand(args[2]))
    :add_with_carry => :add_with_carry(register(args[0]), register(args[1]), @operand(args[2]))
    :read_carry => :read_carry(register(args[0]))
    :compare => :compare(register(args[0]), register(args[1]), @operand(args[2]))
    :multiply => :multiply(register(args[0]), register(args[1]), @operand(args[2]))
    :multiply_high => :multiply_high(register(args[0]), register(args[1]), @operand(args[2]))
    :shift => :shift(register(args[0]), register(args[1]), @operand(args[2]))
    :min_digits => :min_digits(register(args[0]), register(args[1]), @operand(args[2]))
    :max_digits => :max_digits(register(args[0]), register(args[1]), @operand(args[2]))
    :add_digits => :add_digits(register(args[0]), register(args[1]), @operand(args[2]))
    :multiply_digits => :multiply_digits(register(args[0]), register(args[1]), @operand(args[2]))
    :load => :load(register(args[0]), register(args[1]), @operand(args[2]))
    :store => :store(register(args[0]), register(args[1]), @operand(args[2]))
    :branch => :branch(
      register(args[0]),
      @branch_address(args[1]),
      @branch_address(args[2]),
      @branch_address(args[3]),
    )
    :jump => :jump(@operand(args[0]))
    :call => :call(register(args[0]), @operand(args[1]))
  }
}

inline fn register(written: WrittenOperand) -> Register fails Mistake {
  syntax.register(written.text)
}

fn Scope.operand(self, written: WrittenOperand) -> Operand fails Mistake {
  text = written.text
  if syntax.is_like_register(text) { return :register(syntax.register(text)) }
  if text.strip_prefix("-") is some(rest) and syntax.is_like_register(rest) {
    return :negated(syntax.register(rest))
  }

  value = @value(syntax.expression(text))
  :constant(Constant.of(value) else fail too_large(text, "a constant", max_constant))
}

fn Scope.branch_address(self, written: WrittenOperand) -> Address fails Mistake {
  value = @value(syntax.expression(written.text))
  Address.of(value) else fail too_large(written.text, "a branch address", max_address)
}

fn too_large(text: Str, place: Str, limit: Size) -> Mistake {
  proved require syntax.is_legible(place)

  mistake(text, "doesn't fit in {place}, which is from -{limit} to {limit}")
}

fn Scope.value(self, expression: Expression) -> Int fails Mistake {
  (position, offset) = match expression {
    :decimal(number) | :ternary(number) => return number
    :next(offset) => (@next, offset)
    :label(name, offset) => {
      (@labels.get(name) else fail mistake(name, "isn't a label that any line defines"), offset)
    }
  }

  // A program that's too long is reported on one line, and gives no words. So a line that refers to
  // the part that doesn't fit gets a value that fits every place, and isn't blamed as well.
  if not @program_fits and position > max_address { return 0 }
  position + (offset else 0)
}

// The rest is for proofs.

pub spec fn are_positions(labels: Map<Text, Int>) -> Bool {
  every _, position in labels { -max_address <= position <= past_the_end }
}

pub spec fn Contents.size(self) -> Int {
  match self {
    :words(words) => words.size
    :zeros(count) => count
  }
}

// The value of one of its words, or none if it has no such word.
pub spec fn Contents.value_at(self, index: Int) -> Int? {
  match self {
    :words(words) => words.get(index)?.value()
    :zeros(count) => if 0 <= index < count { 0 } else { none }
  }
}
