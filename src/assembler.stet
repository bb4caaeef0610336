// Assembles a program from text, in two passes. The first gives every line its place, and the
// second turns each line into words.
import ./instruction { Address, max_address }
import ./packing
import ./statement { Position, Scope, past_the_end }
import ./syntax { Line, Mistake, mistake }
import ./word { Word }

pub type Program {
  pub readonly start: Address,

  // The packed words, to load at `start`.
  pub readonly bytes: List<u8>,

  // A label that follows the last word of memory is 3,281, which is no Address.
  pub readonly labels: Map<Text, Int>,

  // The line that each word came from.
  line_numbers: List<Int>,
}

// The number of the line that an address came from, or none if it's outside the program.
pub fn Program.line_at(self, address: Int) -> Int? {
  if not @start <= address < @start + @line_numbers.size { return none }
  @line_numbers[address - @start]
}

// Lines are numbered from 1.
pub data FaultyLine { number: Int, reason: Text }

FaultyLine is Shown {
  fn text(self) -> Text { "line {@number}: {@reason}" }
}

// Each faulty line once, in order.
pub data AssemblyError { lines: List<FaultyLine> }

AssemblyError is Shown {
  fn text(self) -> Text { @lines.map(line => "{line}").join("\n") }
}

pub fn assemble(text: Str, at: Address) -> Program fails AssemblyError {
  lines = syntax.lines(text)
  layout = Layout(lines, at)

  var words = List<Word>(), line_numbers = List<Int>(), faulty = List<FaultyLine>()
  for index, line in lines {
    written = layout.words(line, index) catch problem {
      faulty.push(FaultyLine { number: line.number, reason: problem.reason })
      continue
    }

    if faulty.is_empty() {
      count = layout.positions[index + 1] - at
      words.extend(written)
      words.grow_to(count, Word.zero())  // These are the zeros of a `space`.
      line_numbers.grow_to(count, line.number)
    }
  }

  if not faulty.is_empty() { fail AssemblyError { lines: faulty } }
  Program { start: at, bytes: packing.pack(words), labels: layout.labels, line_numbers }
}

type Layout {
  // Where each line begins, and then where the last one ends.
  positions: List<Position>,

  // Each label's first definition.
  labels: Map<Text, Int>,
  label_lines: Map<Text, Int>,
}

fn Layout.new(lines: [Line], at: Address) -> Layout {
  var layout = Layout { positions: [at], labels: Map(), label_lines: Map() }
  for index, line in lines {
    start = layout.positions[index]
    if line.label is some(label) and not layout.labels.has(label) {
      layout.labels[label] = start
      layout.label_lines[label] = line.number
    }

    layout.positions.push(min(start + statement.size(line), past_the_end))
  }

  layout
}

// What `statement.words` gives for a line, if its label is sound and it has room too.
fn Layout.words(self, line: Line, index: Size) -> List<Word> fails Mistake {
  if line.label is some(label) {
    syntax.check_label(label)
    first = @label_lines[label]
    if first != line.number { fail mistake(label, "is already defined, on line {first}") }
  }

  (start, next) = (@positions[index], @positions[index + 1])
  program_fits = @positions.last() != past_the_end
  words = statement.words(line, Scope { labels: @labels, next, program_fits })
  if start != past_the_end and next == past_the_end {
    fail mistake(line.statement, "doesn't fit in memory, whose last address is {max_address}")
  }

  words
}
