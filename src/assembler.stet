// Assembles a program from text, in two passes. The first gives every line its place, and the
// second turns each line into words.
import ./instruction { Address }
import ./layout { Layout }
import ./packing
import ./statement { Contents, Scope }
import ./syntax { Line, Mistake }
import ./word { Word }

pub type Program {
  pub readonly start: Address,

  // The packed words, to load at `start`.
  pub readonly bytes: List<u8>,

  // A label that follows the last word of memory is 3,281, which is no Address.
  pub readonly labels: Map<Text, Int>,

  // The line that each word came from.
  line_numbers: List<Int>,
}
  // It loads at its start.
  claim @bytes.size == 6 * @line_numbers.size and @start + @line_numbers.size <= 3281
  claim @bytes.all(byte => byte <= 242)

// The number of the line that an address came from, or none if it's outside the program.
pub fn Program.line_at(self, address: Int) -> Int? {
  claim (result is not none) == (@start <= address < @start + @bytes.size / 6)

  if not @start <= address < @start + @line_numbers.size { return none }
  @line_numbers[address - @start]
}

// Lines are numbered from 1.
pub data FaultyLine { number: Int, reason: Text }

FaultyLine is Shown {
  fn text(self) -> Text { "line {@number}: {@reason}" }
}

// Each faulty line once, in order.
pub data AssemblyError { lines: List<FaultyLine> }

AssemblyError is Shown {
  fn text(self) -> Text { @lines.map(line => "{line}").join("\n") }
}

pub fn assemble_text(text: Str, at: Address) -> Program fails AssemblyError {
  from_lines(syntax.lines(text), at)
}

fn from_lines(lines: [Line], at: Address) -> Program fails AssemblyError {
  proved require syntax.are_in_order(lines)

  // Nothing is added to the lines' words.
  claim if succeeds {
    result.start == at and result.bytes.size == 6 * (address_of(lines, at, lines.size) - at)
  }

  // Every label is at its line's address, and there are no others.
  claim if succeeds {
    every i in 0..lines.size {
      if lines[i].label is some(label) { result.labels.get(label) == address_of(lines, at, i) }
    }
  }

  claim if succeeds {
    every label, _ in result.labels {
      any line in lines { line.label == label }
    }
  }

  // Each address holds its line's word, worked out from those labels, and is traced to that line.
  claim if succeeds {
    every i in 0..lines.size {
      every address in address_of(lines, at, i)..address_of(lines, at, i + 1) {
        result.line_at(address) == lines[i].number
          and packing.packed_value(result.bytes, address - at) == value_in(
            lines[i],
            result.labels,
            address_of(lines, at, i + 1),
            address - address_of(lines, at, i),
          )
      }
    }
  }

  claim if succeeds { lines.all(line => not line.has_lone_cr) }
  claim if fails error { error.is_in_order() }
  claim if fails error {
    every line in error.lines { syntax.is_legible(line.reason) }
  }

  layout = Layout(lines, at)
  labels = layout.labels()
  var words = List<Word>(), line_numbers = List<Int>(), faulty = List<FaultyLine>()
  for index, line in lines {
    invariant every j in 0..faulty.size {
      every i in 0..j { faulty[i].number < faulty[j].number }
    }

    invariant every each in faulty { syntax.is_legible(each.reason) }
    invariant every each in faulty { index > 0 and 1 <= each.number <= lines[index - 1].number }
    invariant if faulty.is_empty() {
      every i in 0..index { not lines[i].has_lone_cr }
    }

    invariant if faulty.is_empty() {
      layout.positions[index] <= 3281
        and words.size == layout.positions[index] - at
        and line_numbers.size == words.size
    }

    invariant if faulty.is_empty() {
      every i in 0..=index { layout.positions[i] == address_of(lines, at, i) }
    }

    invariant if faulty.is_empty() {
      every i in 0..index {
        if lines[i].label is some(label) { labels.get(label) == layout.positions[i] }
      }
    }

    invariant if faulty.is_empty() and layout.positions[lines.size] <= 3281 {
      every i in 0..index {
        every address in layout.positions[i]..layout.positions[i + 1] {
          line_numbers[address - at] == lines[i].number
            and words[address - at].value()
              == value_in(lines[i], labels, layout.positions[i + 1], address - layout.positions[i])
        }
      }
    }

    contents = assemble_line(line, index, layout, labels) catch problem {
      faulty.push(FaultyLine { number: line.number, reason: problem.reason })
      continue
    }

    if faulty.is_empty() {
      match contents {
        :words(written) => words.extend(written)
        :zeros(count) => words.grow_by(count, Word.zero())
      }

      line_numbers.grow_to(words.size, line.number)
    }
  }

  if not faulty.is_empty() { fail AssemblyError { lines: faulty } }
  Program { start: at, bytes: packing.pack(words), labels, line_numbers }
}

// A line with several faults is reported for the first that's looked for here.
fn assemble_line(line: Line, index: Size, layout: Layout, labels: Map<Text, Int>) -> Contents
    fails Mistake {
  proved require index + 1 < layout.positions.size and statement.are_positions(labels)
  proved require if line.label is some(label) { layout.defines(label) }

  line.check_ending()
  if line.label is some(label) {
    syntax.check_label(label)
    layout.check_unique(label, line.number)
  }

  scope = Scope(labels, layout.positions[index + 1], layout.program_fits())
  contents = statement.contents(line, scope)
  layout.check_room(line, index)
  contents
}

// The rest is for proofs.

// Where a line's words begin: after those of all the lines before it.
spec fn address_of(lines: [Line], at: Int, index: Int) -> Int {
  if 0 < index <= lines.size {
    address_of(lines, at, index - 1) + statement.size(lines[index - 1])
  } else {
    at
  }
}

// The value of one of a line's words, or none if the line is faulty or has no such word.
spec fn value_in(line: Line, labels: Map<Text, Int>, next: Int, index: Int) -> Int? {
  opaque

  if not (-3280 <= next <= 3281 and statement.are_positions(labels)) { return none }
  if statement.contents(line, Scope(labels, next, program_fits: true)) returns contents {
    contents.value_at(index)
  } else {
    none
  }
}

pub spec fn AssemblyError.is_in_order(self) -> Bool {
  @lines.size > 0 and every j in 0..@lines.size {
    @lines[j].number >= 1 and every i in 0..j { @lines[i].number < @lines[j].number }
  }
}
