// Assembles a program from text, in two passes. The first gives every line its place, and the
// second turns each line into words.
import ./instruction { Address }
import ./layout { Layout }
import ./packing
import ./statement { Contents, Scope }
import ./syntax { Line, Mistake }
import ./word { Word }

pub type Program {
  pub readonly start: Address,

  // The packed words, to load at `start`.
  pub readonly bytes: List<u8>,

  // A label that follows the last word of memory is 3,281, which is no Address.
  pub readonly labels: Map<Text, Int>,

  // The line that each word came from.
  line_numbers: List<Int>,
}
  // It loads at its start.
  claim @bytes.size == 6 * @line_numbers.size and @start + @line_numbers.size <= 3281
  claim @bytes.all(byte => byte <= 242)

// The number of the line that an address came from, or none if it's outside the program.
pub fn Program.line_at(self, address: Int) -> Int? {
  claim (result is not none) == (@start <= address < @start + @bytes.size / 6)

  if not @start <= address < @start + @line_numbers.size { return none }
  @line_numbers[address - @start]
}

// Lines are numbered from 1.
pub data FaultyLine { number: Int, reason: Text }

FaultyLine is Shown {
  fn text(self) -> Text { "line {@number}: {@reason}" }
}

// Each faulty line once, in order.
pub data AssemblyError { lines: List<FaultyLine> }

AssemblyError is Shown {
  fn text(self) -> Text { @lines.map(line => "{line}").join("\n") }
}

pub fn assemble_text(text: Str, at: Address) -> Program fails AssemblyError {
  from_lines(syntax.lines(text), at)
}

fn from_lines(lines: [Line], at: Address) -> Program fails AssemblyError {
  proved require syntax.are_in_order(lines)
  claim if succeeds { result.start == at and result.has_size_of(lines) }
  claim if succeeds { result.has_labels_of(lines) }
  claim if succeeds { result.has_words_of(lines) }
  claim if succeeds { lines.all(line => not line.has_lone_cr) }
  claim if fails error { error.is_in_order() }
  claim if fails error {
    every line in error.lines { syntax.is_legible(line.reason) }
  }

  layout = Layout(lines, at)
  labels = layout.labels()
  var output = Output {}, faulty = List<FaultyLine>()
  for index, line in lines {
    // Only the lines that are done have been reported.
    invariant are_reports_before(faulty, lines, index)

    // Until one is faulty, they're all sound, and the output has just their words.
    invariant if faulty.is_empty() { are_sound_before(lines, index, layout, labels) }
    invariant if faulty.is_empty() { output.has_words_before(lines, index, layout, labels) }

    contents = assemble_line(line, index, layout, labels) catch problem {
      faulty.push(FaultyLine { number: line.number, reason: problem.reason })
      continue
    }

    // After a fault there will be no program, and what follows may not fit in memory.
    if faulty.is_empty() { output.add(contents, line.number) }
  }

  if not faulty.is_empty() { fail AssemblyError { lines: faulty } }
  Program {
    start: at,
    bytes: packing.pack(output.words),
    labels,
    line_numbers: output.line_numbers,
  }
}

// A line with several faults is reported for the first that's looked for here.
fn assemble_line(line: Line, index: Size, layout: Layout, labels: Map<Text, Int>) -> Contents
    fails Mistake {
  proved require index + 1 < layout.positions.size and statement.are_positions(labels)
  proved require if line.label is some(label) { layout.defines(label) }

  line.check_ending()
  if line.label is some(label) {
    syntax.check_label(label)
    layout.check_unique(label, line.number)
  }

  scope = Scope(labels, layout.positions[index + 1], layout.program_fits())
  contents = statement.contents(line, scope)
  layout.check_room(line, index)
  contents
}

// The words so far, and the line that each came from.
type Output { words: List<Word> = [], line_numbers: List<Int> = [] }

fn Output.add(edit self, contents: Contents, line_number: Int) {
  match contents {
    :words(words) => @words.extend(words)
    :zeros(count) => @words.grow_by(count, Word.zero())
  }

  @line_numbers.grow_to(@words.size, line_number)
}

// The rest is for proofs.

// Nothing is added to the lines' words.
spec fn Program.has_size_of(self, lines: [Line]) -> Bool {
  @bytes.size == 6 * (address_of(lines, @start, lines.size) - @start)
}

// Every label is at its line's address, and there are no others.
spec fn Program.has_labels_of(self, lines: [Line]) -> Bool {
  (every i in 0..lines.size {
    if lines[i].label is some(label) { @labels.get(label) == address_of(lines, @start, i) }
  })
    and every label, _ in @labels {
      any line in lines { line.label == label }
    }
}

// Each address holds its line's word, worked out from those labels, and is traced to that line.
spec fn Program.has_words_of(self, lines: [Line]) -> Bool {
  every i in 0..lines.size {
    every address in address_of(lines, @start, i)..address_of(lines, @start, i + 1) {
      @line_at(address) == lines[i].number
        and packing.packed_value(@bytes, address - @start) == value_in(
          lines[i],
          @labels,
          address_of(lines, @start, i + 1),
          address - address_of(lines, @start, i),
        )
    }
  }
}

// Where a line's words begin: after those of all the lines before it.
spec fn address_of(lines: [Line], at: Int, index: Int) -> Int {
  if 0 < index <= lines.size {
    address_of(lines, at, index - 1) + statement.size(lines[index - 1])
  } else {
    at
  }
}

// The value of one of a line's words, or none if the line is faulty or has no such word.
spec fn value_in(line: Line, labels: Map<Text, Int>, next: Int, index: Int) -> Int? {
  opaque

  if not (-3280 <= next <= 3281 and statement.are_positions(labels)) { return none }
  if statement.contents(line, Scope(labels, next, program_fits: true)) returns contents {
    contents.value_at(index)
  } else {
    none
  }
}

pub spec fn AssemblyError.is_in_order(self) -> Bool {
  @lines.size > 0 and every j in 0..@lines.size {
    @lines[j].number >= 1 and every i in 0..j { @lines[i].number < @lines[j].number }
  }
}

// These three describe the loop in `from_lines`, once the lines before `end` are done.

// The reports are in order and legible, and none is of a later line.
spec fn are_reports_before(faulty: [FaultyLine], lines: [Line], end: Int) -> Bool {
  (every j in 0..faulty.size {
    every i in 0..j { faulty[i].number < faulty[j].number }
  })
    and every each in faulty {
      syntax.is_legible(each.reason)
        and 0 < end <= lines.size
        and 1 <= each.number <= lines[end - 1].number
    }
}

// The lines fit in memory, so their positions are their true addresses. None has a lone CR, or a
// label that's at another line's address.
spec fn are_sound_before(lines: [Line], end: Int, layout: Layout, labels: Map<Text, Int>) -> Bool {
  0 <= end <= lines.size < layout.positions.size
    and layout.positions[end] <= 3281
    and (every i in 0..=end {
      layout.positions[i] == address_of(lines, layout.positions[0], i)
    })
    and (every i in 0..end { not lines[i].has_lone_cr })
    and every i in 0..end {
      if lines[i].label is some(label) { labels.get(label) == layout.positions[i] }
    }
}

// It has a word for each of the lines' addresses. They're only the right words if the whole program
// fits, since a line that refers past the end gets a stand-in value.
spec fn Output.has_words_before(
  self,
  lines: [Line],
  end: Int,
  layout: Layout,
  labels: Map<Text, Int>,
) -> Bool {
  positions = layout.positions
  0 <= end <= lines.size < positions.size
    and @words.size == positions[end] - positions[0]
    and @line_numbers.size == @words.size
    and if positions[lines.size] <= 3281 {
      every i in 0..end {
        every address in positions[i]..positions[i + 1] {
          @line_numbers.get(address - positions[0]) == lines[i].number
            and @words.get(address - positions[0]) is some(word)
            and word.value() == value_in(lines[i], labels, positions[i + 1], address - positions[i])
        }
      }
    }
}
