// The assembler's first pass, which gives every line and every label its place.
import ./instruction { Address, max_address }
import ./statement { Position, past_the_end }
import ./syntax { Line, Mistake, mistake }

pub type Layout {
  // Where each line begins, and then where the last one ends.
  pub readonly positions: List<Position>,

  // Each label's first definition.
  definitions: Map<Str, Definition>,
}

data Definition { position: Position, line_number: Int }

// Faulty lines get their places too, so that the second pass can judge every other line.
pub fn Layout.new(lines: [Line], at: Address) -> Layout {
  claim result.places(lines, at)

  var layout = Layout { positions: [at], definitions: Map() }
  for index, line in lines {
    position = layout.positions[index]
    if line.label is some(label) and not layout.definitions.has(label) {
      layout.definitions[label] = Definition { position, line_number: line.number }
    }

    layout.positions.push(min(position + statement.size(line), past_the_end))
  }

  layout
}

// Each label's position, in the order that they're defined.
pub fn Layout.labels(self) -> Map<Text, Int> {
  claim @has_labels(result)

  var labels = Map<Text, Int>()
  labels.reserve(@definitions.size)
  for label, definition in @definitions { labels[label] = definition.position }
  labels
}

pub fn Layout.program_fits(self) -> Bool { @positions.last() != past_the_end }

// Refuses a label that an earlier line has defined.
pub fn Layout.check_unique(self, label: Str, line_number: Int) fails Mistake {
  proved require @defines(label)

  first = @definitions[label].line_number
  if first != line_number { fail mistake(label, "is already defined, on line {first}") }
}

// Refuses the line that passes the last address, and none of those after it.
pub fn Layout.check_room(self, line: Line, index: Size) fails Mistake {
  proved require index + 1 < @positions.size

  if @positions[index] != past_the_end and @positions[index + 1] == past_the_end {
    fail mistake(line.statement, "doesn't fit in memory, whose last address is {max_address}")
  }
}

// The rest is for proofs.

pub spec fn Layout.defines(self, label: Str) -> Bool { @definitions.has(label) }

// Whether each line follows the one before it, and each label is defined by a line that has it.
pub spec fn Layout.places(self, lines: [Line], at: Int) -> Bool {
  @positions.size == lines.size + 1
    and @positions[0] == at
    and (every i in 0..lines.size {
      @positions[i + 1] == min(@positions[i] + statement.size(lines[i]), past_the_end)
    })
    and (every j in 0..=lines.size {
      every i in 0..=j { @positions[i] <= @positions[j] }
    })
    and (every line in lines {
      if line.label is some(label) { @defines(label) }
    })
    and every label, definition in @definitions {
      any i in 0..lines.size {
        lines[i].label == label
          and definition.position == @positions[i]
          and definition.line_number == lines[i].number
      }
    }
}

// Whether these are just its labels, each at its definition's position.
pub spec fn Layout.has_labels(self, labels: Map<Text, Int>) -> Bool {
  (every label, definition in @definitions { labels.get(label) == definition.position })
    and every label, position in labels { @definitions.get(label)?.position == position }
}
