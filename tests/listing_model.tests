// Lists generated programs with generated names, and compares that with a plain version.
import ternary { Instruction, Word, assemble_text, list, pack }

// With so few places and names, many coincide.
type Place = Int where -3 <= it <= 5
type Line = branch(Place, Place, Place) | jump(Place) | call(Place) | set(Place) | word(Place)

// In ASCII order.
const sound_names: List<Text> = [
  "Top", "_", "a", "a2", "at_0", "at_0_", "at_1", "at_2", "at_minus_1", "at_minus_1_", "halt", "z",
]

const unsound_names: List<Text> = ["", "1", "A B", "next", "r1"]
const all_names = sound_names + unsound_names

// An index into `all_names`.
type Choice = Int where 0 <= it < all_names.size

fn Line.encoded(self) -> Word {
  match self {
    :branch(minus, zero, plus) => Instruction.branch(1, minus, zero, plus).encode()
    :jump(target) => Instruction.jump(:constant(target)).encode()
    :call(target) => Instruction.call(1, :constant(target)).encode()
    :set(number) => Instruction.set(1, :constant(number)).encode()
    :word(number) => Word(number)
  }
}

fn Line.goes_to(self, address: Int) -> Bool {
  match self {
    :branch(minus, zero, plus) => minus == address or zero == address or plus == address
    :jump(target) | :call(target) => target == address
    else => false
  }
}

type Model { lines: List<Line>, at: Int, names: Map<Text, Int> }

fn Model.label(self, address: Int) -> Text? {
  if not @at <= address < @at + @lines.size { return none }
  if sound_names.first_where(name => @names.get(name) == address) is some(name) { return name }
  if not @lines.any(line => line.goes_to(address)) { return none }

  usual = "at_{address}".replace("-", "minus_")
  [usual, usual + "_", usual + "__"].first_where(label => not @names.has(label))
}

fn Model.target(self, address: Int) -> Text { @label(address) else "{address}" }

fn Model.listing(self) -> Text {
  var text = ""
  for index, line in @lines {
    if @label(@at + index) is some(label) { text.add("{label}: ") }
    text.add(match line {
      :branch(minus, zero, plus) => "branch r1, {@target(minus)}, {@target(zero)}, {@target(plus)}"
      :jump(target) => "jump {@target(target)}"
      :call(target) => "call r1, {@target(target)}"
      :set(number) => "set r1, {number}"
      :word(number) => if number == 0 { "halt" } else { "word {number}" }
    })

    text.add(" ; {@at + index}\n")
  }

  text
}

test "a listing with names, or none, is what the model gives" (
  lines: List<Line>,
  chosen: List<(Choice, Place)>,
) {
  at = each(-2, 0)
  bytes = pack(lines.map(line => line.encoded()))
  names = Map.of(chosen, ((choice, place)) => (all_names[choice], Int(place)))
  expect list(bytes, at, names) == Model { lines, at, names }.listing()
  expect list(bytes, at) == Model { lines, at, names: Map() }.listing()
}

test "whatever the names, a listing assembles to the same bytes, and moves no name" (
  lines: List<Line>,
  chosen: List<(Choice, Place)>,
  others: List<(Text, Place)>,
) {
  at = each(-2, 0)
  bytes = pack(lines.map(line => line.encoded()))
  var names = Map.of(chosen, ((choice, place)) => (all_names[choice], Int(place)))
  for (name, place) in others { names[name] = place }

  program = assemble_text(list(bytes, at, names), at)
  expect program.bytes == bytes
  for label, address in program.labels {
    if names.get(label) is some(own) { expect address == own }
  }
}

test "a line of a listing has at most 80 bytes and four times the longest name" (
  others: List<Instruction>,
) {
  widest = [Instruction.branch(-13, -3280, -3280, -3280).encode()]
  bytes = pack(widest + others.map(each => each.encode()))
  name = each("", "a".repeat(10_000), "at_minus_3280")
  names = Map<Text, Int>.of_pairs([(name, each(-3280, 5000))])
  for line in list(bytes, -3280, names).split_inclusive('\n') {
    expect line.size <= 80 + 4 * name.size
  }
}
