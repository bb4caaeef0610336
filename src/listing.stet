// Lists packed words as text that assembles to the same words.
import ./instruction { Address, Constant, Instruction, Operand }
import ./machine { Machine, TooLarge }
import ./packing { PackingError }
import ./syntax
import ./word { Word, groups_per_word }

pub fn list(bytes: [u8], at: Address, names: Map<Text, Int>) -> Text fails PackingError | TooLarge {
  // A real load decides what's refused, so that the two can't differ.
  var machine = Machine.new()
  machine.load(bytes, at)
  end = at + bytes.size / groups_per_word

  labels = choose_labels(machine, at, end, names)
  var text = ""
  for address in at..end {
    if labels.get(address) is some(label) { text.add("{label}: ") }
    text.add("{statement(machine.read(address), labels)} ; {address}\n")
  }

  text
}

// The label of each line that has one, by its address.
type Labels = Map<Int, Text>

fn choose_labels(machine: Machine, at: Address, end: Int, names: Map<Text, Int>) -> Labels {
  proved require end <= 3281

  // Only the program's lines are labelled, and never with another address's name or one that
  // can't be a label.
  claim every address, label in result {
    at <= address < end
      and if names.get(label) is some(own) { own == address and syntax.is_label(label) }
  }

  claim uses_first_names(result, at, end, names)

  // Every target in the program has a label.
  claim every address in at..end {
    every target in at..end {
      if goes_to(machine.read(address), target) { result.has(target) }
    }
  }

  // A label is made up only for a target.
  claim every target, label in result {
    names.has(label) or any address in at..end { goes_to(machine.read(address), target) }
  }

  var labels = named_lines(at, end, names)
  for address in at..end {
    invariant every earlier in at..address {
      every target in at..end {
        if goes_to(machine.read(earlier), target) { labels.has(target) }
      }
    }

    instruction = Instruction.decode(machine.read(address)) else continue
    spec before = labels
    places = targets(instruction)
    for index, target in places {
      invariant every done in places[..index] {
        if at <= done < end { labels.has(done) }
      }

      invariant every labelled, _ in before { labels.has(labelled) }

      if at <= target < end and not labels.has(target) {
        labels[target] = made_up_label(target, names)
      }
    }
  }

  labels
}

fn named_lines(at: Address, end: Int, names: Map<Text, Int>) -> Labels {
  claim every address, label in result {
    at <= address < end and names.get(label) == address and syntax.is_label(label)
  }

  claim uses_first_names(result, at, end, names)

  var labels = Labels()
  for name, address in names {
    // A name that can't be a label wouldn't assemble, or would be read as something else.
    if not (at <= address < end and syntax.is_label(name)) { continue }
    if labels.get(address) is some(earlier) and earlier < name { continue }
    labels[address] = name
  }

  labels
}

// It gives way to every name, even one that isn't shown, so no name is seen at another's address.
fn made_up_label(address: Constant, names: Map<Text, Int>) -> Text {
  claim not names.has(result)

  var label = if address < 0 { "at_minus_{-address}" } else { "at_{address}" }
  while names.has(label) {
    decreases names.keys().count(name => name.size >= label.size)

    label.push('_')
  }

  label
}

// The addresses that an instruction names as places to go.
fn targets(instruction: Instruction) -> List<Int> {
  match instruction {
    :branch(_, minus, zero, plus) => [minus, zero, plus]
    :jump(:constant(target)) | :call(_, :constant(target)) => [target]
    else => []
  }
}

fn statement(word: Word, labels: Labels) -> Text {
  instruction = Instruction.decode(word) else return "word {word.to_int()}"
  match instruction {
    :halt => "halt"
    :set(a, x) => "set r{a}, {operand(x)}"
    :add(a, b, x) => "add r{a}, r{b}, {operand(x)}"
    :add_with_carry(a, b, x) => "add_with_carry r{a}, r{b}, {operand(x)}"
    :read_carry(a) => "read_carry r{a}"
    :compare(a, b, x) => "compare r{a}, r{b}, {operand(x)}"
    :multiply(a, b, x) => "multiply r{a}, r{b}, {operand(x)}"
    :multiply_high(a, b, x) => "multiply_high r{a}, r{b}, {operand(x)}"
    :shift(a, b, x) => "shift r{a}, r{b}, {operand(x)}"
    :min_digits(a, b, x) => "min_digits r{a}, r{b}, {operand(x)}"
    :max_digits(a, b, x) => "max_digits r{a}, r{b}, {operand(x)}"
    :add_digits(a, b, x) => "add_digits r{a}, r{b}, {operand(x)}"
    :multiply_digits(a, b, x) => "multiply_digits r{a}, r{b}, {operand(x)}"
    :load(a, b, x) => "load r{a}, r{b}, {operand(x)}"
    :store(a, b, x) => "store r{a}, r{b}, {operand(x)}"
    :branch(a, minus, zero, plus) => {
      "branch r{a}, {target_text(minus, labels)}, {target_text(zero, labels)}, {target_text(plus, labels)}"
    }
    :jump(x) => "jump {jump_operand(x, labels)}"
    :call(a, x) => "call r{a}, {jump_operand(x, labels)}"
  }
}

fn operand(x: Operand) -> Text {
  match x {
    :constant(number) => "{number}"
    :register(register) => "r{register}"
    :negated(register) => "-r{register}"
  }
}

// The x of a jump or a call, which is a target if it's a constant.
fn jump_operand(x: Operand, labels: Labels) -> Text {
  if x is :constant(address) { target_text(address, labels) } else { operand(x) }
}

fn target_text(address: Constant, labels: Labels) -> Text {
  if labels.get(address) is some(label) { label } else { "{address}" }
}

// The rest is for proofs.

// Whether each line that has names is labelled with the first of them in ASCII order.
spec fn uses_first_names(labels: Labels, at: Int, end: Int, names: Map<Text, Int>) -> Bool {
  every name, address in names {
    if at <= address < end and syntax.is_label(name) {
      labels.get(address) is some(label)
        and names.get(label) == address
        and syntax.is_label(label)
        and label <= name
    }
  }
}

spec fn goes_to(word: Word, address: Int) -> Bool {
  match Instruction.decode(word) {
    some(:branch(_, minus, zero, plus)) => address == minus or address == zero or address == plus
    some(:jump(:constant(target))) | some(:call(_, :constant(target))) => address == target
    else => false
  }
}
