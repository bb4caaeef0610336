// Lists packed words as text that assembles to the same words.
import ./instruction { Address, Constant, Instruction, Operand }
import ./machine { Machine, TooLarge }
import ./packing { PackingError }
import ./word { Word, groups_per_word }

pub fn list(bytes: [u8], at: Address) -> Text fails PackingError | TooLarge {
  // A real load decides what's refused, so that the two can't differ.
  var machine = Machine.new()
  machine.load(bytes, at)
  end = at + bytes.size / groups_per_word

  var labelled = Set<Int>()
  for address in at..end {
    instruction = Instruction.decode(machine.read(address)) else continue
    for target in targets(instruction) {
      if at <= target < end { labelled.add(target) }
    }
  }

  var text = ""
  for address in at..end {
    if labelled.has(address) { text.add("{label(address)}: ") }
    text.add("{statement(machine.read(address), labelled)} ; {address}\n")
  }

  text
}

// The addresses that an instruction names as places to go.
fn targets(instruction: Instruction) -> List<Int> {
  match instruction {
    :branch(_, minus, zero, plus) => [minus, zero, plus]
    :jump(:constant(target)) | :call(_, :constant(target)) => [target]
    else => []
  }
}

fn statement(word: Word, labelled: Set<Int>) -> Text {
  instruction = Instruction.decode(word) else return "word {word.to_int()}"
  match instruction {
    :halt => "halt"
    :set(a, x) => "set r{a}, {operand(x)}"
    :add(a, b, x) => "add r{a}, r{b}, {operand(x)}"
    :add_with_carry(a, b, x) => "add_with_carry r{a}, r{b}, {operand(x)}"
    :read_carry(a) => "read_carry r{a}"
    :compare(a, b, x) => "compare r{a}, r{b}, {operand(x)}"
    :multiply(a, b, x) => "multiply r{a}, r{b}, {operand(x)}"
    :multiply_high(a, b, x) => "multiply_high r{a}, r{b}, {operand(x)}"
    :shift(a, b, x) => "shift r{a}, r{b}, {operand(x)}"
    :min_digits(a, b, x) => "min_digits r{a}, r{b}, {operand(x)}"
    :max_digits(a, b, x) => "max_digits r{a}, r{b}, {operand(x)}"
    :add_digits(a, b, x) => "add_digits r{a}, r{b}, {operand(x)}"
    :multiply_digits(a, b, x) => "multiply_digits r{a}, r{b}, {operand(x)}"
    :load(a, b, x) => "load r{a}, r{b}, {operand(x)}"
    :store(a, b, x) => "store r{a}, r{b}, {operand(x)}"
    :branch(a, minus, zero, plus) => {
      "branch r{a}, {target_text(minus, labelled)}, {target_text(zero, labelled)}, {target_text(plus, labelled)}"
    }
    :jump(x) => "jump {destination(x, labelled)}"
    :call(a, x) => "call r{a}, {destination(x, labelled)}"
  }
}

fn operand(x: Operand) -> Text {
  match x {
    :constant(number) => "{number}"
    :register(register) => "r{register}"
    :negated(register) => "-r{register}"
  }
}

fn destination(x: Operand, labelled: Set<Int>) -> Text {
  if x is :constant(address) { target_text(address, labelled) } else { operand(x) }
}

fn target_text(address: Constant, labelled: Set<Int>) -> Text {
  if labelled.has(address) { label(address) } else { "{address}" }
}

fn label(address: Constant) -> Text {
  if address < 0 { "at_minus_{-address}" } else { "at_{address}" }
}
