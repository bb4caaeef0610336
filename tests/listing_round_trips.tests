// Lists words of every kind, and assembles the listing again.
import random
import ternary { Address, Instruction, Word, assemble_text, list, pack }
import /src/plain { Digits, value_of }

fn expect_round_trip(words: [Word], at: Address) {
  bytes = pack(words)
  expect assemble_text(list(bytes, at), at).bytes == bytes
}

test "the listing of any instructions and data assembles to the same bytes" (
  instructions: List<Instruction>,
  values: List<Digits>,
) {
  words = instructions.map(each => each.encode()) + values.map(digits => Word(value_of(digits)))
  for at in [-3280, -1, 0, min(3281 - words.size, 3280)] { expect_round_trip(words, at) }
}

test "so does that of every opcode and mode, with spare fields set and at their limits" {
  var words = List<Word>()
  for opcode in -13..=13 {
    for (a, b) in [(0, 0), (-13, 0), (0, 1), (13, -2)] {
      for mode in -1..=1 {
        for number in [0, -1, 13, -14, 3280, -3280, 3281, 1_743_392_200, -1_743_392_200] {
          words.push(Word((((opcode * 27 + a) * 27 + b) * 3 + mode) * 3.pow(20) + number))
        }
      }
    }
  }

  expect_round_trip(words, each(-3280, -1, 3281 - words.size))
}

test "so does that of a memory that's full of branches" {
  var rng = random.new(1)
  words = List.filled_by(6561, index => {
    Instruction.branch(1, 3280 - index, rng.below(6561) - 3280, rng.below(6561) - 3280).encode()
  })

  expect_round_trip(words, -3280)
}
