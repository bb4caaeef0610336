import ./plain { Digits, word_of }

// The fields are separated by spaces.
fn written(fields: Str) -> Word { Word.parse(fields.replace(" ", "")) else panic("not a word") }

test "each instruction's word, worked by hand" {
  two = Operand.register(2)
  cases: List<(Instruction, Text)> = [
    (:halt, "000 000 000 0 00000000000000000000"),
    (:set(13, :constant(-max_constant)), "00+ +++ 000 0 --------------------"),
    (:add(1, -13, :negated(5)), "0+- 00+ --- - 00000000000000000+--"),
    (:add_with_carry(1, 3, two), "0+0 00+ 0+0 + 000000000000000000+-"),
    (:read_carry(-1), "0++ 00- 000 0 00000000000000000000"),
    (:compare(1, 3, two), "+-- 00+ 0+0 + 000000000000000000+-"),
    (:multiply(1, 3, two), "+-0 00+ 0+0 + 000000000000000000+-"),
    (:multiply_high(1, 3, two), "+-+ 00+ 0+0 + 000000000000000000+-"),
    (:shift(1, 3, two), "+0- 00+ 0+0 + 000000000000000000+-"),
    (:min_digits(1, 3, two), "+00 00+ 0+0 + 000000000000000000+-"),
    (:max_digits(1, 3, two), "+0+ 00+ 0+0 + 000000000000000000+-"),
    (:add_digits(1, 3, two), "++- 00+ 0+0 + 000000000000000000+-"),
    (:multiply_digits(1, 3, two), "++0 00+ 0+0 + 000000000000000000+-"),
    (:load(1, 3, two), "00- 00+ 0+0 + 000000000000000000+-"),
    (:store(1, 3, two), "0-+ 00+ 0+0 + 000000000000000000+-"),
    (:branch(1, -3280, 2, 3280), "0-0 00+ -------- 000000+- ++++++++"),
    (:jump(two), "0-- 000 000 + 000000000000000000+-"),
    (:call(1, two), "-++ 00+ 000 + 000000000000000000+-"),
  ]

  for (instruction, fields) in cases {
    expect instruction.encode() == written(fields)
    expect Instruction.decode(written(fields)) == instruction
  }
}

test "decoding undoes encoding" (instruction: Instruction) {
  expect Instruction.decode(instruction.encode()) == instruction
}

test "no two words are the same instruction" (digits: Digits) {
  word = word_of(digits)
  if Instruction.decode(word) is some(instruction) { expect instruction.encode() == word }
}

test "spare opcodes, spare fields and registers beyond 13 are refused" {
  var accepted = 0
  for opcode in -13..=13 {
    for a in 0..=1 {
      for b in 0..=1 {
        for mode in -1..=1 {
          for number in [0, -13, 14] {
            word = Word((((opcode * 27 + a) * 27 + b) * 3 + mode) * 3.pow(20) + number)
            instruction = Instruction.decode(word) else continue
            expect instruction.encode() == word
            accepted += 1
          }
        }
      }
    }
  }

  // Seven of the nine operands are valid. Twelve opcodes use a, b and x, two use a and x, and then
  // come jump, branch, read_carry and halt.
  expect accepted == 12 * 4 * 7 + 2 * 2 * 7 + 7 + 36 + 2 + 1
}
