test "unpack accepts whole words, and rejects one that's cut short" {
  size = each(0..=18)
  bytes = List.filled(size, u8(121))
  if size % 6 == 0 {
    expect unpack(bytes) == List.filled(size / 6, Word.zero())
  } else {
    expect unpack(bytes) fails PackingError.incomplete_word(size / 6 * 6)
  }
}

test "unpack reports a bad byte first, even in a word that's cut short" {
  expect unpack(pack([Word(1)]) + [0, 243, 255]) fails :bad_byte(7)
}

test "the limits are the ones in the manual" {
  expect word_size == 30 and max_value == 102_945_566_047_324 and max_address == 3280

  sign = each(1, -1)
  expect Register.of(sign * 13) is not none and Register.of(sign * 14) is none
  expect Address.of(sign * 3280) is not none and Address.of(sign * 3281) is none
  expect Constant.of(sign * 1_743_392_200) is not none
  expect Constant.of(sign * 1_743_392_201) is none
}

test "each error says what went wrong, and where" {
  too_large = TooLarge { room: 2 }
  expect "{too_large}" == "the program is larger than the 2 words that are left in memory"
  expect "{PackingError.bad_byte(7)}" == "the byte at offset 7 encodes no group of five digits"
  expect "{PackingError.incomplete_word(6)}" == "the word at offset 6 has fewer than six bytes"
  expect "{Fault.bad_instruction(Word(5))}" == "the word +-- isn't an instruction"
  expect "{Fault.bad_address(3281)}" == "the address 3281 is outside memory"
}

test "the room that's left reads as English, for one word or for thousands" {
  (one_left, all_left) = (TooLarge { room: 1 }, TooLarge { room: 6561 })
  expect "{one_left}" == "the program is larger than the 1 word that's left in memory"
  expect "{all_left}" == "the program is larger than the 6,561 words that are left in memory"
}
