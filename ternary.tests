test "unpack accepts whole words, and rejects one that's cut short" {
  size = each(0..=18)
  bytes = List.filled(size, u8(121))
  if size % 6 == 0 {
    expect unpack(bytes) == List.filled(size / 6, Word.zero())
  } else {
    expect unpack(bytes) fails PackingError.incomplete_word(size / 6 * 6)
  }
}

test "unpack reports a bad byte first, even in a word that's cut short" {
  expect unpack(pack([Word(1)]) + [0, 243, 255]) fails :bad_byte(7)
}
