import ./plain { Digits, largest, value_of, word_of }

test "the format, worked by hand" {
  expect pack([]) == [] and unpack([]) == []
  expect pack([Word(5 - 243)]) == [126, 120, 121, 121, 121, 121]
  expect pack([Word(-largest), Word(largest)]) == [0, 0, 0, 0, 0, 0, 242, 242, 242, 242, 242, 242]
}

test "each byte is five digits, and unpacks to them" (rows: List<Digits>) {
  words = rows.map(digits => word_of(digits))
  bytes = pack(words)
  expect bytes.size == 6 * rows.size
  for offset, byte in bytes {
    start = offset % 6 * 5
    expect Int(byte) == value_of(rows[offset / 6][start..start + 5]) + 121
  }

  expect unpack(bytes) == words
}

test "every byte, at every offset of two words" {
  for offset in 0..12 {
    for byte in 0..=255 {
      var bytes = List.filled(12, u8(121))
      bytes[offset] = u8(byte)
      if byte > 242 {
        expect unpack(bytes) fails PackingError.bad_byte(offset)
      } else {
        expect unpack(bytes)[offset / 6].to_int() == (byte - 121) * 243.pow(offset % 6)
        expect pack(unpack(bytes)) == bytes
      }
    }
  }
}

test "a word that's cut short is refused" {
  expect unpack(List.filled(each(7..12), u8(121))) fails :incomplete_word(6)
}

test "the first problem is the one that's reported" {
  expect unpack([0, 243, 255]) fails :bad_byte(1)
}
