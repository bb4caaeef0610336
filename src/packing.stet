// Words as bytes. A word is six bytes, lowest digits first, and each byte is the value of five
// digits plus 121. There's no header and no checksum.
import ./word { Word, group_count, groups_per_word, groups_value }

pub type PackingError =
  | bad_byte(Size)         // The offset of the first byte that's above 242.
  | incomplete_word(Size)  // The offset of a last word that has fewer than six bytes.

PackingError is Shown {
  fn text(self) -> Text {
    match self {
      :bad_byte(offset) => "the byte at offset {offset} encodes no group of five digits"
      :incomplete_word(offset) => "the word at offset {offset} has fewer than six bytes"
    }
  }
}

// What the word at an index stands for, as the format defines it.
pub spec fn packed_value(bytes: [u8], index: Int) -> Int {
  if index < 0 or 6 * index + 6 > bytes.size { return 0 }
  groups_value(bytes[6 * index..6 * index + 6], 0)
}

// Whether the bytes are valid, and stand for just these words.
pub spec fn encodes(bytes: [u8], words: [Word]) -> Bool {
  bytes.size == 6 * words.size
    and bytes.all(byte => byte <= 242)
    and every i in 0..words.size { words[i].value() == packed_value(bytes, i) }
}

pub fn pack(words: [Word]) -> List<u8> {
  claim encodes(result, words)

  var bytes = List<u8>()
  bytes.reserve(words.size * groups_per_word)
  for word in words { bytes.extend(word.groups()) }
  bytes
}

pub fn unpack(bytes: [u8]) -> List<Word> fails PackingError {
  claim fails == (bytes.any(byte => byte > 242) or bytes.size % 6 != 0)
  claim if fails error { is_first_error(error, bytes) }
  claim if succeeds { encodes(bytes, result) }

  if bytes.find_where(byte => byte >= group_count) is some(offset) { fail :bad_byte(offset) }
  spare = bytes.size % groups_per_word
  if spare > 0 { fail :incomplete_word(bytes.size - spare) }

  List.filled_by(bytes.size / groups_per_word, index => {
    start = index * groups_per_word
    Word.from_groups(bytes[start..start + groups_per_word])
  })
}

// Whether this is the error to report: the first bad byte, or else a word that's cut short.
pub spec fn is_first_error(error: PackingError, bytes: [u8]) -> Bool {
  match error {
    :bad_byte(offset) => {
      offset < bytes.size and bytes[offset] > 242 and every i in 0..offset { bytes[i] <= 242 }
    }
    :incomplete_word(offset) => {
      offset % 6 == 0 and 0 < bytes.size - offset < 6 and bytes.all(byte => byte <= 242)
    }
  }
}
