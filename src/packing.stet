// Words as bytes. A word is six bytes, lowest digits first, and each byte is the value of five
// digits plus 121. There's no header and no checksum.
import ./word { Word, group_count, groups_per_word }

pub type PackingError =
  | bad_byte(Size)         // The offset of the first byte that's above 242.
  | incomplete_word(Size)  // The offset of a last word that has fewer than six bytes.

PackingError is Shown {
  fn text(self) -> Text {
    match self {
      :bad_byte(offset) => "the byte at offset {offset} encodes no group of five digits"
      :incomplete_word(offset) => "the word at offset {offset} has fewer than six bytes"
    }
  }
}

pub fn pack(words: [Word]) -> List<u8> {
  var bytes = List<u8>()
  bytes.reserve(words.size * groups_per_word)
  for word in words { bytes.extend(word.groups()) }
  bytes
}

pub fn unpack(bytes: [u8]) -> List<Word> fails PackingError {
  claim fails == (bytes.any(byte => byte > 242) or bytes.size % 6 != 0)
  claim if fails error { is_first_error(error, bytes) }
  claim if succeeds { result.size * 6 == bytes.size }

  if bytes.find_where(byte => byte >= group_count) is some(offset) { fail :bad_byte(offset) }
  spare = bytes.size % groups_per_word
  if spare > 0 { fail :incomplete_word(bytes.size - spare) }

  List.filled_by(bytes.size / groups_per_word, index => {
    start = index * groups_per_word
    Word.from_groups(bytes[start..start + groups_per_word])
  })
}

// Whether this is the error to report: the first bad byte, or else a word that's cut short.
pub spec fn is_first_error(error: PackingError, bytes: [u8]) -> Bool {
  match error {
    :bad_byte(offset) => {
      offset < bytes.size and bytes[offset] > 242 and every i in 0..offset { bytes[i] <= 242 }
    }
    :incomplete_word(offset) => {
      offset % 6 == 0 and 0 < bytes.size - offset < 6 and bytes.all(byte => byte <= 242)
    }
  }
}
