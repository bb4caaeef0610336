// Combines the digits of two words in pairs, each position by itself.
part of word

// The lower of each pair of digits. If minus one is false and zero is unknown, this is "and".
pub fn Word.min_digits(self, other: Word) -> Word {
  claim every i in 0..30 { result.digit(i) == min(@digit(i), other.digit(i)) } by bits

  Word { plus: @plus & other.plus, minus: @minus | other.minus }
}

// The higher of each pair of digits, which is "or".
pub fn Word.max_digits(self, other: Word) -> Word {
  claim every i in 0..30 { result.digit(i) == max(@digit(i), other.digit(i)) } by bits

  Word { plus: @plus | other.plus, minus: @minus & other.minus }
}

// The sum of each pair of digits, with no carries, so one and one make minus one.
pub fn Word.add_digits(self, other: Word) -> Word {
  claim every i in 0..30 { @digit(i) + other.digit(i) - result.digit(i) is -3 | 0 | 3 } by bits

  word_at(@widen().add_digits(other.widen()), 0)
}

// The product of each pair of digits. As a mask, `other` keeps, clears or negates each digit.
pub fn Word.multiply_digits(self, other: Word) -> Word {
  claim every i in 0..30 { result.digit(i) == @digit(i) * other.digit(i) } by bits

  Word {
    plus: (@plus & other.plus) | (@minus & other.minus),
    minus: (@plus & other.minus) | (@minus & other.plus),
  }
}
