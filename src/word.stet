// A word of 30 balanced ternary digits, held as two bit masks. This file makes and reads words, and
// its parts have the rest.

part word/arithmetic, word/logic, word/numerals, word/groups, word/tables

import ./meaning { worth }
import ./wide { Wide }

pub const word_size = 30
pub const max_value = 102_945_566_047_324  // (3^30 - 1) / 2, in which every digit is one.

const all_digits: u32 = (1 << word_size) - 1

pub type Digit = Int where -1 <= it <= 1
pub type Value = Int where -max_value <= it <= max_value

// Bit i of `plus` is set if the digit that's worth 3^i is one, and bit i of `minus` if it's minus
// one.
pub type Word { pub readonly plus: u32, pub readonly minus: u32 }
  claim @plus & @minus == 0 and @plus <= all_digits and @minus <= all_digits

Word is Equal

pub fn Word.zero() -> Word { Word { plus: 0, minus: 0 } }

// Returns none if the masks overlap, or have a bit beyond the word's digits.
pub fn Word.from_masks(plus: u32, minus: u32) -> Word? {
  claim (result is not none) == (plus & minus == 0 and plus < 1 << 30 and minus < 1 << 30)
  claim if result is some(word) { word.plus == plus and word.minus == minus }

  if plus & minus != 0 or plus > all_digits or minus > all_digits { return none }
  Word { plus, minus }
}

// The word for a number that's known to fit. `Word(5)` is short for this.
pub fn Word.new(value: Value) -> Word {
  claim result.value() == value

  // Adding one to every digit gives an ordinary base-three number, which division can take apart.
  var rest = u64(value + max_value), numbers = [u8(0); groups_per_word]
  for group in 0..groups_per_word {
    numbers[group] = u8(rest % group_count)
    rest /= group_count
  }

  Word.from_groups(numbers)
}

// A quicker `Word(digit)`.
internal inline fn Word.from_digit(digit: Digit) -> Word {
  claim result.value() == digit

  Word { plus: u32(Int(digit > 0)), minus: u32(Int(digit < 0)) }
}

// Returns none if the number doesn't fit in a word.
pub fn Word.of(number: Int) -> Word? {
  claim (result is not none) == (-(3.power(30)) < 2 * number < 3.power(30))
  claim if result is some(word) { word.value() == number }

  Word(try Value.of(number))
}

pub fn Word.to_int(self) -> Int {
  claim result == @value()

  mask_value(@plus) - mask_value(@minus)
}

// Returns the digit that's worth 3^position.
pub fn Word.digit(self, position: Int) -> Digit {
  require 0 <= position < word_size
  claim @value_from(position) == result + 3 * @value_from(position + 1)

  // In each mask, the next position is a halving, which is how `worth` recurses.
  prove @plus >> (position + 1) == (@plus >> position) / 2 by bits
  prove @minus >> (position + 1) == (@minus >> position) / 2 by bits
  Int((@plus >> position) & 1) - Int((@minus >> position) & 1)
}

// Returns the highest nonzero digit, or 0 if there's none. That digit is in the larger mask.
pub fn Word.sign(self) -> Digit {
  claim every i in 0..30 {
    if @is_highest_nonzero(i) { result == @digit(i) }
  } by bits

  claim (result > 0) == (@value() > 0) and (result < 0) == (@value() < 0)

  prove if @plus > @minus { @value() > 0 } by { meaning.worth_rises(@minus, @plus) }
  prove if @plus < @minus { @value() < 0 } by { meaning.worth_rises(@plus, @minus) }
  Int(@plus > @minus) - Int(@plus < @minus)
}

// Returns the sign of the exact difference, even where that wouldn't fit in a word.
pub fn Word.compare(self, other: Word) -> Digit {
  claim (result > 0) == (@value() > other.value()) and (result < 0) == (@value() < other.value())

  higher = (@plus & ~other.plus) | (other.minus & ~@minus)
  lower = (other.plus & ~@plus) | (@minus & ~other.minus)
  proof meaning.highest_difference_decides(@plus, @minus, other.plus, other.minus)
  Int(higher > lower) - Int(higher < lower)
}

// Clears every digit but the lowest few.
internal inline fn Word.low_digits(self, count: Int) -> Word {
  require 0 <= count <= word_size

  mask = (u32(1) << count) - 1
  Word { plus: @plus & mask, minus: @minus & mask }
}

// These two convert to and from what the adder works on.
fn Word.widen(self) -> Wide { Wide(@plus, @minus) }

// Returns the 30 digits that begin at a position.
inline fn word_at(wide: Wide, position: Int) -> Word {
  Word {
    plus: u32.wrap(wide.plus >> position) & all_digits,
    minus: u32.wrap(wide.minus >> position) & all_digits,
  }
}

// The rest is for proofs.

// The number that the digits stand for. The claims below are in terms of this.
pub spec fn Word.value(self) -> Int { worth(@plus) - worth(@minus) }

// What the digits from a position up would be worth as a word of their own.
spec fn Word.value_from(self, position: Int) -> Int {
  if 0 <= position <= 30 { worth(@plus >> position) - worth(@minus >> position) } else { 0 }
}

spec fn Word.is_highest_nonzero(self, position: Int) -> Bool {
  0 <= position < 30 and (@plus | @minus) >> position == 1
}

pub proof fn value_is_in_range(word: Word) {
  claim -(3.power(30)) < 2 * word.value() < 3.power(30)

  meaning.worth_is_bounded(word.plus, 30)
  meaning.worth_is_bounded(word.minus, 30)
}

// Each number has just one word, so a claim that gives a word's value gives all its digits.
pub proof fn value_decides_digits(a: Word, b: Word) {
  claim if a.value() == b.value() { a == b }

  if a.value() == b.value() { meaning.masks_are_unique(a.plus, a.minus, b.plus, b.minus) }
}

// The digits from `start` up are a field of `size` digits, and the rest scaled up.
internal proof fn field_splits(word: Word, start: Int, size: Int) {
  require start >= 0, size >= 0, start + size <= 30

  spec field = word.shift_right(start).low_digits(size).value()
  claim word.shift_right(start).value()
    == field + 3.power(size) * word.shift_right(start + size).value()
  claim -(3.power(size)) < 2 * field < 3.power(size)

  upper = word.shift_right(start)
  prove word.shift_right(start + size).plus == upper.plus >> size by bits
  prove word.shift_right(start + size).minus == upper.minus >> size by bits
  meaning.worth_splits(upper.plus, size)
  meaning.worth_splits(upper.minus, size)
  meaning.worth_is_bounded(upper.low_digits(size).plus, size)
  meaning.worth_is_bounded(upper.low_digits(size).minus, size)
}
