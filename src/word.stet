// A word of 30 balanced ternary digits, held as two bit masks.

import ./meaning { worth }
import ./wide { Wide }

pub const word_size = 30
pub const max_value = 102_945_566_047_324  // (3^30 - 1) / 2, in which every digit is one.

const all_digits: u32 = (1 << word_size) - 1

pub type Digit = Int where -1 <= it <= 1
pub type Value = Int where -max_value <= it <= max_value

// Bit i of `plus` is set if the digit that's worth 3^i is one, and bit i of `minus` if it's minus
// one.
pub type Word { pub readonly plus: u32, pub readonly minus: u32 }
  claim @plus & @minus == 0 and @plus <= all_digits and @minus <= all_digits

Word is Equal

// The number that the digits stand for. The claims below are in terms of this.
pub spec fn Word.value(self) -> Int { worth(@plus) - worth(@minus) }

pub proof fn value_is_in_range(word: Word) {
  claim -(3.power(30)) < 2 * word.value() < 3.power(30)

  meaning.worth_is_bounded(word.plus, 30)
  meaning.worth_is_bounded(word.minus, 30)
}

// Each number has just one word, so a claim that gives a word's value gives all its digits.
pub proof fn value_decides_digits(a: Word, b: Word) {
  claim if a.value() == b.value() { a == b }

  if a.value() == b.value() { meaning.masks_are_unique(a.plus, a.minus, b.plus, b.minus) }
}

pub fn Word.zero() -> Word { Word { plus: 0, minus: 0 } }

// Returns none if the masks overlap, or have a bit beyond the word's digits.
pub fn Word.from_masks(plus: u32, minus: u32) -> Word? {
  claim (result is not none) == (plus & minus == 0 and plus < 1 << 30 and minus < 1 << 30)
  claim if result is some(word) { word.plus == plus and word.minus == minus }

  if plus & minus != 0 or plus > all_digits or minus > all_digits { return none }
  Word { plus, minus }
}

// The word for a number that's known to fit. `Word(5)` is short for this.
pub fn Word.new(value: Value) -> Word {
  claim result.value() == value

  // Adding one to every digit gives an ordinary base-three number, which division can take apart.
  var rest = u64(value + max_value), numbers = [u8(0); groups_per_word]
  for group in 0..groups_per_word {
    numbers[group] = u8(rest % group_count)
    rest /= group_count
  }

  Word.from_groups(numbers)
}

// A quicker `Word(digit)`.
internal inline fn Word.from_digit(digit: Digit) -> Word {
  claim result.value() == digit

  Word { plus: u32(Int(digit > 0)), minus: u32(Int(digit < 0)) }
}

// Returns none if the number doesn't fit in a word.
pub fn Word.of(number: Int) -> Word? {
  claim (result is not none) == (-(3.power(30)) < 2 * number < 3.power(30))
  claim if result is some(word) { word.value() == number }

  Word(try Value.of(number))
}

pub fn Word.to_int(self) -> Int {
  claim result == @value()

  mask_value(@plus) - mask_value(@minus)
}

// Returns the digit that's worth 3^position.
pub fn Word.digit(self, position: Int) -> Digit {
  require 0 <= position < word_size
  claim @value_from(position) == result + 3 * @value_from(position + 1)

  // In each mask, the next position is a halving, which is how `worth` recurses.
  prove @plus >> (position + 1) == (@plus >> position) / 2 by bits
  prove @minus >> (position + 1) == (@minus >> position) / 2 by bits
  Int((@plus >> position) & 1) - Int((@minus >> position) & 1)
}

pub fn Word.negate(self) -> Word {
  claim result.value() == -@value()
  claim never panics

  Word { plus: @minus, minus: @plus }
}

// Returns the highest nonzero digit, or 0 if there's none. That digit is in the larger mask.
pub fn Word.sign(self) -> Digit {
  claim every i in 0..30 {
    if @is_highest_nonzero(i) { result == @digit(i) }
  } by bits

  claim (result > 0) == (@value() > 0) and (result < 0) == (@value() < 0)

  prove if @plus > @minus { @value() > 0 } by { meaning.worth_rises(@minus, @plus) }
  prove if @plus < @minus { @value() < 0 } by { meaning.worth_rises(@plus, @minus) }
  Int(@plus > @minus) - Int(@plus < @minus)
}

spec fn Word.is_highest_nonzero(self, position: Int) -> Bool {
  0 <= position < 30 and (@plus | @minus) >> position == 1
}

// Returns the sign of the exact difference, even where that wouldn't fit in a word.
pub fn Word.compare(self, other: Word) -> Digit {
  claim (result > 0) == (@value() > other.value()) and (result < 0) == (@value() < other.value())

  higher = (@plus & ~other.plus) | (other.minus & ~@minus)
  lower = (other.plus & ~@plus) | (@minus & ~other.minus)
  proof meaning.highest_difference_decides(@plus, @minus, other.plus, other.minus)
  Int(higher > lower) - Int(higher < lower)
}

// The exact sum is `word + carry * 3^30`.
pub data Sum { word: Word, carry: Digit }

pub fn Word.add(self, other: Word, carry: Digit = 0) -> Sum {
  claim result.word.value() + result.carry * 3.power(30) == @value() + other.value() + carry

  total = @widen().add(other.widen(), carry)
  prove total.fits_in(31) by bits
  proof meaning.worth_splits(total.plus, 30)
  proof meaning.worth_splits(total.minus, 30)
  Sum { word: word_at(total, 0), carry: word_at(total, word_size).digit(0) }
}

pub fn Word.subtract(self, other: Word) -> Sum {
  claim result.word.value() + result.carry * 3.power(30) == @value() - other.value()

  @add(other.negate())
}

// The exact product is `low + high * 3^30`.
pub data Product { low: Word, high: Word }

pub fn Word.multiply(self, other: Word) -> Product {
  claim result.low.value() + result.high.value() * 3.power(30) == @value() * other.value()

  // Each nonzero digit of the multiplier takes an addition, so use the word that has fewer.
  is_sparser = (@plus | @minus).count_ones() < (other.plus | other.minus).count_ones()
  (dense, sparse) = if is_sparser { (other, self) } else { (self, other) }
  total = dense.widen().multiply(sparse.widen())
  proof meaning.worth_splits(total.plus, 30)
  proof meaning.worth_splits(total.minus, 30)
  Product { low: word_at(total, 0), high: word_at(total, word_size) }
}

// Multiplies by 3^places, and loses the digits that leave the word.
pub fn Word.shift_left(self, places: Int) -> Word {
  require places >= 0
  claim (@value() * 3.power(places) - result.value()) % 3.power(30) == 0

  if places >= word_size {
    proof power_of_sum(3, 30, places - 30)
    return Word.zero()
  }

  proof shift_loses_high_bits(@plus, places)
  proof shift_loses_high_bits(@minus, places)
  Word { plus: (@plus <<% places) & all_digits, minus: (@minus <<% places) & all_digits }
}

proof fn shift_loses_high_bits(mask: u32, places: Int) {
  require mask <= all_digits, 0 <= places < 30
  claim worth(mask) * 3.power(places)
    == worth((mask <<% places) & all_digits) + 3.power(30) * worth(mask >> (30 - places))

  shifted = u64(mask) <<% places
  meaning.shift_scales(mask, places)
  meaning.worth_splits(shifted, 30)
  prove shifted / (1 << 30) == mask >> (30 - places) by bits
}

// Returns the nearest integer to the value divided by 3^places. The digits that are dropped add up
// to less than a half, so there's nothing to round, and never a tie.
pub fn Word.shift_right(self, places: Int) -> Word {
  require places >= 0
  claim 2 * (@value() - result.value() * 3.power(places)) < 3.power(places)
  claim 2 * (result.value() * 3.power(places) - @value()) < 3.power(places)

  proof meaning.worth_splits(@plus, places)
  proof meaning.worth_splits(@minus, places)
  proof meaning.worth_is_bounded(Int(@plus) % (1 << places), places)
  proof meaning.worth_is_bounded(Int(@minus) % (1 << places), places)
  if places >= word_size { return Word.zero() }
  Word { plus: @plus >> places, minus: @minus >> places }
}

// Clears every digit but the lowest few.
internal inline fn Word.low_digits(self, count: Int) -> Word {
  require 0 <= count <= word_size

  mask = (u32(1) << count) - 1
  Word { plus: @plus & mask, minus: @minus & mask }
}

// The digits from `start` up are a field of `size` digits, and the rest scaled up.
internal proof fn field_splits(word: Word, start: Int, size: Int) {
  require start >= 0, size >= 0, start + size <= 30

  spec field = word.shift_right(start).low_digits(size).value()
  claim word.shift_right(start).value()
    == field + 3.power(size) * word.shift_right(start + size).value()
  claim -(3.power(size)) < 2 * field < 3.power(size)

  upper = word.shift_right(start)
  prove word.shift_right(start + size).plus == upper.plus >> size by bits
  prove word.shift_right(start + size).minus == upper.minus >> size by bits
  meaning.worth_splits(upper.plus, size)
  meaning.worth_splits(upper.minus, size)
  meaning.worth_is_bounded(upper.low_digits(size).plus, size)
  meaning.worth_is_bounded(upper.low_digits(size).minus, size)
}

// The lower of each pair of digits. If minus one is false and zero is unknown, this is "and".
pub fn Word.min_digits(self, other: Word) -> Word {
  claim every i in 0..30 { result.digit(i) == min(@digit(i), other.digit(i)) } by bits

  Word { plus: @plus & other.plus, minus: @minus | other.minus }
}

// The higher of each pair of digits, which is "or".
pub fn Word.max_digits(self, other: Word) -> Word {
  claim every i in 0..30 { result.digit(i) == max(@digit(i), other.digit(i)) } by bits

  Word { plus: @plus | other.plus, minus: @minus & other.minus }
}

// The sum of each pair of digits, with no carries, so one and one make minus one.
pub fn Word.add_digits(self, other: Word) -> Word {
  claim every i in 0..30 { @digit(i) + other.digit(i) - result.digit(i) is -3 | 0 | 3 } by bits

  word_at(@widen().add_digits(other.widen()), 0)
}

// The product of each pair of digits. As a mask, `other` keeps, clears or negates each digit.
pub fn Word.multiply_digits(self, other: Word) -> Word {
  claim every i in 0..30 { result.digit(i) == @digit(i) * other.digit(i) } by bits

  Word {
    plus: (@plus & other.plus) | (@minus & other.minus),
    minus: (@plus & other.minus) | (@minus & other.plus),
  }
}

fn Word.widen(self) -> Wide { Wide(@plus, @minus) }

// Returns the 30 digits that begin at a position.
inline fn word_at(wide: Wide, position: Int) -> Word {
  Word {
    plus: u32.wrap(wide.plus >> position) & all_digits,
    minus: u32.wrap(wide.minus >> position) & all_digits,
  }
}

// A word prints as its digits, highest first and without leading zeros, so 5 is "+--".
Word is Shown {
  fn text(self) -> Text {
    claim is_numeral(result.bytes) and numeral_value(result.bytes) == @value()
    claim result.size == 1 or result[0] != '0'

    var text = ""
    for position in reverse 0..word_size {
      // The text is a numeral for the digits that are done, or is empty while they're all zero.
      invariant numeral_value(text.bytes) == @value_from(position)
      invariant position == 0 or text.is_empty() or text[0] != '0'

      digit = @digit(position)
      if digit == 0 and text.is_empty() and position > 0 { continue }
      text.push(if digit < 0 { '-' } else if digit > 0 { '+' } else { '0' })
    }

    text
  }
}

// Reads what a word prints as. Returns none unless the text is 1 to 30 of "-", "0" and "+".
pub fn Word.parse(text: Str) -> Word? {
  claim (result is not none) == is_numeral(text.bytes)
  claim if result is some(word) { word.value() == numeral_value(text.bytes) }

  if text.is_empty() or text.size > word_size { return none }
  var plus = u32(0), minus = u32(0)
  for done, symbol in text.bytes {
    // The masks hold the symbols that are done, and nothing above them.
    invariant worth(plus) - worth(minus) == numeral_value(text.bytes[..done])
    invariant plus & minus == 0 and (plus | minus) >> done == 0

    if symbol is not '-' | '0' | '+' { return none }
    plus = (plus <<% 1) | u32(Int(symbol == '+'))
    minus = (minus <<% 1) | u32(Int(symbol == '-'))
  }

  Word.from_masks(plus, minus)
}

spec fn is_numeral(symbols: [u8]) -> Bool {
  1 <= symbols.size <= 30 and every symbol in symbols { symbol is '-' | '0' | '+' }
}

// What a numeral is worth, with its highest digit first.
spec fn numeral_value(symbols: [u8]) -> Int {
  last = symbols.last() else return 0
  3 * numeral_value(symbols[..symbols.size - 1]) + Int(last == '+') - Int(last == '-')
}

// Digits are converted and packed in groups of five. A group's number is its value plus 121.
const group_size = 5
pub const group_count = 243
pub const groups_per_word = word_size / group_size

// The numbers of a word's groups, lowest first.
internal inline fn Word.groups(self) -> [u8; groups_per_word] {
  claim every number in result { number < group_count }
  claim groups_value(result, 0) == @value()

  var numbers = [u8(0); groups_per_word]
  for group in 0..groups_per_word { numbers[group] = @group_at(group * group_size) }
  numbers
}

// The number of the five digits that begin at a position.
inline fn Word.group_at(self, position: Int) -> u8 {
  proved require 0 <= position <= word_size - group_size
  claim result < group_count
  claim @value_from(position) == result - 121 + 243 * @value_from(position + 5)

  plus = (@plus >> position) & 0b11111
  minus = (@minus >> position) & 0b11111
  proof ten_bit_values_are_right()
  prove @plus >> (position + 5) == (@plus >> position) / 32 by bits
  prove @minus >> (position + 5) == (@minus >> position) / 32 by bits
  proof meaning.worth_splits(@plus >> position, group_size)
  proof meaning.worth_splits(@minus >> position, group_size)
  u8(Int(ten_bit_values[plus]) - ten_bit_values[minus] + group_count / 2)
}

// What the digits from a position up would be worth as a word of their own.
spec fn Word.value_from(self, position: Int) -> Int {
  if 0 <= position <= 30 { worth(@plus >> position) - worth(@minus >> position) } else { 0 }
}

internal inline fn Word.from_groups(numbers: [u8]) -> Word {
  require numbers.size == groups_per_word, numbers.all(number => number < group_count)
  claim result.value() == groups_value(numbers, 0)

  var word = Word.zero()
  for group in reverse 0..groups_per_word {
    // The word holds the groups that are done, and has room for the rest.
    invariant word.value() == groups_value(numbers, group)
    invariant (word.plus | word.minus) >> (word_size - group * group_size) == 0

    word = word.append_group(numbers[group])
  }

  word
}

// What the groups are worth, from one of them up.
internal spec fn groups_value(numbers: [u8], from: Int) -> Int {
  decreases numbers.size - from

  if 0 <= from < numbers.size {
    numbers[from] - 121 + 243 * groups_value(numbers, from + 1)
  } else {
    0
  }
}

// Moves the digits up to make room for a group below them.
inline fn Word.append_group(self, number: u8) -> Word {
  require number < group_count
  claim if (@plus | @minus) >> 25 == 0 { result.value() == 243 * @value() + number - 121 }
  claim (result.plus | result.minus) >> 5 <= (@plus | @minus)

  shifted = @shift_left(group_size)
  group = group_digits[number].low_digits(group_size)
  proof meaning.worth_splits(shifted.plus | group.plus, group_size)
  proof meaning.worth_splits(shifted.minus | group.minus, group_size)
  Word { plus: shifted.plus | group.plus, minus: shifted.minus | group.minus }
}

const group_digits: List<Word> = List.filled_by(group_count, number => digits_of_group(number))

fn digits_of_group(number: Int) -> Word {
  var rest = number, plus = u32(0), minus = u32(0)
  for position in 0..group_size {
    if rest % 3 == 2 { plus |= 1 << position }
    if rest % 3 == 0 { minus |= 1 << position }
    rest /= 3
  }

  Word { plus, minus }
}

// Adds up 3^i for each bit i of a mask, ten bits at a time.
fn mask_value(mask: u32) -> Int {
  proved require mask <= all_digits
  claim result == worth(mask)

  proof ten_bit_values_are_right()
  proof meaning.worth_splits(mask, 10)
  proof meaning.worth_splits(mask >> 10, 10)
  low = Int(ten_bit_values[mask & 1023])
  middle = Int(ten_bit_values[(mask >> 10) & 1023])
  high = Int(ten_bit_values[(mask >> 20) & 1023])
  low + middle * 59_049 + high * (59_049 * 59_049)
}

const ten_bit_values: List<u16> = List.filled_by(1024, bits => ten_bit_value(bits))

proof fn ten_bit_values_are_right() {
  claim every bits in 0..1024 { ten_bit_values[bits] == worth(bits) }
}

fn ten_bit_value(bits: Int) -> u16 {
  var value = 0
  for position in reverse 0..10 { value = 3 * value + ((bits >> position) & 1) }
  u16(value)
}
