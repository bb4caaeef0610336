// Takes a word apart into groups of five digits, and puts it together, for converting and packing.
part of word

// A group's number is its value plus 121.
const group_size = 5
pub const group_count = 243
pub const groups_per_word = word_size / group_size

// The numbers of a word's groups, lowest first.
internal inline fn Word.groups(self) -> [u8; groups_per_word] {
  claim every number in result { number < group_count }
  claim groups_value(result, 0) == @value()

  var numbers = [u8(0); groups_per_word]
  for group in 0..groups_per_word { numbers[group] = @group_at(group * group_size) }
  numbers
}

// The number of the five digits that begin at a position.
inline fn Word.group_at(self, position: Int) -> u8 {
  proved require 0 <= position <= word_size - group_size
  claim result < group_count
  claim @value_from(position) == result - 121 + 243 * @value_from(position + 5)

  plus = (@plus >> position) & 0b11111
  minus = (@minus >> position) & 0b11111
  proof ten_bit_values_are_right()
  prove @plus >> (position + 5) == (@plus >> position) / 32 by bits
  prove @minus >> (position + 5) == (@minus >> position) / 32 by bits
  proof meaning.worth_splits(@plus >> position, group_size)
  proof meaning.worth_splits(@minus >> position, group_size)
  u8(Int(ten_bit_values[plus]) - ten_bit_values[minus] + group_count / 2)
}

internal inline fn Word.from_groups(numbers: [u8]) -> Word {
  require numbers.size == groups_per_word, numbers.all(number => number < group_count)
  claim result.value() == groups_value(numbers, 0)

  var word = Word.zero()
  for group in reverse 0..groups_per_word {
    // The word holds the groups that are done, and has room for the rest.
    invariant word.value() == groups_value(numbers, group)
    invariant (word.plus | word.minus) >> (word_size - group * group_size) == 0

    word = word.append_group(numbers[group])
  }

  word
}

// Moves the digits up to make room for a group below them.
inline fn Word.append_group(self, number: u8) -> Word {
  require number < group_count
  claim if (@plus | @minus) >> 25 == 0 { result.value() == 243 * @value() + number - 121 }
  claim (result.plus | result.minus) >> 5 <= (@plus | @minus)

  shifted = @shift_left(group_size)
  group = group_digits[number].low_digits(group_size)
  proof meaning.worth_splits(shifted.plus | group.plus, group_size)
  proof meaning.worth_splits(shifted.minus | group.minus, group_size)
  Word { plus: shifted.plus | group.plus, minus: shifted.minus | group.minus }
}

// The rest is for proofs.

// What the groups are worth, from one of them up.
internal spec fn groups_value(numbers: [u8], from: Int) -> Int {
  decreases numbers.size - from

  if 0 <= from < numbers.size {
    numbers[from] - 121 + 243 * groups_value(numbers, from + 1)
  } else {
    0
  }
}
