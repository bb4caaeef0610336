// The two tables that convert between numbers and digits. Both are filled in at build time.
part of word

// The digits of each group, by its number.
const group_digits: List<Word> = List.filled_by(group_count, number => digits_of_group(number))

fn digits_of_group(number: Int) -> Word {
  var rest = number, plus = u32(0), minus = u32(0)
  for position in 0..group_size {
    if rest % 3 == 2 { plus |= 1 << position }
    if rest % 3 == 0 { minus |= 1 << position }
    rest /= 3
  }

  Word { plus, minus }
}

// What each mask of ten bits is worth.
const ten_bit_values: List<u16> = List.filled_by(1024, bits => ten_bit_value(bits))

fn ten_bit_value(bits: Int) -> u16 {
  var value = 0
  for position in reverse 0..10 { value = 3 * value + ((bits >> position) & 1) }
  u16(value)
}

// Adds up 3^i for each bit i of a mask, ten bits at a time.
fn mask_value(mask: u32) -> Int {
  proved require mask <= all_digits
  claim result == worth(mask)

  proof ten_bit_values_are_right()
  proof meaning.worth_splits(mask, 10)
  proof meaning.worth_splits(mask >> 10, 10)
  low = Int(ten_bit_values[mask & 1023])
  middle = Int(ten_bit_values[(mask >> 10) & 1023])
  high = Int(ten_bit_values[(mask >> 20) & 1023])
  low + middle * 59_049 + high * (59_049 * 59_049)
}

// The rest is for proofs.

proof fn ten_bit_values_are_right() {
  claim every bits in 0..1024 { ten_bit_values[bits] == worth(bits) }
}
