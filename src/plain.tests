// Balanced ternary done slowly, one digit at a time, to check the code that works on masks.
import ./word { Digit, Word }

// Lowest first. Generated digits cover the whole word, where generated numbers are mostly small.
pub type Digits = [Digit; 30]

pub const largest = 102_945_566_047_324

pub fn value_of(digits: [Digit]) -> Int {
  var value = 0
  for digit in reverse digits { value = 3 * value + digit }
  value
}

pub fn digits_of(value: Int) -> Digits {
  var digits: Digits = [0; 30], rest = value
  for position in 0..30 {
    digits[position] = (rest + 1).floor_mod(3) - 1
    rest = (rest - digits[position]) / 3
  }

  if rest != 0 { panic("{value} has more than 30 digits") }
  digits
}

pub fn word_of(digits: Digits) -> Word {
  var plus = u32(0), minus = u32(0)
  for position, digit in digits {
    if digit == 1 { plus |= 1 << position }
    if digit == -1 { minus |= 1 << position }
  }

  Word.from_masks(plus, minus) else panic("these masks are a word's")
}

// Zero, and the numbers on both sides of each place where a word gains a digit.
pub fn edges() -> List<Int> {
  var values: List<Int> = [0]
  for size in 1..=30 {
    all_ones = (3.pow(size) - 1) / 2
    values.extend([all_ones, -all_ones])
    if size < 30 {
      values.extend([all_ones + 1, -all_ones - 1, 3.pow(size), -(3.pow(size))])
    }
  }

  values
}

pub const modulus = 205_891_132_094_649  // 3^30

// Splits a number into what fits in a word, and how many times 3^30 is left over.
pub fn split(number: i128) -> (Int, Int) {
  var high = number / modulus
  if number - high * modulus > largest { high += 1 }
  if number - high * modulus < -largest { high -= 1 }
  (Int(number - high * modulus), Int(high))
}
