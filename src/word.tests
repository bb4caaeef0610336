import ./plain { Digits, digits_of, edges, largest, split, value_of, word_of }

test "five is nine, less three, less one" {
  expect Word(5).plus == 0b100 and Word(5).minus == 0b011
  expect "{Word(5)} {Word(-5)} {Word(9)} {Word.zero()}" == "+-- -++ +00 0"
}

test "a word is the sum of its digits" (digits: Digits) {
  word = word_of(digits)
  expect word.to_int() == value_of(digits)
  expect Word(value_of(digits)) == word
  for position, digit in digits { expect word.digit(position) == digit }
}

test "every entry of the conversion tables, in every place" {
  for place in 0..6 {
    for group in -121..=121 {
      value = group * 243.pow(place)
      expect Word(value) == word_of(digits_of(value))
    }
  }

  for shift in [0, 10, 20] {
    for bits in 0..1024 {
      word = Word { plus: u32(bits << shift), minus: 0 }
      expect word.to_int() == value_of(List.filled_by(30, position => word.digit(position)))
    }
  }
}

test "only numbers and masks that fit make a word" {
  expect Word.of(largest) == word_of([1; 30]) and Word.of(-largest) == word_of([-1; 30])
  expect Word.of(each(largest + 1, -largest - 1, Int.max_value(), Int.min_value())) is none
  expect Word.from_masks(0b110, 0b011) is none
  expect Word.from_masks(1 << 30, 0) is none and Word.from_masks(0, 1 << 30) is none
}

test "a number that fits is kept as it is" (digits: Digits) {
  expect Word.of(value_of(digits)) == word_of(digits)
  for value in edges() { expect Word.of(value)?.to_int() == value }
}

test "negation is exact at every edge, even the ends of the range" {
  for value in edges() { expect Word(value).negate().to_int() == -value }
}

test "the sign is the highest nonzero digit" (digits: Digits) {
  expect word_of(digits).sign() == (digits.last_where(digit => digit != 0) else 0)
}

test "the highest digit outweighs all the others" {
  for value in edges() { expect Word(value).sign() == value.sign() }
}

test "a word reads back from its text" (digits: Digits) {
  expect Word.parse("{word_of(digits)}") == word_of(digits)
}

test "text that isn't a word is refused" {
  expect Word.parse("00+-") == Word(2) and Word.parse("-".repeat(30)) == Word(-largest)
  for text in ["", "1", "+ -", "−", "+".repeat(31)] { expect Word.parse(text) is none }
}

test "only three characters are digits, wherever they stand" {
  for code in 0..128 {
    symbol = Char(u8(code))
    for text in ["{symbol}", "{symbol}+", "+{symbol}", "+{symbol}-"] {
      expect (Word.parse(text) is not none) == (symbol is '-' | '0' | '+')
    }
  }
}

test "leading zeros count towards the 30 digits" {
  expect Word.parse("0".repeat(29) + "+") == Word(1)
  expect Word.parse("0".repeat(30) + "+") is none
}

fn expect_exact_sum(a: Int, b: Int, carry: Digit) {
  sum = Word(a).add(Word(b), carry)
  (low, high) = split(i128(a + b + carry))
  expect sum.word == Word(low) and sum.carry == high
}

test "a sum and its carry are exact" (a: Digits, b: Digits, carry: Digit) {
  expect_exact_sum(value_of(a), value_of(b), carry)
}

test "every sum of four digits, at both ends of the word" {
  for scale in [1, 3.pow(26)] {
    for a in -40..=40 {
      for b in -40..=40 {
        for carry in -1..=1 { expect_exact_sum(a * scale, b * scale, carry) }
      }
    }
  }
}

test "carries ripple any distance, in both signs" {
  for a in edges() {
    for b in [0, 1, -1, a, -a, largest, -largest] {
      for carry in -1..=1 { expect_exact_sum(a, b, carry) }
    }
  }
}

test "subtraction carries as addition does" {
  expect Word(5).subtract(Word(7)) == Sum { word: Word(-2), carry: 0 }
  expect Word(-largest).subtract(Word(1)) == Sum { word: Word(largest), carry: -1 }
}

test "words compare as their values do" (a: Digits, b: Digits) {
  expect word_of(a).compare(word_of(b)) == (value_of(a) - value_of(b)).sign()
}

test "a comparison is right where the difference would overflow" {
  expect Word(largest).compare(Word(-1)) == 1 and Word(-largest).compare(Word(largest)) == -1
  expect Word(largest).compare(Word(largest)) == 0
}

test "a right shift gives the nearest integer" (digits: Digits) {
  for places in 0..=32 {
    shifted = word_of(digits).shift_right(places).to_int()
    expect 2 * (value_of(digits) - shifted * 3.pow(places)).abs() < 3.pow(places)
  }
}

test "a right shift rounds both ways, and treats both signs alike" {
  expect [4, 5, -4, -5].map(n => Word(n).shift_right(1).to_int()) == [1, 2, -1, -2]
  expect Word(largest).shift_right(29) == Word(1)
  expect Word(-largest).shift_right(each(30, 32, 64, Int.max_value())) == Word.zero()
}

test "a left shift keeps the low digits of the product" (digits: Digits) {
  for places in 0..=32 {
    (low, _) = split(i128(value_of(digits)) * 3.pow(places))
    expect word_of(digits).shift_left(places) == Word(low)
  }

  expect word_of(digits).shift_left(Int.max_value()) == Word.zero()
}

test "the logic tables, for all nine pairs of digits" {
  a = Word.parse("+++000---") else never
  b = Word.parse("+0-+0-+0-") else never
  expect a.min_digits(b) == Word.parse("+0-00----")
  expect a.max_digits(b) == Word.parse("++++00+0-")
  expect a.add_digits(b) == Word.parse("-+0+0-0-+")
  expect a.multiply_digits(b) == Word.parse("+0-000-0+")
}

test "logic treats each position by itself" (a: Digits, b: Digits) {
  x = word_of(a)
  y = word_of(b)
  for i in 0..30 {
    expect x.min_digits(y).digit(i) == min(a[i], b[i])
    expect x.max_digits(y).digit(i) == max(a[i], b[i])
    expect x.add_digits(y).digit(i) == (a[i] + b[i] + 1).floor_mod(3) - 1
    expect x.multiply_digits(y).digit(i) == a[i] * b[i]
  }
}

fn expect_exact_product(a: Int, b: Int) {
  (low, high) = split(i128(a) * b)
  expect Word(a).multiply(Word(b)) == Product { low: Word(low), high: Word(high) }
}

test "a product's two words are exact" (a: Digits, b: Digits) {
  expect_exact_product(value_of(a), value_of(b))
}

test "products of small numbers, and at every edge" {
  for a in -40..=40 {
    for b in -40..=40 { expect_exact_product(a, b) }
  }

  for a in edges() {
    for b in [0, 1, -1, 2, a, -a, largest, -largest] { expect_exact_product(a, b) }
  }
}
