// Prints and parses a word as its digits.
part of word

// A word prints as its digits, highest first and without leading zeros, so 5 is "+--".
Word is Shown {
  fn text(self) -> Text {
    claim is_numeral(result.bytes) and numeral_value(result.bytes) == @value()
    claim result.size == 1 or result[0] != '0'

    var text = ""
    for position in reverse 0..word_size {
      // The text is a numeral for the digits that are done, or is empty while they're all zero.
      invariant numeral_value(text.bytes) == @value_from(position)
      invariant position == 0 or text.is_empty() or text[0] != '0'

      digit = @digit(position)
      if digit == 0 and text.is_empty() and position > 0 { continue }
      text.push(if digit < 0 { '-' } else if digit > 0 { '+' } else { '0' })
    }

    text
  }
}

// Reads what a word prints as. Returns none unless the text is 1 to 30 of "-", "0" and "+".
pub fn Word.parse(text: Str) -> Word? {
  claim (result is not none) == is_numeral(text.bytes)
  claim if result is some(word) { word.value() == numeral_value(text.bytes) }

  if text.is_empty() or text.size > word_size { return none }
  var plus = u32(0), minus = u32(0)
  for done, symbol in text.bytes {
    // The masks hold the symbols that are done, and nothing above them.
    invariant worth(plus) - worth(minus) == numeral_value(text.bytes[..done])
    invariant plus & minus == 0 and (plus | minus) >> done == 0

    if symbol is not '-' | '0' | '+' { return none }
    plus = (plus <<% 1) | u32(Int(symbol == '+'))
    minus = (minus <<% 1) | u32(Int(symbol == '-'))
  }

  Word.from_masks(plus, minus)
}

// The rest is for proofs.

spec fn is_numeral(symbols: [u8]) -> Bool {
  1 <= symbols.size <= 30 and every symbol in symbols { symbol is '-' | '0' | '+' }
}

// What a numeral is worth, with its highest digit first.
spec fn numeral_value(symbols: [u8]) -> Int {
  last = symbols.last() else return 0
  3 * numeral_value(symbols[..symbols.size - 1]) + Int(last == '+') - Int(last == '-')
}
