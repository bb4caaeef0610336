// An invented computer whose digits are minus one, zero and one. README.md is its manual.

pub module

must only panic explicitly

import ./src/word

pub type Digit = word.Digit
pub type Product = word.Product
pub type Sum = word.Sum
pub type Value = word.Value
pub type Word = word.Word

// How many digits a word has.
pub const word_size = word.word_size

// The largest value of a word. The smallest is its negative.
pub const max_value = word.max_value
