// An invented computer whose digits are minus one, zero and one. README.md is its manual.

pub module

must only panic explicitly

import ./src/assembler
import ./src/instruction
import ./src/listing
import ./src/machine
import ./src/packing
import ./src/syntax
import ./src/word

pub type Digit = word.Digit
pub type PackingError = packing.PackingError
pub type Product = word.Product
pub type Sum = word.Sum
pub type Value = word.Value
pub type Word = word.Word

pub type Address = instruction.Address
pub type Constant = instruction.Constant
pub type Instruction = instruction.Instruction
pub type Operand = instruction.Operand
pub type Register = instruction.Register

pub type Fault = machine.Fault
pub type Machine = machine.Machine
pub type Stop = machine.Stop
pub type TooLarge = machine.TooLarge

pub type AssemblyError = assembler.AssemblyError
pub type FaultyLine = assembler.FaultyLine
pub type Program = assembler.Program

// How many digits a word has.
pub const word_size = word.word_size

// The largest value of a word. The smallest is its negative.
pub const max_value = word.max_value

// Addresses run from the negative of this up to it.
pub const max_address = instruction.max_address

// Packs words five digits to a byte, and so six bytes to a word.
pub fn pack(words: [Word]) -> List<u8> {
  claim packing.encodes(result, words)

  packing.pack(words)
}

// Undoes `pack`. It fails on a byte that encodes no digits, and on a word that's cut short.
pub fn unpack(bytes: [u8]) -> List<Word> fails PackingError {
  claim fails == (bytes.any(byte => byte > 242) or bytes.size % 6 != 0)
  claim if fails error { packing.is_first_error(error, bytes) }
  claim if succeeds { packing.encodes(bytes, result) }
  claim never panics

  packing.unpack(bytes)
}

// Turns instructions into a packed program.
pub fn assemble(program: [Instruction]) -> List<u8> { pack(program.map(each => each.encode())) }

// Turns text into a packed program to load at an address, or reports every faulty line.
pub fn assemble_text(text: Str, at: Address = 0) -> Program fails AssemblyError {
  claim if succeeds { result.start == at }
  claim if fails error { error.is_in_order() }
  claim if fails error {
    every line in error.lines { syntax.is_legible(line.reason) }
  }

  // What an editor may show as another line is never taken for part of a comment.
  claim if succeeds { syntax.has_lf_after_every_cr(text) }
  claim never panics
  claim terminates

  assembler.assemble_text(text, at)
}

// Lists a packed program as text, one line to a word. It fails just as loading it there would.
// A line is labelled with its address's name, if `names` has one, as a Program's `labels` do.
pub fn list(bytes: [u8], at: Address = 0, names: Map<Text, Int> = Map()) -> Text
    fails PackingError | TooLarge {
  claim never panics
  claim terminates

  listing.list(bytes, at, names)
}
