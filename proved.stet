// Laws about several calls, made through the public module. This file is only here for its proofs.
import ./src/instruction { decoding_undoes_encoding }
import ./src/word { value_decides_digits }
import ./src/packing
import ./ternary {
  Address, Fault, Instruction, Machine, PackingError, Program, Stop, TooLarge, Word,
}

pub fn print_then_parse(word: Word) -> Word? {
  claim result == word

  parsed = Word.parse("{word}")
  proof value_decides_digits(parsed else word, word)
  parsed
}

pub fn pack_then_unpack(words: [Word]) -> List<Word> {
  claim succeeds and result == words

  unpacked = ternary.unpack(ternary.pack(words))
  prove every i in 0..words.size { unpacked[i] == words[i] } by {
    value_decides_digits(unpacked[i], words[i])
  }

  unpacked
}

// What I pack is what gets loaded, whenever there's room for it.
pub fn pack_then_load(edit machine: Machine, words: [Word], at: Address) {
  claim succeeds == (at + words.size <= 3281)
  claim if succeeds {
    every i in 0..words.size { machine.read(at + i) == words[i] }
  }

  machine.load(ternary.pack(words), at)
  prove every i in 0..words.size { machine.read(at + i) == words[i] } by {
    value_decides_digits(machine.read(at + i), words[i])
  }
}

// The machine finds the instructions that were assembled.
pub fn assemble_then_load(edit machine: Machine, program: [Instruction], at: Address) {
  claim succeeds == (at + program.size <= 3281)
  claim if succeeds {
    every i in 0..program.size { Instruction.decode(machine.read(at + i)) == program[i] }
  }

  machine.load(ternary.assemble(program), at)
  prove every i in 0..program.size { Instruction.decode(machine.read(at + i)) == program[i] } by {
    value_decides_digits(machine.read(at + i), program[i].encode())
    decoding_undoes_encoding(program[i])
  }
}

// Text that's accepted always loads at its start, and changes only addresses that came from a line.
pub fn load_program(edit machine: Machine, program: Program) {
  claim succeeds
  claim every address: Address {
    if program.line_at(address) is none {
      machine.read(address) == (old machine).read(address)
    } else {
      machine.read(address).value() == packing.packed_value(program.bytes, address - program.start)
    }
  }

  machine.load(program.bytes, program.start)
}

type Answer = accepted | packing(PackingError) | too_large(TooLarge)

// Listing refuses just what loading does, with the same error, whatever the names and the machine.
pub fn list_and_load_agree(
  edit machine: Machine,
  bytes: [u8],
  at: Address,
  names: Map<Text, Int>,
) -> Bool {
  claim result

  var listing = Answer.accepted, loading = Answer.accepted
  _ = ternary.list(bytes, at, names) catch error {
    listing = match error {
      PackingError(cause) => :packing(cause)
      TooLarge(cause) => :too_large(cause)
    }
  }

  machine.load(bytes, at) catch error {
    loading = match error {
      PackingError(cause) => :packing(cause)
      TooLarge(cause) => :too_large(cause)
    }
  }

  listing == loading
}

// Stepping and running give the same stop or fault, and leave the same machine.
pub fn step_by_step(edit machine: Machine, max_steps: Int) -> Stop fails Fault {
  require max_steps >= 0
  claim same as Machine.run

  for _ in 0..max_steps {
    if machine.step() is :halted { return :halted }
  }

  :paused
}
