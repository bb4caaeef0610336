// Laws about several calls, made through the public module. This file is only here for its proofs.
import ./src/word { value_decides_digits }
import ./ternary { Address, Machine, Word }

pub fn pack_then_unpack(words: [Word]) -> List<Word> {
  claim succeeds and result == words

  unpacked = ternary.unpack(ternary.pack(words))
  prove every i in 0..words.size { unpacked[i] == words[i] } by {
    value_decides_digits(unpacked[i], words[i])
  }

  unpacked
}

// What I pack is what gets loaded, whenever there's room for it.
pub fn pack_then_load(edit machine: Machine, words: [Word], at: Address) {
  claim succeeds == (at + words.size <= 3281)
  claim if succeeds {
    every i in 0..words.size { machine.read(at + i) == words[i] }
  }

  machine.load(ternary.pack(words), at)
  prove every i in 0..words.size { machine.read(at + i) == words[i] } by {
    value_decides_digits(machine.read(at + i), words[i])
  }
}
