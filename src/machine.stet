// The processor and its memory.
import ./instruction { Address, Register, max_address, max_register }
import ./packing { PackingError }
import ./word { Digit, Word, groups_per_word }

const register_count = 2 * max_register + 1
const memory_size = 2 * max_address + 1

pub type Machine {
  registers: [Word; register_count],
  memory: List<Word>,

  // The address of the next instruction. It's just past the end if the program has run off it.
  pub readonly counter: Int,
  pub readonly carry: Digit,
  pub readonly cycles: Int,
} where memory.size == memory_size, -max_address <= counter <= max_address + 1

// Everything starts as zero. A word of zero is a halt.
pub fn Machine.new() -> Machine {
  Machine {
    registers: [Word.zero(); register_count],
    memory: List.filled(memory_size, Word.zero()),
    counter: 0,
    carry: 0,
    cycles: 0,
  }
}

pub fn Machine.register(self, register: Register) -> Word { @registers[register + max_register] }

pub fn Machine.set_register(edit self, register: Register, word: Word) {
  @registers[register + max_register] = word
}

pub fn Machine.read(self, address: Address) -> Word { @memory[address + max_address] }

pub fn Machine.write(edit self, address: Address, word: Word) {
  @memory[address + max_address] = word
}

pub fn Machine.jump_to(edit self, address: Address) { @counter = address }

// The bytes would run past the end of memory, where there's room for this many words.
pub data TooLarge { room: Int }

TooLarge is Shown {
  fn text(self) -> Text {
    "the program is larger than the {@room} words that are left in memory"
  }
}

// Copies packed words into memory, and changes nothing else. If it fails, it changes nothing at
// all.
pub fn Machine.load(edit self, bytes: [u8], at: Address = 0) fails PackingError | TooLarge {
  room = max_address + 1 - at
  if bytes.size > room * groups_per_word { fail TooLarge { room } }
  for index, word in packing.unpack(bytes) { @write(at + index, word) }
}
