// The processor and its memory.
import ./effects
import ./instruction {
  Address, Instruction, Operand, Register, constant_is_low_digits, max_address, max_register,
  operand_size,
}
import ./packing { PackingError }
import ./word { Digit, Product, Word, groups_per_word, value_is_in_range }

const register_count = 2 * max_register + 1
const memory_size = 2 * max_address + 1

pub type Machine {
  registers: [Word; register_count],
  memory: List<Word>,

  // What each word of memory decodes to, or none if it hasn't been run since it was written.
  decoded: List<Instruction?>,

  // The address of the next instruction. It's just past the end if the program has run off it.
  pub readonly counter: Int,
  pub readonly carry: Digit,
  pub readonly cycles: Int,
}
  where memory.size == memory_size,
    decoded.size == memory_size,
    -max_address <= counter <= max_address + 1
  // The machine never runs an instruction that has been overwritten.
  claim every i in 0..memory_size {
    @decoded[i] is none or @decoded[i] == Instruction.decode(@memory[i])
  }

// Everything starts as zero. A word of zero is a halt.
pub fn Machine.new() -> Machine {
  claim every register: Register { result.register(register) == Word.zero() }
  claim every address: Address { result.read(address) == Word.zero() }
  claim result.counter == 0 and result.carry == 0 and result.cycles == 0

  Machine {
    registers: [Word.zero(); register_count],
    memory: List.filled(memory_size, Word.zero()),
    decoded: List.filled(memory_size, some(Instruction.halt)),
    counter: 0,
    carry: 0,
    cycles: 0,
  }
}

pub fn Machine.register(self, register: Register) -> Word { @registers[register + max_register] }

pub fn Machine.set_register(edit self, register: Register, word: Word) {
  claim every other: Register {
    @register(other) == if other == register { word } else { (old self).register(other) }
  }

  claim identical(self, Machine { ..old self, registers: @registers })

  @registers[register + max_register] = word
}

pub fn Machine.read(self, address: Address) -> Word { @memory[address + max_address] }

pub fn Machine.write(edit self, address: Address, word: Word) {
  claim every other: Address {
    @read(other) == if other == address { word } else { (old self).read(other) }
  }

  claim identical(self, Machine { ..old self, memory: @memory, decoded: @decoded })

  @memory[address + max_address] = word
  @decoded[address + max_address] = none
}

pub fn Machine.jump_to(edit self, address: Address) {
  claim identical(self, Machine { ..old self, counter: address })

  @counter = address
}

// The bytes would run past the end of memory, where there's room for this many words.
pub data TooLarge { room: Int }

TooLarge is Shown {
  fn text(self) -> Text {
    words = @room.with_noun("word that's", "words that are")
    "the program is larger than the {words} left in memory"
  }
}

// Copies packed words into memory, and changes nothing else. If it fails, it changes nothing at
// all.
pub fn Machine.load(edit self, bytes: [u8], at: Address = 0) fails PackingError | TooLarge {
  claim fails
    == (bytes.any(byte => byte > 242) or bytes.size % 6 != 0 or at + bytes.size / 6 > 3281)
  claim if fails { identical(self, old self) }
  claim never panics

  // Too little room is reported before anything else, and part of a word needs room too.
  claim if bytes.size > 6 * (3281 - at) {
    fails TooLarge(error) and error.room == 3281 - at
  } else {
    succeeds or (fails PackingError(error) and packing.is_first_error(error, bytes))
  }

  claim if succeeds {
    every i in 0..bytes.size / 6 { @read(at + i).value() == packing.packed_value(bytes, i) }
  }

  // Only memory changes, and only where the words go.
  claim identical(self, Machine { ..old self, memory: @memory, decoded: @decoded })
  claim every address: Address {
    at <= address < at + bytes.size / 6 or @read(address) == (old self).read(address)
  }

  room = max_address + 1 - at
  if bytes.size > room * groups_per_word { fail TooLarge { room } }
  for index, word in packing.unpack(bytes) { @write(at + index, word) }
}

pub type Stop =
  | halted  // The counter stays on the halt, which takes no cycles.
  | paused  // The steps ran out. Another call carries on from here.

// An instruction that faults changes nothing, and the counter stays on it.
pub type Fault =
  | bad_instruction(Word)  // This word is no instruction.
  | bad_address(Int)       // A load, a store, a jump or the counter itself is outside memory.

Fault is Shown {
  fn text(self) -> Text {
    match self {
      :bad_instruction(word) => "the word {word} isn't an instruction"
      :bad_address(address) => "the address {address} is outside memory"
    }
  }
}

// Runs until a halt or a fault, for at most `max_steps` instructions. A halt counts as one.
pub fn Machine.run(edit self, max_steps: Int) -> Stop fails Fault {
  require max_steps >= 0
  claim terminates
  claim never panics except [too_many_cycles]
  claim never allocates

  for _ in 0..max_steps {
    if @step() is :halted { return :halted }
  }

  :paused
}

// Runs one instruction.
pub inline fn Machine.step(edit self) -> Stop fails Fault {
  claim succeeds == effects.can_step(old self)
  claim if fails fault { effects.is_its_fault(old self, fault) }
  claim if fails { identical(self, Machine { ..old self, decoded: @decoded }) }
  claim if succeeds and effects.next_instruction(old self) is some(ran) {
    (result is :halted) == (ran is :halt)
      and @counter == effects.next_counter(old self, ran)
      and @cycles == old @cycles + effects.cycles(ran)
      and (ran is :add(_, _, _) | :add_with_carry(_, _, _) or @carry == old @carry)
      and effects.keeps_other_registers(old self, ran, self)
      and every address: Address { @read(address) == effects.next_word(old self, ran, address) }
  }

  claim if succeeds and effects.next_instruction(old self) is some(ran) {
    effects.has_result(old self, ran, self)
  }

  here = address_of(@counter)
  if @decoded[here + max_address] is none { @decode(here) }
  instruction = @decoded[here + max_address] else fail :bad_instruction(@read(here))
  proof constant_is_low_digits(@read(here))
  var next = here + 1, cost = 1
  match instruction {
    :halt => return :halted
    :set(a, x) => @set_register(a, @operand(x, here))
    :add(a, b, x) => @add(a, b, @operand(x, here), 0)
    :add_with_carry(a, b, x) => @add(a, b, @operand(x, here), @carry)
    :read_carry(a) => @set_register(a, Word.from_digit(@carry))
    :compare(a, b, x) => {
      @set_register(a, Word.from_digit(@register(b).compare(@operand(x, here))))
    }
    :multiply(a, b, x) => {
      @set_register(a, product(@register(b), @operand(x, here)).low)
      cost = multiply_cycles
    }
    :multiply_high(a, b, x) => {
      @set_register(a, product(@register(b), @operand(x, here)).high)
      cost = multiply_cycles
    }
    :shift(a, b, x) => @set_register(a, shift(@register(b), @number(x)))
    :min_digits(a, b, x) => @set_register(a, @register(b).min_digits(@operand(x, here)))
    :max_digits(a, b, x) => @set_register(a, @register(b).max_digits(@operand(x, here)))
    :add_digits(a, b, x) => @set_register(a, @register(b).add_digits(@operand(x, here)))
    :multiply_digits(a, b, x) => @set_register(a, @register(b).multiply_digits(@operand(x, here)))
    :load(a, b, x) => {
      @set_register(a, @read(address_of(@register(b).to_int() + @number(x))))
      cost = memory_cycles
    }
    :store(a, b, x) => {
      @write(address_of(@register(b).to_int() + @number(x)), @register(a))
      cost = memory_cycles
    }
    :branch(a, minus, zero, plus) => next = branch_target(@register(a), minus, zero, plus)
    :jump(x) => next = address_of(@number(x))
    :call(a, x) => {
      next = address_of(@number(x))
      @set_register(a, Word(here + 1))
    }
  }

  @counter = next
  @cycles = @cycles.checked_add(cost) else too_many_cycles()
  :paused
}

fn too_many_cycles() -> never { panic("counting 2^63 cycles takes centuries") }

const memory_cycles = 2
const multiply_cycles = 4

fn Machine.decode(edit self, address: Address) {
  @decoded[address + max_address] = Instruction.decode(@read(address))
}

// The operand of the instruction at an address. A constant's digits are already in that word, so
// they needn't be converted.
inline fn Machine.operand(self, operand: Operand, address: Address) -> Word {
  proved require if operand is :constant(n) { @read(address).low_digits(operand_size) == Word(n) }
  claim result == effects.operand_digits(self, operand)
  claim result.value() == effects.operand(self, operand)

  match operand {
    :constant(_) => @read(address).low_digits(operand_size)
    :register(register) => @register(register)
    :negated(register) => @register(register).negate()
  }
}

// An operand's value, for use as an address or a count.
inline fn Machine.number(self, operand: Operand) -> Int {
  claim result == effects.operand(self, operand)

  match operand {
    :constant(value) => value
    :register(register) => @register(register).to_int()
    :negated(register) => -@register(register).to_int()
  }
}

inline fn Machine.add(edit self, a: Register, b: Register, x: Word, carry: Digit) {
  sum = @register(b).add(x, carry)
  @set_register(a, sum.word)
  @carry = sum.carry
}

inline fn product(b: Word, x: Word) -> Product {
  claim effects.is_low_product(result.low.value(), b.value(), x.value())
  claim effects.is_high_product(result.high.value(), b.value(), x.value())

  proof value_is_in_range(b.multiply(x).low)
  b.multiply(x)
}

inline fn shift(word: Word, places: Int) -> Word {
  claim effects.is_shifted(result.value(), word.value(), places)

  if places >= 0 { word.shift_left(places) } else { word.shift_right(-places) }
}

fn branch_target(word: Word, minus: Address, zero: Address, plus: Address) -> Address {
  sign = word.sign()
  if sign < 0 { minus } else if sign > 0 { plus } else { zero }
}

inline fn address_of(number: Int) -> Address fails Fault {
  Address.of(number) else fail :bad_address(number)
}
