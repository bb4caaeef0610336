// Instructions, and how each is written in one word. These are the fields, by digit:
//
//              29-27    26-24   23-21   20     19-0
//   most       opcode   a       b       mode   operand
//
//              29-27    26-24   23-16      15-8      7-0
//   a branch   opcode   a       if minus   if zero   if plus
//
// A field that an instruction doesn't use has to be zero. So each instruction has just one word,
// and a program that strays into its data is likely to be stopped there.
import ./word { Word, field_splits, value_decides_digits }

pub const max_register = 13
pub const max_address = 3280
pub const max_constant = 1_743_392_200
pub const operand_size = 20

// Each of these is all that its field can hold, in 3, 8 and 20 digits.
pub type Register = Int where -max_register <= it <= max_register
pub type Address = Int where -max_address <= it <= max_address
pub type Constant = Int where -max_constant <= it <= max_constant

// The mode digit is 0, 1 or -1, in this order. Since any register can be read negated, there are no
// instructions to subtract, to negate or for "not".
pub type Operand = constant(Constant) | register(Register) | negated(Register)

// The comments call an instruction's registers a and b, and its operand x.
pub type Instruction =
  | halt
  | set(Register, Operand)  // a = x
  | add(Register, Register, Operand)  // a = b + x, and sets the carry
  | add_with_carry(Register, Register, Operand)  // a = b + x + carry, and sets the carry
  | read_carry(Register)  // a = carry
  | compare(Register, Register, Operand)  // a = the sign of b - x
  | multiply(Register, Register, Operand)  // a = the low word of b * x
  | multiply_high(Register, Register, Operand)  // a = the high word of b * x
  | shift(Register, Register, Operand)  // a = b shifted left by x digits, or right if x < 0
  | min_digits(Register, Register, Operand)  // These four are Word's methods of the same names.
  | max_digits(Register, Register, Operand)
  | add_digits(Register, Register, Operand)
  | multiply_digits(Register, Register, Operand)
  | load(Register, Register, Operand)  // a = memory[b + x]
  | store(Register, Register, Operand)  // memory[b + x] = a
  | branch(Register, Address, Address, Address)  // Goes to one, as a is minus, zero or plus
  | jump(Operand)  // Goes to x
  | call(Register, Operand)  // Goes to x, with the next instruction's address in a

pub fn Instruction.encode(self) -> Word {
  match self {
    :halt => Word.zero()
    :set(a, x) => with_operand(1, a, 0, x)
    :add(a, b, x) => with_operand(2, a, b, x)
    :add_with_carry(a, b, x) => with_operand(3, a, b, x)
    :read_carry(a) => with_operand(4, a, 0, :constant(0))
    :compare(a, b, x) => with_operand(5, a, b, x)
    :multiply(a, b, x) => with_operand(6, a, b, x)
    :multiply_high(a, b, x) => with_operand(7, a, b, x)
    :shift(a, b, x) => with_operand(8, a, b, x)
    :min_digits(a, b, x) => with_operand(9, a, b, x)
    :max_digits(a, b, x) => with_operand(10, a, b, x)
    :add_digits(a, b, x) => with_operand(11, a, b, x)
    :multiply_digits(a, b, x) => with_operand(12, a, b, x)
    :load(a, b, x) => with_operand(-1, a, b, x)
    :store(a, b, x) => with_operand(-2, a, b, x)
    :branch(a, minus, zero, plus) => with_targets(a, minus, zero, plus)
    :jump(x) => with_operand(-4, 0, 0, x)
    :call(a, x) => with_operand(-5, a, 0, x)
  }
}

// Returns none if no instruction has this word.
pub fn Instruction.decode(word: Word) -> Instruction? {
  opcode = field(word, 27, 3)
  a = Register(field(word, 24, 3))
  if opcode == -3 {
    return :branch(a, target(word, 16), target(word, 8), target(word, 0))
  }

  b = Register(field(word, 21, 3))
  x = try operand_of(word)
  match opcode {
    0 if word == Word.zero() => :halt
    1 if b == 0 => :set(a, x)
    2 => :add(a, b, x)
    3 => :add_with_carry(a, b, x)
    4 if b == 0 and x is :constant(0) => :read_carry(a)
    5 => :compare(a, b, x)
    6 => :multiply(a, b, x)
    7 => :multiply_high(a, b, x)
    8 => :shift(a, b, x)
    9 => :min_digits(a, b, x)
    10 => :max_digits(a, b, x)
    11 => :add_digits(a, b, x)
    12 => :multiply_digits(a, b, x)
    -1 => :load(a, b, x)
    -2 => :store(a, b, x)
    -4 if a == 0 and b == 0 => :jump(x)
    -5 if b == 0 => :call(a, x)
    else => none
  }
}

type Opcode = Int where -13 <= it <= 13

// `rest` is the value of the 24 digits below a.
inline fn with_opcode(opcode: Opcode, a: Register, rest: Int) -> Word {
  Word((opcode * 27 + a) * 282_429_536_481 + rest)
}

fn with_operand(opcode: Opcode, a: Register, b: Register, x: Operand) -> Word {
  claim field(result, 27, 3) == opcode and field(result, 24, 3) == a and field(result, 21, 3) == b
  claim operand_of(result) == x

  (mode, number) = match x {
    :constant(value) => (0, value)
    :register(register) => (1, register)
    :negated(register) => (-1, register)
  }

  word = with_opcode(opcode, a, (b * 3 + mode) * 3_486_784_401 + number)
  proof fields_add_up(word)
  word
}

fn with_targets(a: Register, minus: Address, zero: Address, plus: Address) -> Word {
  claim field(result, 27, 3) == -3 and field(result, 24, 3) == a
  claim field(result, 16, 8) == minus
    and field(result, 8, 8) == zero
    and field(result, 0, 8) == plus

  word = with_opcode(-3, a, (minus * 6561 + zero) * 6561 + plus)
  proof fields_add_up(word)
  word
}

fn operand_of(word: Word) -> Operand? {
  number = field(word, 0, operand_size)
  match word.digit(operand_size) {
    0 => :constant(number)
    1 => :register(try Register.of(number))
    else => :negated(try Register.of(number))
  }
}

fn target(word: Word, start: Size) -> Address { field(word, start, 8) }

inline fn field(word: Word, start: Size, size: Int) -> Int {
  proved require 0 <= size <= 30
  claim never panics

  word.shift_right(start).low_digits(size).to_int()
}

// The rest is for proofs.

pub proof fn decoding_undoes_encoding(instruction: Instruction) {
  claim Instruction.decode(instruction.encode()) == instruction
}

// No other word is taken for an instruction.
pub proof fn encoding_undoes_decoding(word: Word) {
  claim if Instruction.decode(word) is some(instruction) { instruction.encode() == word }

  fields_add_up(word)
  if Instruction.decode(word) is some(instruction) {
    prove instruction.encode().value() == word.value()
    value_decides_digits(instruction.encode(), word)
  }
}

// The machine takes a constant's digits straight from its instruction's word.
pub proof fn constant_is_low_digits(word: Word) {
  claim if Instruction.decode(word)?.operand() is some(:constant(number)) {
    word.low_digits(operand_size) == Word(number)
  }

  value_decides_digits(word.low_digits(operand_size), Word(field(word, 0, operand_size)))
}

pub spec fn Instruction.operand(self) -> Operand? {
  match self {
    :halt | :read_carry(_) | :branch(_, _, _, _) => none
    :jump(x) | :set(_, x) | :call(_, x) | :load(_, _, x) | :store(_, _, x) => x
    :add(_, _, x) | :add_with_carry(_, _, x) | :compare(_, _, x) => x
    :multiply(_, _, x) | :multiply_high(_, _, x) | :shift(_, _, x) => x
    :min_digits(_, _, x) | :max_digits(_, _, x) => x
    :add_digits(_, _, x) | :multiply_digits(_, _, x) => x
  }
}

// A word is the sum of its fields, in either layout, and each is within its range.
proof fn fields_add_up(word: Word) {
  spec head = (field(word, 27, 3) * 27 + field(word, 24, 3)) * 3.power(24)
  claim word.value()
    == head + (field(word, 21, 3) * 3 + word.digit(20)) * 3.power(20) + field(word, 0, 20)
  claim word.value()
    == head + (field(word, 16, 8) * 6561 + field(word, 8, 8)) * 6561 + field(word, 0, 8)
  claim field(word, 27, 3).abs() <= 13
    and field(word, 24, 3).abs() <= 13
    and field(word, 21, 3).abs() <= 13
  claim field(word, 16, 8).abs() <= 3280
    and field(word, 8, 8).abs() <= 3280
    and field(word, 0, 8).abs() <= 3280
  claim field(word, 0, 20).abs() <= max_constant

  field_splits(word, 27, 3)
  field_splits(word, 24, 3)
  field_splits(word, 21, 3)
  field_splits(word, 20, 1)
  field_splits(word, 0, 20)
  prove field(word, 20, 1) == word.digit(20)

  field_splits(word, 16, 8)
  field_splits(word, 8, 8)
  field_splits(word, 0, 8)
}
