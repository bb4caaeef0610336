// Instructions, and how each is written in one word. These are the fields, by digit:
//
//              29-27    26-24   23-21   20     19-0
//   most       opcode   a       b       mode   operand
//
//              29-27    26-24   23-16      15-8      7-0
//   a branch   opcode   a       if minus   if zero   if plus
//
// A field that an instruction doesn't use has to be zero. So each instruction has just one word,
// and a program that strays into its data is likely to be stopped there.
import ./word { Word, field_splits, value_decides_digits }

pub const max_register = 13
pub const max_address = 3280
pub const max_constant = 1_743_392_200
pub const operand_size = 20

// The fields above. A number in one adds `weight` times itself to the word's value. That's 3 to the
// power `start`, and has a column so that it's worked out at build time.
table Field | start: Size | size: Size   | weight: Int {
  opcode    | 27          | 3            | 3.pow(27)
  a         | 24          | 3            | 3.pow(24)
  b         | 21          | 3            | 3.pow(21)
  mode      | 20          | 1            | 3.pow(20)
  operand   | 0           | operand_size | 1
  if_minus  | 16          | 8            | 3.pow(16)
  if_zero   | 8           | 8            | 3.pow(8)
  if_plus   | 0           | 8            | 1
}

// Each of these is all that its field can hold, in 3, 8 and 20 digits.
pub type Register = Int where -max_register <= it <= max_register
pub type Address = Int where -max_address <= it <= max_address
pub type Constant = Int where -max_constant <= it <= max_constant

// The mode digit is 0, 1 or -1, in this order. Since any register can be read negated, there are no
// instructions to subtract, to negate or for "not".
pub type Operand = constant(Constant) | register(Register) | negated(Register)

// The comments call an instruction's registers a and b, and its operand x.
pub type Instruction =
  | halt
  | set(Register, Operand)  // a = x
  | add(Register, Register, Operand)  // a = b + x, and sets the carry
  | add_with_carry(Register, Register, Operand)  // a = b + x + carry, and sets the carry
  | read_carry(Register)  // a = carry
  | compare(Register, Register, Operand)  // a = the sign of b - x
  | multiply(Register, Register, Operand)  // a = the low word of b * x
  | multiply_high(Register, Register, Operand)  // a = the high word of b * x
  | shift(Register, Register, Operand)  // a = b shifted left by x digits, or right if x < 0
  | min_digits(Register, Register, Operand)  // These four are Word's methods of the same names.
  | max_digits(Register, Register, Operand)
  | add_digits(Register, Register, Operand)
  | multiply_digits(Register, Register, Operand)
  | load(Register, Register, Operand)  // a = memory[b + x]
  | store(Register, Register, Operand)  // memory[b + x] = a
  | branch(Register, Address, Address, Address)  // Goes to one, as a is minus, zero or plus
  | jump(Operand)  // Goes to x
  | call(Register, Operand)  // Goes to x, with the next instruction's address in a

// These are in order and have no gaps, which `numbered` relies on.
table Opcode      | number: Int {
  call            | -5
  jump            | -4
  branch          | -3
  store           | -2
  load            | -1
  halt            | 0
  set             | 1
  add             | 2
  add_with_carry  | 3
  read_carry      | 4
  compare         | 5
  multiply        | 6
  multiply_high   | 7
  shift           | 8
  min_digits      | 9
  max_digits      | 10
  add_digits      | 11
  multiply_digits | 12
}

inline fn Opcode.numbered(number: Int) -> Opcode? { Opcode.all.get(number - Opcode.call.number) }

pub fn Instruction.encode(self) -> Word {
  match self {
    :halt => Word.zero()
    :set(a, x) => with_operand(:set, a, 0, x)
    :add(a, b, x) => with_operand(:add, a, b, x)
    :add_with_carry(a, b, x) => with_operand(:add_with_carry, a, b, x)
    :read_carry(a) => with_operand(:read_carry, a, 0, :constant(0))
    :compare(a, b, x) => with_operand(:compare, a, b, x)
    :multiply(a, b, x) => with_operand(:multiply, a, b, x)
    :multiply_high(a, b, x) => with_operand(:multiply_high, a, b, x)
    :shift(a, b, x) => with_operand(:shift, a, b, x)
    :min_digits(a, b, x) => with_operand(:min_digits, a, b, x)
    :max_digits(a, b, x) => with_operand(:max_digits, a, b, x)
    :add_digits(a, b, x) => with_operand(:add_digits, a, b, x)
    :multiply_digits(a, b, x) => with_operand(:multiply_digits, a, b, x)
    :load(a, b, x) => with_operand(:load, a, b, x)
    :store(a, b, x) => with_operand(:store, a, b, x)
    :branch(a, minus, zero, plus) => with_targets(:branch, a, minus, zero, plus)
    :jump(x) => with_operand(:jump, 0, 0, x)
    :call(a, x) => with_operand(:call, a, 0, x)
  }
}

// Returns none if no instruction has this word.
pub fn Instruction.decode(word: Word) -> Instruction? {
  opcode = try Opcode.numbered(field(word, :opcode))
  a = Register(field(word, :a))
  if opcode == :branch {
    return :branch(a, field(word, :if_minus), field(word, :if_zero), field(word, :if_plus))
  }

  b = Register(field(word, :b))
  x = try operand_of(word)
  match opcode {
    :halt if word == Word.zero() => :halt
    :set if b == 0 => :set(a, x)
    :add => :add(a, b, x)
    :add_with_carry => :add_with_carry(a, b, x)
    :read_carry if b == 0 and x is :constant(0) => :read_carry(a)
    :compare => :compare(a, b, x)
    :multiply => :multiply(a, b, x)
    :multiply_high => :multiply_high(a, b, x)
    :shift => :shift(a, b, x)
    :min_digits => :min_digits(a, b, x)
    :max_digits => :max_digits(a, b, x)
    :add_digits => :add_digits(a, b, x)
    :multiply_digits => :multiply_digits(a, b, x)
    :load => :load(a, b, x)
    :store => :store(a, b, x)
    :jump if a == 0 and b == 0 => :jump(x)
    :call if b == 0 => :call(a, x)
    else => none
  }
}

fn with_operand(opcode: Opcode, a: Register, b: Register, x: Operand) -> Word {
  claim field(result, :opcode) == opcode.number
    and field(result, :a) == a
    and field(result, :b) == b
  claim operand_of(result) == x

  (mode, number) = match x {
    :constant(value) => (0, value)
    :register(register) => (1, register)
    :negated(register) => (-1, register)
  }

  rest = placed(b, :b) + placed(mode, :mode) + placed(number, :operand)
  word = Word(placed(opcode.number, :opcode) + placed(a, :a) + rest)
  proof fields_add_up(word)
  word
}

fn with_targets(opcode: Opcode, a: Register, minus: Address, zero: Address, plus: Address) -> Word {
  claim field(result, :opcode) == opcode.number and field(result, :a) == a
  claim field(result, :if_minus) == minus
    and field(result, :if_zero) == zero
    and field(result, :if_plus) == plus

  rest = placed(minus, :if_minus) + placed(zero, :if_zero) + placed(plus, :if_plus)
  word = Word(placed(opcode.number, :opcode) + placed(a, :a) + rest)
  proof fields_add_up(word)
  word
}

fn operand_of(word: Word) -> Operand? {
  number = field(word, :operand)
  match word.digit(Field.mode.start) {
    0 => :constant(number)
    1 => :register(try Register.of(number))
    else => :negated(try Register.of(number))
  }
}

inline fn placed(number: Int, which: Field) -> Int { number * which.weight }

inline fn field(word: Word, which: Field) -> Int {
  claim never panics

  word.shift_right(which.start).low_digits(which.size).to_int()
}

// The rest is for proofs.

pub proof fn decoding_undoes_encoding(instruction: Instruction) {
  claim Instruction.decode(instruction.encode()) == instruction
}

// No other word is taken for an instruction.
pub proof fn encoding_undoes_decoding(word: Word) {
  claim if Instruction.decode(word) is some(instruction) { instruction.encode() == word }

  fields_add_up(word)
  if Instruction.decode(word) is some(instruction) {
    prove instruction.encode().value() == word.value()
    value_decides_digits(instruction.encode(), word)
  }
}

// The machine takes a constant's digits straight from its instruction's word.
pub proof fn constant_is_low_digits(word: Word) {
  claim if Instruction.decode(word)?.operand() is some(:constant(number)) {
    word.low_digits(operand_size) == Word(number)
  }

  value_decides_digits(word.low_digits(operand_size), Word(field(word, :operand)))
}

pub spec fn Instruction.operand(self) -> Operand? {
  match self {
    :halt | :read_carry(_) | :branch(_, _, _, _) => none
    :jump(x) | :set(_, x) | :call(_, x) | :load(_, _, x) | :store(_, _, x) => x
    :add(_, _, x) | :add_with_carry(_, _, x) | :compare(_, _, x) => x
    :multiply(_, _, x) | :multiply_high(_, _, x) | :shift(_, _, x) => x
    :min_digits(_, _, x) | :max_digits(_, _, x) => x
    :add_digits(_, _, x) | :multiply_digits(_, _, x) => x
  }
}

// A word is the sum of its fields, in either layout, and each is within its range.
proof fn fields_add_up(word: Word) {
  spec head = field(word, :opcode) * 3.power(27) + field(word, :a) * 3.power(24)
  claim word.value()
    == head + field(word, :b) * 3.power(21) + word.digit(20) * 3.power(20) + field(word, :operand)
  claim word.value()
    == head
      + field(word, :if_minus) * 3.power(16)
      + field(word, :if_zero) * 3.power(8)
      + field(word, :if_plus)
  claim field(word, :opcode).abs() <= 13
    and field(word, :a).abs() <= 13
    and field(word, :b).abs() <= 13
  claim field(word, :if_minus).abs() <= 3280
    and field(word, :if_zero).abs() <= 3280
    and field(word, :if_plus).abs() <= 3280
  claim field(word, :operand).abs() <= max_constant

  field_splits(word, Field.opcode.start, Field.opcode.size)
  field_splits(word, Field.a.start, Field.a.size)
  field_splits(word, Field.b.start, Field.b.size)
  field_splits(word, Field.mode.start, Field.mode.size)
  field_splits(word, Field.operand.start, Field.operand.size)
  prove field(word, :mode) == word.digit(20)

  field_splits(word, Field.if_minus.start, Field.if_minus.size)
  field_splits(word, Field.if_zero.start, Field.if_zero.size)
  field_splits(word, Field.if_plus.start, Field.if_plus.size)
}
