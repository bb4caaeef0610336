// README.md's table of instructions, in terms of numbers. `Machine.step` claims to follow it, and
// none of it is compiled. It reads memory and not the cache. Keep it apart from `step`'s own
// helpers and constants, or one slip would change both.
import ./instruction { Address, Instruction, Operand, Register }
import ./machine { Fault, Machine }
import ./word { Word }

// What memory holds at the counter, if that's an instruction.
pub spec fn next_instruction(machine: Machine) -> Instruction? {
  if machine.counter <= 3280 { Instruction.decode(machine.read(machine.counter)) } else { none }
}

spec fn value(machine: Machine, register: Register) -> Int { machine.register(register).value() }

pub spec fn operand(machine: Machine, x: Operand) -> Int {
  match x {
    :constant(number) => number
    :register(register) => value(machine, register)
    :negated(register) => -value(machine, register)
  }
}

pub spec fn operand_digits(machine: Machine, x: Operand) -> Word {
  match x {
    :constant(number) => Word(number)
    :register(register) => machine.register(register)
    :negated(register) => machine.register(register).negate()
  }
}

// The address that an instruction works out, and then reads, writes or goes to.
spec fn address(machine: Machine, instruction: Instruction) -> Int? {
  match instruction {
    :load(_, b, x) | :store(_, b, x) => value(machine, b) + operand(machine, x)
    :jump(x) | :call(_, x) => operand(machine, x)
    else => none
  }
}

pub spec fn can_step(machine: Machine) -> Bool {
  instruction = next_instruction(machine) else return false
  -3280 <= (address(machine, instruction) else 0) <= 3280
}

// Whether this is the fault to report for a machine that can't step.
pub spec fn is_its_fault(machine: Machine, fault: Fault) -> Bool {
  if machine.counter > 3280 { return fault is :bad_address(3281) }
  instruction = next_instruction(machine)
    else return fault is :bad_instruction(word) and word == machine.read(machine.counter)

  fault is :bad_address(number) and address(machine, instruction) == some(number)
}

pub spec fn next_counter(machine: Machine, instruction: Instruction) -> Int {
  match instruction {
    :halt => machine.counter
    :branch(a, minus, zero, plus) => {
      if value(machine, a) < 0 { minus } else if value(machine, a) == 0 { zero } else { plus }
    }
    :jump(x) | :call(_, x) => operand(machine, x)
    else => machine.counter + 1
  }
}

pub spec fn cycles(instruction: Instruction) -> Int {
  match instruction {
    :halt => 0
    :load(_, _, _) | :store(_, _, _) => 2
    :multiply(_, _, _) | :multiply_high(_, _, _) => 4
    else => 1
  }
}

spec fn written_register(instruction: Instruction) -> Register? {
  match instruction {
    :halt | :store(_, _, _) | :branch(_, _, _, _) | :jump(_) => none
    :set(a, _) | :read_carry(a) | :call(a, _) | :load(a, _, _) => a
    :add(a, _, _) | :add_with_carry(a, _, _) | :compare(a, _, _) => a
    :multiply(a, _, _) | :multiply_high(a, _, _) | :shift(a, _, _) => a
    :min_digits(a, _, _) | :max_digits(a, _, _) => a
    :add_digits(a, _, _) | :multiply_digits(a, _, _) => a
  }
}

pub spec fn keeps_other_registers(
  before: Machine,
  instruction: Instruction,
  after: Machine,
) -> Bool {
  every register: Register {
    written_register(instruction) == some(register)
      or after.register(register) == before.register(register)
  }
}

// What an address holds once the instruction has run.
pub spec fn next_word(machine: Machine, instruction: Instruction, at: Address) -> Word {
  if instruction is :store(a, _, _) and address(machine, instruction) == some(at) {
    machine.register(a)
  } else {
    machine.read(at)
  }
}

// Whether the written register holds what it should, and after an addition, the carry too.
pub spec fn has_result(before: Machine, instruction: Instruction, after: Machine) -> Bool {
  a = written_register(instruction) else return true
  answer = value(after, a)
  digits = after.register(a)
  match instruction {
    :set(_, x) => answer == operand(before, x)
    :add(_, b, x) => answer + after.carry * 3.power(30) == value(before, b) + operand(before, x)
    :add_with_carry(_, b, x) => {
      answer + after.carry * 3.power(30) == value(before, b) + operand(before, x) + before.carry
    }
    :read_carry(_) => answer == before.carry
    :compare(_, b, x) => answer == max(-1, min(1, value(before, b) - operand(before, x)))
    :multiply(_, b, x) => is_low_product(answer, value(before, b), operand(before, x))
    :multiply_high(_, b, x) => is_high_product(answer, value(before, b), operand(before, x))
    :shift(_, b, x) => is_shifted(answer, value(before, b), operand(before, x))
    // The claims on these four methods say what each digit is.
    :min_digits(_, b, x) => digits == before.register(b).min_digits(operand_digits(before, x))
    :max_digits(_, b, x) => digits == before.register(b).max_digits(operand_digits(before, x))
    :add_digits(_, b, x) => digits == before.register(b).add_digits(operand_digits(before, x))
    :multiply_digits(_, b, x) => {
      digits == before.register(b).multiply_digits(operand_digits(before, x))
    }
    :load(_, b, x) => {
      from = value(before, b) + operand(before, x)
      -3280 <= from <= 3280 and digits == before.read(from)
    }
    :call(_, _) => answer == before.counter + 1
    :halt | :store(_, _, _) | :branch(_, _, _, _) | :jump(_) => true
  }
}

// Only one value of a word differs from the number by a multiple of 3^30.
spec fn is_low_word(answer: Int, number: Int) -> Bool { (number - answer) % 3.power(30) == 0 }

// Whether the answer is the nearest integer to the number divided by 3^places.
spec fn is_nearest(answer: Int, number: Int, places: Int) -> Bool {
  -(3.power(places)) < 2 * (number - answer * 3.power(places)) < 3.power(places)
}

// These three are opaque, which keeps products of unknown numbers out of the proof of `step`.
pub spec fn is_low_product(answer: Int, b: Int, x: Int) -> Bool {
  opaque

  is_low_word(answer, b * x)
}

pub spec fn is_high_product(answer: Int, b: Int, x: Int) -> Bool {
  opaque

  is_nearest(answer, b * x, 30)
}

pub spec fn is_shifted(answer: Int, number: Int, places: Int) -> Bool {
  opaque

  if places >= 0 {
    is_low_word(answer, number * 3.power(places))
  } else {
    is_nearest(answer, number, -places)
  }
}
