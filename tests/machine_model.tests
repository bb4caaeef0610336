// Compares the package with a machine that holds ordinary integers, and calls none of its code.
import random
import ternary { Fault, Machine, Word }
import /src/plain { Digits, digits_of, largest, split, value_of }

type Model {
  registers: Map<Int, Int> = Map(),
  memory: Map<Int, Int> = Map(),
  counter: Int = 0,
  carry: Int = 0,
  cycles: Int = 0,
}

type Outcome = halted | paused | bad_instruction(Int) | bad_address(Int)

fn Model.register(self, register: Int) -> Int { @registers.get(register) else 0 }
fn Model.read(self, address: Int) -> Int { @memory.get(address) else 0 }

fn Model.step(edit self) -> Outcome {
  if @counter > 3280 { return :bad_address(@counter) }
  word = @read(@counter)
  if word == 0 { return :halted }

  digits = digits_of(word)
  (opcode, a, b) = (value_of(digits[27..]), value_of(digits[24..27]), value_of(digits[21..24]))
  if opcode == -3 {
    start = 8 - 8 * @register(a).sign()
    @counter = value_of(digits[start..start + 8])
    @cycles += 1
    return :paused
  }

  (mode, number) = (digits[20], value_of(digits[..20]))
  is_valid = match opcode {
    1 | -5 => b == 0
    4 => value_of(digits[..24]) == 0
    -4 => a == 0 and b == 0
    else => -2 <= opcode <= 12 and opcode != 0
  }

  if not is_valid or (mode != 0 and number.abs() > 13) { return :bad_instruction(word) }
  x = if mode == 0 { number } else { mode * @register(number) }
  y = @register(b)
  address = if opcode is -1 | -2 { y + x } else { x }
  if opcode < 0 and address.abs() > 3280 { return :bad_address(address) }

  @counter += 1
  @cycles += match opcode {
    -2 | -1 => 2
    6 | 7 => 4
    else => 1
  }

  match opcode {
    -5 => {
      @registers[a] = @counter
      @counter = address
    }
    -4 => @counter = address
    -2 => @memory[address] = @register(a)
    -1 => @registers[a] = @read(address)
    2 | 3 => {
      (low, high) = split(i128(y + x + if opcode == 3 { @carry } else { 0 }))
      @registers[a] = low
      @carry = high
    }
    4 => @registers[a] = @carry
    else => @registers[a] = computed(opcode, y, x)
  }

  :paused
}

fn computed(opcode: Int, y: Int, x: Int) -> Int {
  match opcode {
    1 => x
    5 => (y - x).sign()
    6 => split(i128(y) * x).0
    7 => split(i128(y) * x).1
    8 if x.abs() > 30 => 0
    8 if x >= 0 => split(i128(y) * 3.pow(x)).0
    8 => (2 * y + 3.pow(-x)).floor_div(2 * 3.pow(-x))
    9 => each_digit(y, x, (p, q) => min(p, q))
    10 => each_digit(y, x, (p, q) => max(p, q))
    11 => each_digit(y, x, (p, q) => (p + q + 1).floor_mod(3) - 1)
    12 => each_digit(y, x, (p, q) => p * q)
    else => panic("opcode {opcode} computes nothing")
  }
}

fn each_digit(y: Int, x: Int, combine: fn(Int, Int) -> Int) -> Int {
  (left, right) = (digits_of(y), digits_of(x))
  var value = 0
  for position in reverse 0..30 { value = 3 * value + combine(left[position], right[position]) }
  value
}

fn Model.run(edit self, max_steps: Int) -> Outcome {
  for _ in 0..max_steps {
    outcome = @step()
    if outcome is not :paused { return outcome }
  }

  :paused
}

fn outcome_of_fault(fault: Fault) -> Outcome {
  match fault {
    :bad_instruction(word) => :bad_instruction(word.to_int())
    :bad_address(address) => :bad_address(address)
  }
}

fn outcome_of_run(edit machine: Machine, max_steps: Int) -> Outcome {
  stop = machine.run(max_steps) catch fault { return outcome_of_fault(fault) }
  if stop is :halted { :halted } else { :paused }
}

fn outcome_of_steps(edit machine: Machine, max_steps: Int) -> Outcome {
  for _ in 0..max_steps {
    stop = machine.step() catch fault { return outcome_of_fault(fault) }
    if stop is :halted { return :halted }
  }

  :paused
}

fn expect_same_state(machine: Machine, model: Model) {
  expect machine.counter == model.counter
  expect machine.carry == model.carry and machine.cycles == model.cycles
  for r in -13..=13 { expect machine.register(r).to_int() == model.register(r) }
  for address, value in model.memory { expect machine.read(address).to_int() == value }
}

fn within_reach(edit rng: random.Rng, reach: Int) -> Int { rng.below(2 * reach + 1) - reach }

// Programs lie within this distance of address 0, where their jumps and stores mostly land too.
const span = 12

// A word that's nearly always an instruction, on a few registers.
fn random_instruction(edit rng: random.Rng) -> Int {
  if rng.below(50) == 0 { return within_reach(edit rng, largest) }
  opcode = rng.below(18) - 5
  if opcode == 0 { return 0 }

  head = (opcode * 27 + if opcode == -4 { 0 } else { within_reach(edit rng, 3) }) * 3.pow(24)
  if opcode == 4 { return head }
  if opcode == -3 {
    return head + [0, 8, 16].sum(at => within_reach(edit rng, span) * 3.pow(at))
  }

  b = if opcode is 1 | -4 | -5 { 0 } else { within_reach(edit rng, 3) }
  mode = within_reach(edit rng, 1)
  reach = if mode != 0 { 3 } else if rng.below(8) == 0 { 1_743_392_200 } else { span }
  head + (b * 3 + mode) * 3.pow(20) + within_reach(edit rng, reach)
}

fn expect_random_program_follows_model(seed: u64) {
  var rng = random.new(seed), machine = Machine.new(), model = Model {}
  for address in -span..=span {
    model.memory[address] = random_instruction(edit rng)
    machine.write(address, Word(model.read(address)))
  }

  for _ in 0..200 {
    max_steps = rng.below(12)
    outcome = model.run(max_steps)
    var stepped = copy machine
    expect outcome_of_run(edit machine, max_steps) == outcome
    expect outcome_of_steps(edit stepped, max_steps) == outcome
    expect_same_state(machine, model)
    expect_same_state(stepped, model)

    // Stir the machine, so that it doesn't settle in a loop or stay on a fault.
    register = within_reach(edit rng, 3)
    reach = if rng.below(2) == 0 { span } else { largest }
    model.registers[register] = within_reach(edit rng, reach)
    machine.set_register(register, Word(model.register(register)))

    address = within_reach(edit rng, span)
    model.memory[address] = random_instruction(edit rng)
    machine.write(address, Word(model.read(address)))
    if outcome is not :paused {
      model.counter = address
      machine.jump_to(address)
    }
  }

  for address in -3280..=3280 { expect machine.read(address).to_int() == model.read(address) }
}

test "random programs, stepped or run in pieces of any length, do what the model does" {
  expect_random_program_follows_model(u64(each(0..40)))
}

// The seed is generated, so that `stet test --for` keeps finding new programs.
test "so does the program from any other seed" (seed: u64) {
  expect_random_program_follows_model(seed)
}

test "any word does what the model does" (digits: Digits, values: [Digits; 27]) {
  var machine = Machine.new(), model = Model {}
  model.memory[0] = value_of(digits)
  machine.write(0, Word(model.read(0)))
  for index, value in values {
    model.registers[index - 13] = value_of(value)
    machine.set_register(index - 13, Word(value_of(value)))
  }

  expect outcome_of_run(edit machine, 1) == model.step()
  expect machine.counter == model.counter
  for r in -13..=13 { expect machine.register(r).to_int() == model.register(r) }
}
