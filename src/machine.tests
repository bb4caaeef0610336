import ./packing { pack }
import ./plain { edges, largest }

test "a load fills its own addresses and no others" {
  var machine = Machine.new()
  machine.write(-2, Word(9))
  machine.write(1, Word(9))
  machine.load(pack([Word(5), Word(-7)]), at: -1)
  expect [-2, -1, 0, 1].map(address => machine.read(address).to_int()) == [9, 5, -7, 9]
  expect machine.counter == 0
}

test "a program can fill all of memory, but no more" {
  var machine = Machine.new()
  machine.load(pack(List.filled_by(6561, index => Word(index - 3280))), at: -3280)
  for address in -3280..=3280 { expect machine.read(address) == Word(address) }

  expect machine.load(pack([Word(1), Word(1)]), at: 3280) fails TooLarge { room: 1 }
  expect machine.read(3280) == Word(3280)
}

test "a program that's rejected isn't loaded in part" {
  var machine = Machine.new()
  good = pack([Word(1), Word(2)])
  expect machine.load(good + [0, 0, 0, 0, 0, 243]) fails PackingError.bad_byte(17)
  expect machine.load(good + [0]) fails PackingError.incomplete_word(12)
  expect machine == Machine.new()
}

test "too little room is reported first, then a bad byte, then a word that's cut short" {
  var machine = Machine.new()
  cut_short = List.filled(each(7..12), u8(121))
  expect machine.load(cut_short, at: 3280) fails TooLarge { room: 1 }
  expect machine.load(cut_short, at: 3279) fails PackingError.incomplete_word(6)

  var damaged = copy cut_short
  damaged[6] = 243
  expect machine.load(damaged, at: 3280) fails TooLarge { room: 1 }
  expect machine.load(damaged, at: 3279) fails PackingError.bad_byte(6)
}

test "a load in the middle of a run leaves the registers, counter, carry and cycles alone" {
  var machine = loaded([:multiply(2, 1, :constant(-1)), :add(1, 1, :constant(1)), :read_carry(3)])
  machine.set_register(1, Word(largest))
  expect machine.run(2) == :paused

  before = copy machine
  machine.load([], at: each(-3280, 0, 3280))
  expect machine == before

  machine.load(pack([Instruction.set(4, :constant(7)).encode()]), at: 3)
  expect machine.registers == before.registers
  expect machine.counter == 2 and machine.carry == 1 and machine.cycles == 5
  expect machine.run(9) == :halted and machine.values([3, 4]) == [1, 7]
}

fn loaded(program: [Instruction]) -> Machine {
  var machine = Machine.new()
  machine.load(pack(program.map(instruction => instruction.encode())))
  machine
}

fn Machine.values(self, registers: [Register]) -> List<Int> {
  registers.map(register => @register(register).to_int())
}

test "a branch goes by the highest nonzero digit" {
  var machine = loaded([:branch(1, -3280, 7, 3280)])
  for value in edges() {
    machine.jump_to(0)
    machine.set_register(1, Word(value))
    expect machine.step() == :paused
    expect machine.counter == if value < 0 { -3280 } else if value == 0 { 7 } else { 3280 }
  }
}

test "the carry joins two words, and only additions change it" {
  var machine = loaded([
    :add(1, 1, :constant(-1)),
    :multiply(5, 1, :register(1)),
    :read_carry(3),
    :add_with_carry(2, 2, :constant(10)),
  ])

  machine.set_register(1, Word(-largest))
  expect machine.run(3) == :paused and machine.carry == -1
  expect machine.run(3) == :halted and machine.carry == 0
  expect machine.values([1, 2, 3]) == [largest, 9, -1]
  expect machine.cycles == 1 + 4 + 1 + 1
}

test "a call returns through its register, even the one that held its target" {
  var machine = loaded([
    :set(1, :constant(3)),
    :call(1, :register(1)),
    :halt,
    :set(2, :negated(1)),
    :jump(:register(1)),
  ])

  expect machine.run(9) == :halted
  expect machine.counter == 2 and machine.values([1, 2]) == [2, -2]
}

test "a halted machine stays as it is, and an endless loop is paused" {
  var machine = Machine.new()
  expect machine.run(0) == :paused
  expect machine.run(Int.max_value()) == :halted and machine == Machine.new()

  machine = loaded([:jump(:constant(0))])
  expect machine.run(1000) == :paused and machine.cycles == 1000
}

test "an address outside memory is a fault that changes nothing" {
  address = each(3281, -3281, 6561)
  x = Operand.constant(address)
  var machine = loaded([each(Instruction.load(1, 0, x), :store(1, 0, x), :jump(x), :call(1, x))])
  machine.set_register(1, Word(7))
  before = copy machine
  expect machine.step() fails Fault.bad_address(address)
  expect machine.counter == 0 and machine.cycles == 0
  expect machine.registers == before.registers and machine.memory == before.memory
}

test "an address doesn't wrap around into memory" {
  var machine = loaded([:load(2, 1, :register(1))])
  machine.set_register(1, Word(largest))
  expect machine.step() fails Fault.bad_address(2 * largest)
}

test "the last address runs, and the one after it is a fault" {
  var machine = Machine.new()
  machine.write(3280, Instruction.set(1, :constant(7)).encode())
  machine.jump_to(3280)
  expect machine.run(2) fails Fault.bad_address(3281)
  expect machine.values([1]) == [7] and machine.cycles == 1
}

test "a call from the last address works, and its return is a fault" {
  var machine = loaded([:jump(:register(1))])
  machine.write(3280, Instruction.call(1, :constant(0)).encode())
  machine.jump_to(3280)
  expect machine.run(2) fails Fault.bad_address(3281)
  expect machine.counter == 0 and machine.values([1]) == [3281]
}

test "running into data is a fault, which the caller can mend" {
  var machine = loaded([:set(1, :constant(7))])
  five = Word(5)
  machine.write(1, five)
  expect machine.run(9) fails Fault.bad_instruction(five)
  expect machine.counter == 1 and machine.cycles == 1

  machine.write(1, Word.zero())
  expect machine.run(9) == :halted
}

test "a program can rewrite an instruction that it has already run" {
  var machine = loaded([:add(1, 1, :constant(1)), :store(2, 0, :constant(0)), :jump(:constant(0))])
  machine.set_register(2, Instruction.multiply(1, 1, :constant(100)).encode())
  expect machine.run(4) == :paused and machine.values([1]) == [100]

  machine.load(pack([Instruction.add(1, 1, :constant(5)).encode()]))
  machine.jump_to(0)
  expect machine.step() == :paused and machine.values([1]) == [105]
}
