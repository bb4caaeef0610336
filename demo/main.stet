// Has the machine work out factorials, until one no longer fits in a word.
import ternary { Instruction, Machine }

// Registers.
const n = 1
const factorial = 2
const overflow = 3

// n! is stored n words after this address.
const results = 100

const program: List<Instruction> = [
  :set(factorial, :constant(1)),                      // 0
  :store(factorial, n, :constant(results)),           // 1
  :add(n, n, :constant(1)),                           // 2
  :multiply_high(overflow, factorial, :register(n)),  // 3
  :multiply(factorial, factorial, :register(n)),      // 4
  :branch(overflow, 6, 1, 6),                         // 5: round again if the high word is zero
  :halt,                                              // 6
]

fn main() {
  bytes = ternary.assemble(program)
  var machine = Machine.new()
  machine.load(bytes)
  if machine.run(1000) is :paused { panic("the program should have halted") }

  count = machine.register(n).to_int()
  for i in 0..count {
    word = machine.read(results + i)
    Console.print("{"{i}".pad_start(2)}! {"{word}".pad_start(30)}  {word.to_int().with_commas()}")
  }

  Console.print("{count}! overflows. That took {bytes.size} bytes and {machine.cycles} cycles.")
}
