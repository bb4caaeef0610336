// Times the machine on a few endless loops, and the packing of a million words.
import ternary { Instruction, Machine, Word }

const steps = 100_000_000

// Fibonacci numbers, modulo 3^30. Each sum waits for the one before it.
const additions: List<Instruction> = [
  :set(1, :constant(1)),
  :add(2, 2, :register(1)),
  :add(1, 1, :register(2)),
  :jump(:constant(1)),
]

// Adds up the thousand words from address 1000, and stores each running total in their place.
const totals: List<Instruction> = [
  :set(1, :constant(999)),
  :load(2, 1, :constant(1000)),
  :add(3, 3, :register(2)),
  :add_digits(3, 3, :register(1)),
  :store(3, 1, :constant(1000)),
  :add(1, 1, :constant(-1)),
  :branch(1, 0, 1, 1),
]

// A random number generator that branches on its own output.
const products: List<Instruction> = [
  :multiply(1, 1, :constant(1_103_515_246)),
  :add(1, 1, :constant(12_346)),
  :shift(2, 1, :constant(-29)),
  :branch(2, 4, 0, 5),
  :add(3, 3, :constant(1)),
  :jump(:constant(0)),
]

// Rewrites the constant in its last instruction but one, each time round.
const rewrites: List<Instruction> = [
  :load(1, 0, :constant(3)),
  :add(1, 1, :constant(1)),
  :store(1, 0, :constant(3)),
  :set(2, :constant(0)),
  :jump(:constant(0)),
]

fn time_program(name: Str, program: [Instruction]) {
  var machine = Machine.new()
  machine.load(ternary.assemble(program))
  start = Clock.monotonic()
  if machine.run(steps) is :halted { panic("{name} should loop forever") }
  report(name, steps, "instructions", Clock.monotonic() - start)
}

fn time_packing() {
  words = List.filled_by(1_000_000, i => Word((i - 500_000) * 123_456_789))
  start = Clock.monotonic()
  bytes = ternary.pack(words)
  middle = Clock.monotonic()
  unpacked = ternary.unpack(bytes)
  end = Clock.monotonic()
  if unpacked != words { panic("the words should have come back") }
  report("pack", words.size, "words", middle - start)
  report("unpack", words.size, "words", end - middle)
}

fn report(name: Str, count: Int, unit: Str, time: Duration) {
  rate = F64(count) / time.float_seconds() / 1_000_000.0
  Console.print("{name.pad_end(10)} {rate.to_fixed(0).pad_start(4)} million {unit} a second")
}

fn main() {
  time_program("additions", additions)
  time_program("totals", totals)
  time_program("products", products)
  time_program("rewrites", rewrites)
  time_packing()
}
