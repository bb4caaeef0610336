// Takes programs from their text to their answer, the ones that go astray too.
import ternary { Address, Fault, Machine, Program, Word, assemble_text, list }
import ./samples { sum_text }

// A new machine, whose counter is still 0.
fn loaded(program: Program, at: Address = 0) -> Machine {
  var machine = Machine.new()
  machine.load(program.bytes, at)
  machine
}

test "a program that's loaded and started at its start gives its answer" {
  var machine = loaded(assemble_text(sum_text, at: 100), at: 100)
  machine.jump_to(100)
  expect machine.run(1000) == :halted and machine.counter == 104
  expect machine.register(2) == Word(5050) and machine.cycles == 301
}

test "one that's loaded elsewhere halts when it branches to where it should have been" {
  var machine = loaded(assemble_text(sum_text, at: 100), at: 0)
  expect machine.run(1000) == :halted and machine.counter == 101
  expect machine.register(2) == Word(100) and machine.cycles == 4
}

test "one that's started elsewhere halts there at once" {
  var machine = loaded(assemble_text(sum_text, at: 100), at: 100)
  expect machine.run(1000) == :halted and machine.counter == 0
  expect machine.register(2) == Word(0) and machine.cycles == 0
}

test "a reused machine runs what's left of the last program, and keeps its registers and cycles" {
  var reused = loaded(assemble_text("set r1, 1\nset r2, 2\nadd r1, r1, 100\nhalt\n"))
  expect reused.run(1000) == :halted

  second = assemble_text("set r1, 7\n")
  reused.load(second.bytes)
  expect reused.register(1) == Word(101) and reused.register(2) == Word(2)
  reused.jump_to(0)
  expect reused.run(1000) == :halted and reused.counter == 3
  expect reused.register(1) == Word(107) and reused.cycles == 6

  var fresh = loaded(second)
  expect fresh.run(1000) == :halted and fresh.counter == 1
  expect fresh.register(1) == Word(7) and fresh.cycles == 1
}

test "a program that strays into zeros of data halts on that line" {
  program = assemble_text("set r1, 7\nt: space 1\nset r2, 9\nhalt\n")
  var machine = loaded(program)
  expect machine.run(1000) == :halted and machine.counter == 1
  expect machine.register(1) == Word(7) and machine.register(2) == Word(0)
  expect program.line_at(machine.counter) == 2
}

test "one that strays into empty memory halts on no line" {
  program = assemble_text("set r1, 7\njump 200\nset r2, 9\nhalt\n")
  var machine = loaded(program)
  expect machine.run(1000) == :halted and machine.counter == 200
  expect machine.register(2) == Word(0) and machine.cycles == 2
  expect program.line_at(machine.counter) is none
}

test "a fault is traced to its line" {
  program = assemble_text("; too far\nset r1, 3280\nload r2, r1, 1\nhalt\n")
  var machine = loaded(program)
  expect machine.run(1000) fails Fault.bad_address(3281)
  expect machine.counter == 1 and machine.cycles == 1
  expect program.line_at(machine.counter) == 3
}

test "data that's an instruction runs and lists as one" {
  program = assemble_text("word 7908027021469\nhalt\n")
  var machine = loaded(program)
  expect machine.run(1000) == :halted and machine.counter == 1
  expect machine.register(1) == Word(1)
  expect list(program.bytes) == "set r1, 1 ; 0\nhalt ; 1\n"
}

test "a program can rewrite one of its own lines" {
  text = "load r2, r0, new\nstore r2, r0, old\nold: set r1, 1\nhalt\nnew: set r1, 2\n"
  var machine = loaded(assemble_text(text))
  expect machine.run(1000) == :halted and machine.counter == 3
  expect machine.register(1) == Word(2) and machine.cycles == 5
}
