// The program that adds 1 to 100, which several files test with.
import ternary { Instruction }

pub const sum_text = """
  ; adds 1 to 100
        set r1, 100
  loop: add r2, r2, r1   ; the total
        add r1, r1, -1
        branch r1, next, next, loop
        halt
  """

// What that text means at address 0, worked by hand.
pub const sum_instructions: List<Instruction> = [
  :set(1, :constant(100)),
  :add(2, 2, :register(1)),
  :add(1, 1, :constant(-1)),
  :branch(1, 4, 4, 1),
  :halt,
]
