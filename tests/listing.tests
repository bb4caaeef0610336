import ternary { PackingError, TooLarge, Word, assemble, list, pack }
import ./samples { sum_instructions }

test "the program that adds 1 to 100 lists with labels where its branch goes" {
  bytes = assemble(sum_instructions)
  expect list(bytes) == """
    set r1, 100 ; 0
    at_1: add r2, r2, r1 ; 1
    add r1, r1, -1 ; 2
    branch r1, at_4, at_4, at_1 ; 3
    at_4: halt ; 4

    """
}

test "a word that's no instruction lists as its value, and a negative address has a label" {
  bytes = assemble([:jump(:constant(-1)), :call(1, :constant(9))])
    + pack([Word(5), Word(0), Word(102_945_566_047_324)])
  expect list(bytes, at: -1) == """
    at_minus_1: jump at_minus_1 ; -1
    call r1, 9 ; 0
    word 5 ; 1
    halt ; 2
    word 102945566047324 ; 3

    """
}

test "only a target inside the program is a label, and every other number stays a number" {
  bytes = assemble([
    :branch(0, -1, 0, 7),
    :call(2, :constant(6)),
    :jump(:register(3)),
    :call(3, :negated(-4)),
    :set(1, :constant(6)),
    :load(1, 0, :constant(5)),
  ]) + pack([Word(-6)])
  expect list(bytes) == """
    at_0: branch r0, -1, at_0, 7 ; 0
    call r2, at_6 ; 1
    jump r3 ; 2
    call r3, -r-4 ; 3
    set r1, 6 ; 4
    load r1, r0, 5 ; 5
    at_6: word -6 ; 6

    """
}

test "no bytes list as no text" { expect list([], each(-3280, 0, 3280)) == "" }

test "listing refuses what loading does: too little room, then a bad byte, then part of a word" {
  expect list([121, 121, 243, 121, 121, 121]) fails PackingError.bad_byte(2)
  expect list(List.filled(12, u8(121)), at: 3280) fails TooLarge { room: 1 }
  expect list(List.filled(7, u8(255)), at: 3280) fails TooLarge { room: 1 }
  expect list(List.filled(7, u8(255))) fails PackingError.bad_byte(0)
  expect list(List.filled(7, u8(121))) fails PackingError.incomplete_word(6)
  expect list(List.filled(6, u8(121)), at: 3280) == "halt ; 3280\n"
}
