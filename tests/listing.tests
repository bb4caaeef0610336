import ternary { PackingError, TooLarge, Word, assemble, assemble_text, list, pack }
import ./samples { sum_instructions, sum_text }

test "with no names, or an empty set of them, labels are made up where a branch goes" {
  bytes = assemble(sum_instructions)
  expect each(list(bytes), list(bytes, names: Map())) == """
    set r1, 100 ; 0
    at_1: add r2, r2, r1 ; 1
    add r1, r1, -1 ; 2
    branch r1, at_4, at_4, at_1 ; 3
    at_4: halt ; 4

    """
}

test "a word that's no instruction lists as its value, and a negative address has a label" {
  bytes = assemble([:jump(:constant(-1)), :call(1, :constant(9))])
    + pack([Word(5), Word(0), Word(102_945_566_047_324)])
  expect list(bytes, at: -1) == """
    at_minus_1: jump at_minus_1 ; -1
    call r1, 9 ; 0
    word 5 ; 1
    halt ; 2
    word 102945566047324 ; 3

    """
}

test "only a target inside the program is a label, and every other number stays a number" {
  bytes = assemble([
    :branch(0, -1, 0, 7),
    :call(2, :constant(6)),
    :jump(:register(3)),
    :call(3, :negated(-4)),
    :set(1, :constant(6)),
    :load(1, 0, :constant(5)),
  ]) + pack([Word(-6)])
  expect list(bytes) == """
    at_0: branch r0, -1, at_0, 7 ; 0
    call r2, at_6 ; 1
    jump r3 ; 2
    call r3, -r-4 ; 3
    set r1, 6 ; 4
    load r1, r0, 5 ; 5
    at_6: word -6 ; 6

    """
}

// What's refused, and what's empty, doesn't depend on the names.
const name_sets: List<Map<Text, Int>> = [
  Map(),
  Map.of_pairs([("start", 0)]),
  Map.of_pairs([("not a label", 0)]),
]

test "no bytes list as no text" { expect list([], each(-3280, 0, 3280), each(name_sets)) == "" }

test "listing refuses what loading does: too little room, then a bad byte, then part of a word" {
  names = each(name_sets)
  expect list([121, 121, 243, 121, 121, 121], 0, names) fails PackingError.bad_byte(2)
  expect list(List.filled(12, u8(121)), 3280, names) fails TooLarge { room: 1 }
  expect list(List.filled(7, u8(255)), 3280, names) fails TooLarge { room: 1 }
  expect list(List.filled(7, u8(255)), 0, names) fails PackingError.bad_byte(0)
  expect list(List.filled(7, u8(121)), 0, names) fails PackingError.incomplete_word(6)
  expect list(List.filled(6, u8(121)), 3280, names) == "halt ; 3280\n"
}

// Lists what a text assembles to at 0, and checks that the listing assembles to the same.
fn listed(text: Str, names: List<(Text, Int)>) -> Text {
  bytes = assemble_text(text).bytes
  listing = list(bytes, names: Map.of_pairs(names))
  expect assemble_text(listing).bytes == bytes
  listing
}

test "a program lists with its own labels, and a target that has no name gets a made-up one" {
  program = assemble_text(sum_text)
  expect list(program.bytes, names: program.labels) == """
    set r1, 100 ; 0
    loop: add r2, r2, r1 ; 1
    add r1, r1, -1 ; 2
    branch r1, at_4, at_4, loop ; 3
    at_4: halt ; 4

    """
}

test "of several names for an address, the first in ASCII order is used, however they're given" {
  names: List<(Text, Int)> = [("loop", 1), ("again", 1), ("Top", 1), ("done2", 4), ("done", 4)]
  expect listed(sum_text, each(names, names.reversed())) == """
    set r1, 100 ; 0
    Top: add r2, r2, r1 ; 1
    add r1, r1, -1 ; 2
    branch r1, done, done, Top ; 3
    done: halt ; 4

    """
}

test "a named line is labelled though nothing targets it, and other numbers stay numbers" {
  text = """
           call r13, get
           store r1, r0, out
           halt
    get:   load r1, r0, table+1
           jump r13
    table: word 7, -5
    out:   space 1
    end:
    """
  program = assemble_text(text, at: -3)
  expect program.labels == Map.of_pairs([("get", 0), ("table", 2), ("out", 4), ("end", 5)])
  expect list(program.bytes, at: -3, names: program.labels) == """
    call r13, get ; -3
    store r1, r0, 4 ; -2
    halt ; -1
    get: load r1, r0, 3 ; 0
    jump r13 ; 1
    table: word 7 ; 2
    word -5 ; 3
    out: halt ; 4

    """
}

test "a name outside the program is ignored, and a target there stays a number" {
  text = "jump 0\ncall r1, 9\nset r2, 0"
  expect listed(text, [("start", 0), ("far", 9), ("beyond", 5000)]) == """
    start: jump start ; 0
    call r1, 9 ; 1
    set r2, 0 ; 2

    """
}

test "so is one that's just outside it, or as far away as can be" {
  names: List<(Text, Int)> = [("a", -1), ("b", 1), ("c", Int.min_value()), ("d", Int.max_value())]
  expect listed("branch r0, -1, 0, 1", names) == "at_0: branch r0, -1, at_0, 1 ; 0\n"
}

test "a name that can't be a label is ignored, even if it comes first" {
  name = each("", "next", "r", "r1", "r-1", "7", "1a", "%+", "a b", "a+1", "a:", "a;", "a\nb", "é")
  expect listed("jump 0", [(name, 0)]) == "at_0: jump at_0 ; 0\n"
  expect listed("jump 0", [(name, 0), ("z", 0)]) == "z: jump z ; 0\n"
}

test "a statement's name is a name like any other" {
  name = each("halt", "word", "space")
  expect listed("jump 0", [(name, 0)]) == "{name}: jump {name} ; 0\n"
}

test "a made-up label gives way to names that are spelled like it" {
  text = "jump 2\njump 0\nhalt"
  expect listed(text, [("at_2", 0)]) == "at_2: jump at_2_ ; 0\njump at_2 ; 1\nat_2_: halt ; 2\n"
  expect listed(text, [("at_2", 0), ("at_2_", 1)])
    == "at_2: jump at_2__ ; 0\nat_2_: jump at_2 ; 1\nat_2__: halt ; 2\n"
  expect listed(text, [("at_2", 2)]) == listed(text, [])
}

test "it gives way even to a name that isn't shown" {
  expect listed("jump 0", [("at_0", 9)]) == "at_0_: jump at_0_ ; 0\n"
  expect listed("jump 0\nhalt", [("at_0", 1), ("Top", 1)])
    == "at_0_: jump at_0_ ; 0\nTop: halt ; 1\n"
}

test "it gives way at a negative address too, to a label that assembling gave" {
  program = assemble_text("at_minus_1: jump next\njump at_minus_1", at: -2)
  expect list(program.bytes, at: -2, names: program.labels)
    == "at_minus_1: jump at_minus_1_ ; -2\nat_minus_1_: jump at_minus_1 ; -1\n"
}
