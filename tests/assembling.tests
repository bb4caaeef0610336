import ternary { Address, FaultyLine, Machine, Word, assemble, assemble_text, pack }
import ./samples { sum_instructions, sum_text }

fn faulty_lines(text: Str, at: Address = 0) -> List<FaultyLine> {
  _ = assemble_text(text, at) catch error { return error.lines }
  []
}

fn faulty_numbers(text: Str, at: Address = 0) -> List<Int> {
  faulty_lines(text, at).map(line => line.number)
}

test "the text that adds 1 to 100 gives the documented program, with either line end" {
  program = assemble_text((sum_text + each("", "\n")).replace("\n", each("\n", "\r\n")))
  expect program.bytes.size == 30
  expect program.bytes == assemble(sum_instructions)
  expect program.labels == Map.of_pairs([("loop", 1)])
  expect program.line_at(3) == 5

  var machine = Machine.new()
  machine.load(program.bytes)
  expect machine.run(1000) == :halted
  expect machine.register(2) == Word(5050) and machine.cycles == 301
}

test "a program with data, at a negative start, leaves its result at a label" {
  text = """
           call r13, get
           store r1, r0, out
           halt
    get:
           load r-1, r0, table+1
           set r1, -r-1
           jump r13
    table: word 7, %+--, table
    out:   space 2
    end:
    """
  program = assemble_text(text, at: -3)
  expect program.start == -3 and program.bytes.size == 11 * 6
  expect program.labels == Map.of_pairs([("get", 0), ("table", 3), ("out", 6), ("end", 8)])
  for index, line in [1, 2, 3, 5, 6, 7, 8, 8, 8, 9, 9] { expect program.line_at(index - 3) == line }
  for address in [-4, 8, Int.min_value(), Int.max_value()] {
    expect program.line_at(address) is none
  }

  var machine = Machine.new()
  machine.load(program.bytes, at: -3)
  expect [3, 4, 5, 6, 7].map(address => machine.read(address).to_int()) == [7, 5, 3, 0, 0]
  machine.jump_to(-3)
  expect machine.run(100) == :halted and machine.cycles == 7
  expect machine.read(program.labels["out"]) == Word(-5)
}

test "a negative label, a call and data give five words" {
  text = "Back: jump Back\ncall r1, 9\nword 5, 0, 102945566047324"
  expect assemble_text(text, at: -1).bytes
    == assemble([:jump(:constant(-1)), :call(1, :constant(9))])
      + pack([Word(5), Word(0), Word(102_945_566_047_324)])
}

test "`next` follows all of its line's words, and labels differ by case" {
  expect assemble_text("a: word next, a, A\nspace 0\nA: word next-1", at: 10).bytes
    == pack([Word(13), Word(10), Word(13), Word(13)])
}

test "text with no statements gives no bytes" {
  program = assemble_text(each("", "\n", "; a comment\n\n \t\r\n;"))
  expect program.bytes.is_empty() and program.labels.is_empty() and program.line_at(0) is none
}

test "every faulty line is reported once, in order, quoting its offending part" {
  text = """
    top: sett r1, 1
    set r14, 0
    jump nowhere
    top: halt
    add r1, r1
    branch r1, top, 3281, top
    set r1, 1743392201
    r2: halt
    jump top
    """
  lines = faulty_lines(text)
  expect lines.map(line => line.number) == [1, 2, 3, 4, 5, 6, 7, 8]
  for index, part in ["sett", "r14", "nowhere", "top", "add", "3281", "1743392201", "r2"] {
    expect lines[index].reason.starts_with("`{part}` ")
  }
}

test "the error prints a line for each faulty one, with only its first fault" {
  var printed = ""
  _ = assemble_text("a:\na: nop\n: nop\n1a: nop\nnext:\nb: c: halt\nhalt", at: 3277) catch error {
    printed = "{error}"
  }

  expect printed == """
    line 2: `a` is already defined, on line 1
    line 3: `:` has no label before it
    line 4: `1a` isn't a label, which is letters, digits and underscores with no digit first
    line 5: `next` can't be a label, since `next` and names like registers' are reserved
    line 6: `c:` isn't the name of an instruction, `word` or `space`
    line 7: `halt` doesn't fit in memory, whose last address is 3280
    """
}

test "a repeated label keeps its first address" {
  expect faulty_numbers("a: halt\na: halt\nbranch r0, 0, 0, a+3280") == [2]
}

test "a label may follow the last address, but a branch can't go there" {
  program = assemble_text("halt\nset r1, end\nend:", at: 3279)
  expect program.bytes == assemble([:halt, :set(1, :constant(3281))])
  expect program.labels["end"] == 3281
  expect faulty_numbers("halt\nbranch r1, 0, 0, {each("end", "next")}\nend: space 0", 3279) == [2]
  expect faulty_numbers("branch r1, next, next, next", at: 3280) == [1]
}

test "a program may fill the memory" {
  expect assemble_text("space 6561", at: -3280).bytes == List.filled(39_366, u8(121))
}

test "a program that passes the last address is reported on the first line that doesn't fit" {
  expect faulty_numbers("halt\n".repeat(4), at: 3279) == [3]
  expect faulty_numbers("word 1, 2, 3\nhalt", at: 3279) == [1]
  expect faulty_numbers("space 6562", at: -3280) == [1]
  expect faulty_numbers("space 99999999999999999999\n".repeat(each(1, 200)), at: -3280) == [1]
}

test "a line that refers past the end isn't blamed too, but other faults still are" {
  expect faulty_numbers(sum_text, at: 3277) == [6]
  expect faulty_numbers("jump end\nspace 99999999999999999999\nend: branch r0, end, next, 0") == [2]
  expect faulty_numbers("branch r0, end, 3281, 0\nhalt\nend: jump lost\nhalt", 3280) == [1, 2, 3]
  expect faulty_numbers("halt\nsett\nhalt", at: 3280) == [2]
}

test "a number with thousands commas is refused, and the reason says how to mend it" {
  text = each(
    "word 5,050",
    "word -5,050",
    "word 102,945,566,047,324",
    "word 100,200",
    "word 7, 1,000, 8",
    "t: word t+1,000",
    "t: word t+0,000",
  )

  expect faulty_numbers(text) == [1]
  expect faulty_lines(text)[0].reason.ends_with("leave the comma out or put a space after it")
}

test "any other comma in a `word` separates two values" {
  for (text, first, second) in [
    ("word 5, 050", 5, 50),
    ("word 5 ,050", 5, 50),
    ("word 1,20", 1, 20),
    ("word 1,2000", 1, 2000),
    ("word 1,-200", 1, -200),
    ("word %+0,100", 3, 100),
    ("t1: word t1,100", 0, 100),
  ] {
    expect assemble_text(text).bytes == pack([Word(first), Word(second)])
  }
}

test "other statements and comments may have a comma before three digits" {
  expect assemble_text("branch r1,100,200,300").bytes == assemble([:branch(1, 100, 200, 300)])
  expect assemble_text("halt ; 5,050").bytes == assemble([:halt])
}

test "a line with a thousands comma defines its label, and takes a word for each operand" {
  expect faulty_numbers("a: word 1,000\njump a\nset r14, 1\n") == [1, 3]
  expect faulty_numbers("word 1,000\nhalt\nhalt", at: 3278) == [1, 3]
}

test "a thousands comma is reported in its turn among the operands' faults" {
  for (text, part) in [
    ("r1: word 1,000", "r1"),
    ("word 1,000,", "word 1,000,"),
    ("word lost, 1,000", "lost"),
    ("word lost+1,000", "lost"),
    ("word 7, 1,000 , lost", "1,000"),
    ("word next - 1,000,000", "next - 1,000"),
  ] {
    expect faulty_lines(text, at: 3280)[0].reason.starts_with("`{part}` ")
  }
}

const lone_cr_reason = "`\\u\{d}` has no LF after it, and lines must end in LF or CRLF"

test "a CR with no LF after it is a fault, in a comment too" {
  text = each(
    "; adds\rset r1, 100\rhalt\r",
    "set r1, 1 ; one\rset r1, 2\rhalt\r",
    "set r1, 1\rhalt\r",
    "halt ; done\r",
    "halt ; done\r\r\n",
    "\r",
    "\u{feff};\r",
  )

  expect faulty_lines(text) == [FaultyLine { number: 1, reason: lone_cr_reason }]
}

test "a lone CR is reported ahead of its line's other faults" {
  line = each("a: halt", "1a: halt", ": halt", "nop", "set r1", "word 1,000", "space 2")
  expect faulty_lines("a:\n{line} ;\r", at: 3280)
    == [FaultyLine { number: 2, reason: lone_cr_reason }]
}

test "a line with a lone CR defines its label, and takes the room that its statement does" {
  expect faulty_numbers("jump a\r\na: halt ; x\ry\r\nhalt\r\n") == [2]
  expect faulty_numbers("a: ;\r \na: halt") == [1, 2]
  expect faulty_numbers("word 1, 2 ;\r \n;\rhalt\nhalt\nhalt", at: 3278) == [1, 2, 4]
}

test "a comment may hold anything else" {
  comment = each("caf\u{e9}", "\u{0}\u{b}\u{c}\u{1b}\u{85}\u{2028}\u{2029}\u{feff}")
  program = assemble_text("set r1, 1 ; {comment}\r\nhalt ; done\r\n")
  expect program.bytes == assemble([:set(1, :constant(1)), :halt])
  expect program.line_at(0) == 1 and program.line_at(1) == 2
}

test "a reason about the number of operands quotes only the name" {
  (text, reason) = each(
    ("halt \u{200b}", "`halt` takes 0 operands, but has 1"),
    ("set r1, 1,000", "`set` takes 2 operands, but has 3"),
  )

  expect faulty_lines(text) == [FaultyLine { number: 1, reason }]
}

test "only one byte order mark is skipped" {
  expect faulty_numbers("\u{feff}\u{feff}halt") == [1]
  expect faulty_lines("\u{feff}\u{feff}halt")[0].reason.starts_with("`\\u\{feff}halt` ")
}

test "a reason writes an invisible or look-alike character as its code" {
  for (text, number, part) in [
    ("\u{feff}set r1, 1\n\u{feff}set r2, 2\n", 2, `\u{feff}set`),
    ("set r1,\u{a0}1", 1, `\u{a0}1`),
    ("set r1, \u{2212}5", 1, `\u{2212}5`),
    ("lo\u{200b}op: halt", 1, `lo\u{200b}op`),
  ] {
    expect faulty_numbers(text) == [number]
    expect faulty_lines(text)[0].reason.starts_with("`{part}` ")
  }
}
