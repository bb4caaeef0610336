test "a line is cut into its label, name and operands, whatever blanks surround them" {
  text = each("a:add r1,r2,b+1", " \ta \t: \tadd \tr1 \t, \tr2 ,\tb+1\t ; c: d, e; f")
  [line] = lines(text) else panic("one line")
  expect line.label == "a" and line.name() == "add"
  expect line.operands().map(operand => operand.text) == ["r1", "r2", "b+1"]
}

test "lines are numbered from 1, counting those that are left out" {
  ending = each("\n", "\r\n")
  found = lines(["; a: b", "", "halt", " \t", "end:"].join(ending) + each("", ending))
  expect found == [
    Line { number: 3, label: none, statement: "halt" },
    Line { number: 5, label: "end", statement: "" },
  ]
  expect found.all(line => line.operands().is_empty())
}

test "a CR ends a line only with an LF, and only spaces and tabs are trimmed" {
  statement = each("halt\r", "halt\rhalt", "\u{c}halt", "halt\u{a0}")
  has_lone_cr = statement.has('\r')
  expect lines(statement) == [Line { number: 1, label: none, statement, has_lone_cr }]
  expect lines("halt\r\r\n")
    == [Line { number: 1, label: none, statement: "halt\r", has_lone_cr: true }]
}

test "a byte order mark is skipped" { expect lines("\u{feff}halt") == lines("halt") }

test "these can be labels" {
  label = each("a", "_", "_1", "Z9", "R", "R1", "r1x", "r_1", "rr", "Next", "next1", "halt", "word")
  expect is_label(label)
  expect check_label(label) succeeds
}

test "these can't" {
  label = each("", "1a", "a b", "a-1", "a.b", "é", "next", "r", "r2", "r14", "r007")
  expect not is_label(label)
  expect check_label(label) fails Mistake { .. }
}

test "each register is read" {
  number = each(-13..=13)
  expect register("r{number}") == number
}

test "a register may have leading zeros" { expect register("r007") == 7 and register("r-0") == 0 }

test "nothing else is a register" {
  text = each("r14", "r-14", "r", "r-", "R1", "r+1", "r 1", "r--1", "-r1", "1", "r1x", "r%+")
  expect register(text) fails Mistake { .. }
  expect register("r18446744073709551617") fails Mistake { .. }
}

test expression {
  "0"                               => :decimal(0)
  "-0"                              => :decimal(0)
  "-12"                             => :decimal(-12)
  "000000000000000000000000000012"  => :decimal(12)
  "%+--"                            => :ternary(5)
  "%-"                              => :ternary(-1)
  "%++++++++++++++++++++++++++++++" => :ternary(102_945_566_047_324)
  "table"                           => :label("table", none)
  "table+0"                         => :label("table", 0)
  "table+2"                         => :label("table", 2)
  "r1x\t-\t2"                       => :label("r1x", -2)
  "next"                            => :next(none)
  "next - 1"                        => :next(-1)
}

test "nothing else is a value" {
  text = each(
    "",
    "-",
    "+5",
    "- 5",
    "--5",
    "1 2",
    "1+2",
    "1_000",
    "0x10",
    "1.5",
    "５",
    "%",
    "-%+",
    "% +",
    "%1",
    "%0000000000000000000000000000000",
    "-a",
    "a+",
    "a+-2",
    "a+1+1",
    "a+b",
    "a+%+",
    "a 1",
    "r",
    "r1",
    "r-1",
    "r - 1",
    "r+1",
    "r1+1",
  )

  expect expression(text) fails Mistake { .. }
}

test "a reason quotes its part, and shows what could mislead or garble a terminal as a code" {
  expect mistake("é\t\u{1b}[2J\r", "is odd").reason == "`\\u\{e9}\t\\u\{1b}[2J\\u\{d}` is odd"
}

test "every character is quoted as itself if it's a space, a tab or visible ASCII, or as its code" {
  for code in 0..=0x10ffff {
    symbol = Char.of(u32(code)) else continue
    shown = if code == 9 or 32 <= code <= 126 { "{symbol}" } else { `\u{` + code.hex(1) + "}" }
    expect mistake("{symbol}", "is odd").reason == "`{shown}` is odd"
  }
}
