// The contents of a line, where `table` is 40 and `next` is 7.
fn contents_of(text: Str) -> Contents fails Mistake {
  labels = Map<Text, Int>.of_pairs([("table", 40)])
  contents(line_of(text), Scope(labels, next: 7, program_fits: true))
}

fn line_of(text: Str) -> Line { Line { number: 1, label: none, statement: text } }

fn reason_for(text: Str) -> Text {
  _ = contents_of(text) catch mistake { return mistake.reason }
  "no mistake"
}

test "each instruction's operands are in the table's order" {
  x = Operand.negated(-3)
  cases: List<(Text, Instruction)> = [
    ("halt", :halt),
    ("set r1, r2", :set(1, :register(2))),
    ("add r1, r2, -r-3", :add(1, 2, x)),
    ("add_with_carry r1, r2, -r-3", :add_with_carry(1, 2, x)),
    ("read_carry r-13", :read_carry(-13)),
    ("compare r1, r2, -r-3", :compare(1, 2, x)),
    ("multiply r1, r2, -r-3", :multiply(1, 2, x)),
    ("multiply_high r1, r2, -r-3", :multiply_high(1, 2, x)),
    ("shift r1, r2, -r-3", :shift(1, 2, x)),
    ("min_digits r1, r2, -r-3", :min_digits(1, 2, x)),
    ("max_digits r1, r2, -r-3", :max_digits(1, 2, x)),
    ("add_digits r1, r2, -r-3", :add_digits(1, 2, x)),
    ("multiply_digits r1, r2, -r-3", :multiply_digits(1, 2, x)),
    ("load r1, r2, table+1", :load(1, 2, :constant(41))),
    ("store r1, r2, %-+", :store(1, 2, :constant(-2))),
    ("branch r1, -3280, next - 1, 3280", :branch(1, -3280, 6, 3280)),
    ("jump 1743392200", :jump(:constant(1_743_392_200))),
    ("call r13, -r2", :call(13, :negated(2))),
  ]

  for (text, instruction) in cases {
    expect contents_of(text) == :words([instruction.encode()])
    expect size(line_of(text)) == 1
  }
}

test "a value fits its place up to the limit, however it's written, and not beyond" {
  (head, limit) =
    each(("set r1,", 1_743_392_200), ("branch r1, 0, 0,", 3280), ("word", 102_945_566_047_324))
  for (fits, beyond) in [
    ("{limit}", "{limit + 1}"),
    ("-{limit}", "-{limit + 1}"),
    ("table+{limit - 40}", "table+{limit - 39}"),
    ("next-{limit + 7}", "next-{limit + 8}"),
    ("0", "18446744073709551616"),
    ("0", "table+9223372036854775807"),
    ("0", "next - 99999999999999999999"),
  ] {
    expect contents_of("{head} {fits}") succeeds
    expect reason_for("{head} {beyond}").starts_with("`{beyond}` doesn't fit in ")
  }
}

test "a `space` is a count of zeros, even one that no memory could hold" {
  count = each(0, 2, 1 << 50)
  expect contents_of("space {count}") == :zeros(count)
}

test "a faulty line takes the room that it will when it's mended" {
  for (text, room) in [("sett r1", 1), ("add r1", 1), ("word 1, ?, 3", 3), ("space x", 0)] {
    expect size(line_of(text)) == room
  }
}

test reason_for {
  "Halt"                        => "`Halt` isn't the name of an instruction, `word` or `space`"
  "halt 1"                      => "`halt` takes 0 operands, but has 1"
  "set r1 1"                    => "`set` takes 2 operands, but has 1"
  "set r1, 1,"                  => "`set r1, 1,` has a comma with no operand on one side"
  "word 1,,2"                   => "`word 1,,2` has a comma with no operand on one side"
  "word"                        => "`word` takes one or more values"
  "word r1"                     => "`r1` is a register, but a value goes here"
  "space"                       => "`space` takes 1 operand, but has 0"
  "space -1"                    => "`-1` isn't a decimal count, from 0 up"
  "space %+"                    => "`%+` isn't a decimal count, from 0 up"
  "space table"                 => "`table` isn't a decimal count, from 0 up"
  "add r14, r15, ?"             => "`r14` isn't one of the registers, r-13 to r13"
  "jump -r14"                   => "`r14` isn't one of the registers, r-13 to r13"
  "jump Table+1"                => "`Table` isn't a label that any line defines"
  "jump -table"                 => "`-table` isn't a number, or a label or `next` with an optional offset"
  "jump %2"                     => "`%2` needs 1 to 30 of -, 0 and + after the %"
  "branch r1, 0, %+00000000, 0" => "`%+00000000` doesn't fit in a branch address, which is from -3280 to 3280"
}
