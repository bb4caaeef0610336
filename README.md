# ternary

This Stet package runs an invented computer whose digits are minus one, zero and one, for anyone who wants to see how a base-three machine would behave. The computer has 30-digit words, 27 registers, 6,561 words of memory and three-way branches. You write a program for it as text, and the package assembles it and runs it.

This page shows [how to run a program](#run-a-program) and [what can go wrong](#a-halt-can-hide-a-wrong-answer). It then describes [the text](#programs-as-text), [the machine](#the-machine), [listings](#listings) and [words](#words), and ends with [what's proved](#whats-proved) and [what's only tested](#whats-only-tested).

## Run a program
Add the package to your project with `stet add DIR club/ternary`, where DIR is this folder. Then save this example as src/main.stet, and run it with `stet run src/main.stet`. It assembles a text that adds up 1 to 100, runs it for at most 1,000 steps, and reads the answer at the label `total`.

```stet
import club/ternary { Address, Machine }

const text = """
  ; adds 1 to 100
         set r1, 100
  loop:  add r2, r2, r1   ; the total
         add r1, r1, -1
         branch r1, next, next, loop
         store r2, r0, total
         halt
  total: space 1
  """

fn main() {
  program = ternary.assemble_text(text)
  var machine = Machine.new()
  machine.load(program.bytes, at: program.start)
  machine.jump_to(program.start)
  stop = machine.run(1000)

  match program.line_at(machine.counter) {
    some(line) => Console.print("{stop} on line {line}")
    none => Console.print("{stop} outside the program, at {machine.counter}")
  }

  if program.labels.get("total") is some(total) and Address.of(total) is some(address) {
    Console.print("the total is {machine.read(address).to_int()}")
  }
}
```
It prints:
```text
halted on line 7
the total is 5050
```

The `branch` goes to its first, second or third address as r1 is negative, zero or positive, and `next` means the following line. You can also read an answer from a register, as in `machine.register(2).to_int()`. To try other programs without recompiling, read the text from a file.

`run` returns `:halted` when it reaches a halt, and `:paused` if its steps run out first. In that case the answer isn't ready, and another call carries on. A faulty text makes `assemble_text` fail, and a fault in the running program makes `run` fail. The example lets those failures end `main`, which prints them.

## A halt can hide a wrong answer
A word of zero is a halt, and a new machine's memory is all zeros. So `:halted` only says that the machine met a zero, and each of these mistakes can end that way, with a wrong answer and no error.

- **A program is loaded or started somewhere other than its `start`.** Its labels were worked out for that address, but `load` uses 0 unless you say otherwise, and doesn't move the counter. If the sum above is assembled at 100 and loaded at 0, it halts with 100 in r2. If it's loaded at 100 but started at 0, it halts at once. Always pass `program.start` to both `load` and `jump_to`, as the example does.
- **A reused machine runs what's left of the last program.** Loading changes only the addresses that it fills, so a shorter program can run on into the older one. The machine also keeps its registers, its carry and its count of cycles. Use `Machine.new()` for each program.
- **A program strays into zeros of data, or into empty memory.** It halts if it runs into a `space`, or jumps to an address where nothing was loaded. Put data after a `halt` or a `jump`, and check that `program.line_at(machine.counter)` is the line of a `halt` that you wrote. If the program strayed, that's a line of data, or none.
- **A program's bytes are damaged.** Packed bytes have no length and no checksum, so a program that's cut between two words, or has a byte changed to another valid one, still loads. If you store or send them, keep a checksum of your own.

## Programs as text
A line has an optional label with a colon, an optional statement, and an optional comment from `;` on. It ends in LF, CRLF or the end of the text. Spaces and tabs may surround its parts, and may come before the colon. A CR with no LF right after it doesn't end a line, and is a fault anywhere, in a comment too. It's reported ahead of its line's other faults. A comment may hold anything else.

| Part | How it's written | Examples |
|-|-|-|
| Instruction | Its name in lower case, and then its operands in the order of [the table of instructions](#instructions), separated by commas | `add r2, r2, r1` |
| Data | `word` and one or more values, or `space` and a decimal count of zero words, from 0 up | `word 7, %+--, table`, `space 2` |
| Register | `r-13` to `r13` | `r0`, `r-2` |
| x | A register, a negated one or a value | `r2`, `-r2`, `-r-2`, `100` |
| Value | A decimal number, `%` and 1 to 30 ternary digits, or a label or `next` with an optional decimal offset | `-5`, `%+--`, `table+2`, `next - 1` |
| Label | ASCII letters, digits and underscores, with no digit first. Case matters. It can't be `next`, `r`, or `r` followed by only digits | `loop`, `Table_2` |

A label is the address where its line's words would begin, and may be used before it's defined. `next` is the address just after its line's words. A value has to fit its place, as a constant, a branch address or a word. Nothing wraps.

A number has no thousands commas. Since `word 5,050` could be one value or two, a comma in a `word` is a fault if a decimal number or offset comes right before it, and a value of exactly three digits, with no sign, right after it, with no space or tab on either side. That includes `word 100,200` and `word table+1,000`. Leave the comma out for one value, or put a space after it for two. Other statements have no such rule, so `branch r1,100,200,300` is fine.

`ternary.assemble_text(text, at: 0)` returns a `Program`:

| Read | For |
|-|-|
| `bytes`, `start` | The packed words, and the address to load them at. Loading doesn't move the counter, so call `jump_to` as well |
| `labels` | A Map from each label to its address. A label after the last word of memory is 3,281, which is no address, so check with `Address.of` before you `read` it |
| `line_at(address)` | The line that an address came from, or none. After a fault, `line_at(machine.counter)` is where it happened |

If any line is faulty, it gives no program and fails with an `AssemblyError`. Its `lines` has each faulty line once, in order, with its `number` (from 1) and a `reason`. It prints a line for each, such as ``line 2: `r14` isn't one of the registers, r-13 to r13``. A reason writes every character as its code, such as `\u{feff}`, except for spaces, tabs and visible ASCII. A label on a faulty line still counts as defined, and a repeated label is the later line's fault. A program that passes the last address is reported only on the first line that doesn't fit.

## The machine
Registers are numbered −13 to 13, and addresses −3,280 to 3,280. Code and data share the memory, so a program can rewrite itself. Everything starts as zero, including the counter, and no register is special.

| Call | What it does |
|-|-|
| `load(bytes, at: 0)` | Copies packed words into memory, and leaves the rest of the machine alone. It fails on too little room, a bad byte or a word that's cut short, in that order. An empty program loads, and changes nothing |
| `run(max_steps)`, `step()` | Runs at most that many instructions, or one, and returns `:halted` or `:paused`. A halt is a step, and the counter stays on it |
| `register(r)`, `read(address)`, `counter`, `carry`, `cycles` | Read its state |
| `set_register(r, word)`, `write(address, word)`, `jump_to(address)` | Change it |

A run fails with `:bad_instruction(word)` on a word that's no instruction, and with `:bad_address(n)` if the program reaches outside memory or runs off its end. The counter stays where the fault was.

An address never wraps. The instruction at 3,280 runs, and if it doesn't jump, the next step is a fault. **The counter is then 3,281, which is no address,** so `machine.read(machine.counter)` would panic. To show the next instruction, check with `Address.of(machine.counter)` first.

### Instructions
The table gives each instruction as a Stet value. In a text, `:add(1, 2, :constant(5))` is written `add r1, r2, 5`.

Below, a and b are registers. The operand x is `:constant(n)` within ±1,743,392,200, `:register(r)` or `:negated(r)`. So to subtract, add a negated register, and to negate or for "not", set from one.

| Opcode | Instruction | Effect | Cycles |
|-:|-|-|-:|
| 0 | `:halt` | Stops | 0 |
| 1 | `:set(a, x)` | a = x | 1 |
| 2 | `:add(a, b, x)` | a = b + x, and the 31st digit goes in the carry | 1 |
| 3 | `:add_with_carry(a, b, x)` | The same, of b + x + carry. Only these two change the carry | 1 |
| 4 | `:read_carry(a)` | a = carry | 1 |
| 5 | `:compare(a, b, x)` | a = the sign of b − x, which can't overflow | 1 |
| 6, 7 | `:multiply(a, b, x)`, `:multiply_high(a, b, x)` | a = the low or the high word of b × x | 4 |
| 8 | `:shift(a, b, x)` | a = b shifted left by x digits, or right if x is negative | 1 |
| 9 to 12 | `:min_digits(a, b, x)`, `:max_digits`, `:add_digits`, `:multiply_digits` | a = b and x, combined digit by digit | 1 |
| −1, −2 | `:load(a, b, x)`, `:store(a, b, x)` | Reads a from, or writes it to, the address b + x | 2 |
| −3 | `:branch(a, minus, zero, plus)` | Goes to one of three addresses, by a's highest nonzero digit | 1 |
| −4 | `:jump(x)` | Goes to x | 1 |
| −5 | `:call(a, x)` | Goes to x, with the address to return to in a | 1 |

To build a program in Stet and not as text, pass a list of instructions to `ternary.assemble`. You then work out the addresses yourself.

```stet
import club/ternary { Machine }

fn main() {
  bytes = ternary.assemble([
    :set(1, :constant(100)),  // 0: register 1 counts down
    :add(2, 2, :register(1)),  // 1: register 2 is the total
    :add(1, 1, :constant(-1)),  // 2
    :branch(1, 4, 4, 1),  // 3: to 4 if it's minus, 4 if it's zero and 1 if it's plus
    :halt,  // 4
  ])

  var machine = Machine.new()
  machine.load(bytes)
  stop = machine.run(1000)
  total = machine.register(2)
  Console.print("{stop}: {total} is {total.to_int()}, in {machine.cycles} cycles")
}
```
It prints the total both as a word and as a number:
```text
halted: +-+0-+00+ is 5050, in 301 cycles
```
demo/main.stet is a longer example, which works out factorials. Run it from this folder with `stet run demo/main.stet`.

`instruction.encode()` and `Instruction.decode(word)` convert to and from a word. From its highest digit, that's the opcode (3 digits), a (3), b (3), x's mode (1) and x's number (20). The mode is 0 for a constant, 1 for a register and −1 for a negated one. A branch has three 8-digit addresses after a. Unused fields have to be zero.

bench/main.stet measures the speed. On one core of a shared server, its loops ran 150 to 250 million instructions a second, and about 70 million for the one that multiplies.

## Listings
A listing turns packed bytes back into text. This example lists a program with its own labels.

```stet
import club/ternary

const text = """
        set r1, 3
  loop: add r1, r1, -1
        branch r1, next, next, loop
        store r1, r0, out
        halt
  out:  space 1
  """

fn main() {
  program = ternary.assemble_text(text)
  listing = ternary.list(program.bytes, at: program.start, names: program.labels)
  for line in listing.lines() { Console.print(line) }
}
```
It prints:
```text
set r1, 3 ; 0
loop: add r1, r1, -1 ; 1
branch r1, at_3, at_3, loop ; 2
at_3: store r1, r0, 5 ; 3
halt ; 4
out: halt ; 5
```

`ternary.list(bytes, at: 0)` gives one line for each word, with its address as a comment, and that text assembles at the same start to the same bytes. It fails just as `load` would. Bytes don't say what's data, so any word that's an instruction is listed as one, like the last zero above, and the rest as `word`. Where a branch, or a jump or a call to a constant, goes to an address in the program, that line gets a label such as `at_4` or `at_minus_4`.

To see your own names, also pass `names`, a Map from each name to its address, such as a program's `labels`. The listing still assembles to the same bytes, and the same bytes are refused.
- A line whose address has a name is labelled with it, even if nothing goes there, and a branch, jump or call to it is written with that name. Every other number stays a number, like the `store`'s 5 above.
- Of several names for an address, the first in ASCII order is used, so `Top` comes before `again`, and `done` before `done2`.
- A name is ignored if its address is outside the program, or if it can't be a label, as `next`, `r1` and `my loop` can't.
- A target in the program that has no name still gets a made-up label. If that's spelled like any of your names, underscores are added until it isn't, as in `at_4_`.

## Words
You can also use words by themselves, with no machine. A `Word` is two bit masks, `plus` and `minus`, and holds any number within ±102,945,566,047,324. It prints highest digit first, so 5, which is 9 − 3 − 1, is `+--`.

| To | Call |
|-|-|
| Make one | `Word.zero()` or `Word(5)`. For input, `Word.of(n)`, `Word.parse("+--")` and `Word.from_masks(plus, minus)` return none if it's no word |
| Read one | `to_int()`, `digit(position)`, `sign()`, `compare(other)` |
| Do arithmetic | `negate()`. `add(other, carry)` and `subtract(other)` give a `word` and a `carry`, and `multiply(other)` gives a `low` and a `high` word |
| Shift | `shift_left(places)` loses the digits that leave the word. `shift_right(places)` gives the nearest integer |
| Combine digits in pairs | `min_digits` ("and"), `max_digits` ("or"), `add_digits` (with no carries), `multiply_digits` |
| Pack | `ternary.pack(words)`, `ternary.unpack(bytes)` |

`Word.parse` accepts leading zeros, up to 30 digits in all, and no spaces.

A packed word is six bytes, lowest digits first. Each byte is the value of five digits plus 121, so 243 to 255 are rejected.

## Memory for large texts
The package puts no limit on a text's size or a name's length. **If you take text from strangers, limit both:** the text's size before you assemble it, and the length of its labels before you list with them.
- In a native build, texts of 10 MB took at most 1 s and 800 MB to assemble. The worst were five million faulty lines of one character, such as `x`. Printing that whole error took up to 1,450 MB in all, so show only its first few `lines`.
- A listing grows with its names' length, since each use writes a name in full. A text of 194 KB, with one label of 10,000 letters that every branch goes to, lists with its own labels as 197 MB. A listing has at most 6,561 lines, each of at most 80 bytes plus four times the longest name. So names of up to 100 letters keep it under 3.2 MB.

slow/memory.py measures the peaks again, and compares them with these.

## Arguments that are out of range
A register, an address or a number that you pass is checked at run time unless the compiler can prove it, and panics if it's out of range, as does a negative count of steps or places, a `digit` position outside 0 to 29, or a carry that's no digit. For input, `Register.of(n)`, `Address.of(n)` and `Constant.of(n)` return none instead.

## What's proved
The compiler proves these for every input, though the proofs don't cover running out of memory. `stet prove` checks them again.

### Of words
- A word's masks never overlap, each number has just one word, and `Word(n)`, `to_int()` and `digit` agree with what its digits are worth.
- `Word.of` and `Word.from_masks` return none exactly when there's no such word, and otherwise give that word.
- Negating any word is exact, and never overflows.
- `shift_right` gives the nearest integer to the divided value, for any number of places. `shift_left` gives the low 30 digits of the product.
- `add` and `subtract` are exact, counting the carry, and so is `multiply`, counting the high word.
- `sign` is the highest nonzero digit and the sign of the value, and `compare` orders words by value.
- The four kinds of logic give the right `digit` in every position.
- A word prints as its digits, with no leading zeros, and parses back to itself. `Word.parse` accepts just 1 to 30 of `-`, `0` and `+`, and gives what they're worth.

### Of packing and loading
- `pack`, `unpack` and `load` follow the format above. Packed words unpack to the same words, and load as the same words wherever there's room.
- Every instruction decodes from its word, and no other word decodes to it. What `assemble` makes loads as the same instructions.
- `unpack` and `load` never panic. They fail exactly when there's too little room (for `load`), a byte above 242 or a word that's cut short. They report the first of those that applies, with the room or the first offset.
- A load that fails changes nothing. One that succeeds changes only the addresses that it fills, and not the registers, the counter, the carry or the cycles.

### Of the machine
- A step runs the instruction that's in memory now, even if it has been rewritten. It has the effect and takes the cycles in the table, moves the counter, and changes nothing else. So the machine's negation, shifts, sums and products are as exact as a word's, and its branch follows the highest nonzero digit. src/effects.stet is the table as the proof reads it.
- A step faults exactly when its word is no instruction or an address is outside memory. It names that word or address, and changes nothing.
- `run(n)` is the same as n calls of `step()` that end early at a halt or a fault. It gives the same answer, and leaves the same machine.
- A run ends, and no program can make it panic, short of counting 2^63 cycles.
- A run allocates nothing in this package's native build. That isn't checked again in your program, or for JavaScript.
- A new machine is all zero, and `set_register`, `write` and `jump_to` change just what they name.

### Of assembling a text
- `assemble_text` ends and never panics, whatever the text. No text makes the example under "Run a program" panic either, which test/readme.sh proves.
- An accepted program loads at its start, and changes only the addresses that came from a line.
- It holds the words that each line was read as, in order, and nothing else. `labels` has every label at its line's address, and `line_at` traces each address to its line.
- A text that has a CR with no LF right after it is never accepted.
- An error names at least one line, in order, and none twice. Its reasons have only spaces, tabs and visible ASCII.

### Of listing
- `list` ends and never panics, whatever the bytes or the names.
- It refuses just what `load` does, with the same error, whatever the names.
- In the step that chooses the labels, a name goes only to its own address. Of an address's names that can be labels, the first in ASCII order wins. Every target in the program gets a label, only a target gets a made-up one, and nothing outside the program gets any.

The claims are beside the code in src/, and the ones about several calls are in proved.stet.

## What's only tested
The rest is tested against slow versions that use ordinary integers or one digit at a time, or on cases worked by hand. `stet test --scripts` runs those tests, and the examples on this page.
- Reading a text is only tested: how it's cut into numbered lines, which lines are faulty, as by a thousands comma, and which words a line stands for. So it isn't proved that a correct text is accepted, or that `jump loop` goes to `loop`.
- What a listing says, how large it is, and that it assembles to the same bytes are only tested, with names or without. That includes the work around choosing its labels: giving that step your names and the whole program, telling which names can be labels, keeping made-up labels distinct, and writing the labels into the text.
- The number of each opcode and mode, and where each field lies in the word, are only tested. The proofs just say that encoding and decoding agree.
- The ranges of registers, addresses and constants are only tested, and so is the wording of errors.
- Tests check that assembling is quick for a large text, and listing for many names.
