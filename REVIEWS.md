# Reviews

## 2027-01-07, of 8dc7ef8
**I found no bug.**

### What I tried
I added the package to a new project, and compared a built caller with a model of my own in Python. They agreed on all of these:
- 100,000 texts, of which 29,221 assembled, on their bytes, labels, line numbers and listings, or on which lines are faulty. They had starts at both ends of memory, values at and past each limit, labels like `halt`, `R1` and `at_1`, stray and invisible characters, and ends that were cut off.
- 30,000 listings with names that tie, can't be labels, look like made-up ones or lie far outside memory, and a full memory with 200,000 names. Each assembled back to the same bytes.
- 20,000 runs of random programs, with extreme registers and stores into their own code, on the stop or fault, counter, carry, cycles, registers and memory.

I also tried every byte in each place of a word, some 30 odd texts by hand, eight texts of 9 to 10 MB, README.md's example of a text, the demo and the benchmark.

### For the owner to decide
Each of these follows the written rules, but could hurt a user.
1. **Lines that end in a lone CR can vanish with no error.** `"; adds\rset r1, 100\rhalt\r"` assembles to no bytes, and `"set r1, 1 ; one\rset r1, 2\rhalt\r"` to just its first instruction, since the comment takes the rest. Should a lone CR be a fault in a comment too?
2. **A number with thousands commas becomes several words.** `word 5,050` stores 5 and 50, and README.md's own `102,945,566,047,324` stores five words. Should that be refused, or warned of in the manual?
3. **A program that's loaded at the wrong start halts with a wrong answer.** The sum of 1 to 100, assembled at 100 but loaded and run at 0, which is `load`'s default, gives `:halted` with 100 in place of 5,050. Should a machine be able to load a `Program` at its own start? The same program cut after its third word also halts with 100, which you've already accepted.
4. **A large text can take more memory than README.md suggests.** It says that texts of 10 MB took at most 0.3 s and 450 MB, but five million lines of `x` took 0.7 s and 745 MB. A listing can also be far larger than its text: a label of 10,000 letters at −3,280, and then 6,561 lines of `branch r0,-3280,-3280,-3280`, is 194 KB, and lists with its own labels as 197 MB. Both matter only to a caller who takes strangers' text. Should the manual tell them to limit its size?

The two open questions in NOTES.md behave as it says, and I saw no harm in either.

## 2027-01-07, of 295d3f9
**I found no bug.**

### What I tried
I looked where the review above didn't, through a caller in a new project. I built it four ways, as optimized, `--dev`, JavaScript and WebAssembly, and each agreed with a Python model of my own on:
- A word's methods called directly: 60,000 pairs, many at the limits or with long runs of one digit, shifts of up to 2^63 − 1 places, and `of`, `from_masks`, `parse`, `pack` and `unpack`.
- `decode` and `encode` on 24,300 words, with every opcode and mode, and fields at their limits or set where they're unused.
- 1,500 machines, each reused for 80 calls: loads over code that has run, refused loads, writes between runs, carrying on after a halt or a fault, and going back to a saved copy.

I also saw that:
- Each of 24 arguments that are out of range panics, as README.md says, and the compiler won't let a caller forge a `Word`, or change a `Program` or the counter directly.
- Over 50 more odd texts give the same answers natively, in JavaScript and in WebAssembly.
- Eleven kinds of text, at 1 MB and at 10 MB, take time roughly in step with their size. The slowest took 3 s, in JavaScript.
- README.md's first example prints what it says, and `stet release` passes.

### For the owner to decide
Each of these follows the written rules, but could hurt a user. The four cases above are still open.
1. **A reused machine runs what's left of the last program.** Run `set r1, 1`, `set r2, 2`, `add r1, r1, 100`, `halt`. Then load the one line `set r1, 7`, call `jump_to(0)` and run. It gives `:halted` with 107 in r1, where a new machine gives 7. Should the manual say to use a new machine for each program?
2. **Straying into data or empty memory looks like a proper halt.** `"set r1, 7\nt: space 1\nset r2, 9\nhalt"` gives `:halted` with r2 still 0, and so does `jump 200` in place of the `space`. README.md warns of this only for damaged bytes. Should it warn those who write text too?
3. **README.md's example of a text panics if it's used as it suggests.** It says to read other programs from a file. With that change, `"set r1, 1\nhalt\n"` panics at `program.labels["total"]`, as any program without that label would. The panic is in the example and not the package, but callers copy examples. Should it allow for a missing label?
4. **An invisible character makes a reason look false.** Join two files that each begin with a byte order mark, as in `"\u{feff}set r1, 1\n\u{feff}set r2, 2\n"`, and the error reads as ``line 2: `set` isn't the name of an instruction, `word` or `space` ``. A pasted zero-width space does the same, and a no-break space before `1` is shown as a plain space in a value that "isn't a number". Should a reason write these as codes too?
