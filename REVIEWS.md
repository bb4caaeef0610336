# Reviews

## 2027-01-07, of 8dc7ef8
**I found no bug.**

### What I tried
I added the package to a new project, and compared a built caller with a model of my own in Python. They agreed on all of these:
- 100,000 texts, of which 29,221 assembled, on their bytes, labels, line numbers and listings, or on which lines are faulty. They had starts at both ends of memory, values at and past each limit, labels like `halt`, `R1` and `at_1`, stray and invisible characters, and ends that were cut off.
- 30,000 listings with names that tie, can't be labels, look like made-up ones or lie far outside memory, and a full memory with 200,000 names. Each assembled back to the same bytes.
- 20,000 runs of random programs, with extreme registers and stores into their own code, on the stop or fault, counter, carry, cycles, registers and memory.

I also tried every byte in each place of a word, some 30 odd texts by hand, eight texts of 9 to 10 MB, README.md's example of a text, the demo and the benchmark.

### For the owner to decide
Each of these follows the written rules, but could hurt a user.
1. **Lines that end in a lone CR can vanish with no error.** `"; adds\rset r1, 100\rhalt\r"` assembles to no bytes, and `"set r1, 1 ; one\rset r1, 2\rhalt\r"` to just its first instruction, since the comment takes the rest. Should a lone CR be a fault in a comment too?
2. **A number with thousands commas becomes several words.** `word 5,050` stores 5 and 50, and README.md's own `102,945,566,047,324` stores five words. Should that be refused, or warned of in the manual?
3. **A program that's loaded at the wrong start halts with a wrong answer.** The sum of 1 to 100, assembled at 100 but loaded and run at 0, which is `load`'s default, gives `:halted` with 100 in place of 5,050. Should a machine be able to load a `Program` at its own start? The same program cut after its third word also halts with 100, which you've already accepted.
4. **A large text can take more memory than README.md suggests.** It says that texts of 10 MB took at most 0.3 s and 450 MB, but five million lines of `x` took 0.7 s and 745 MB. A listing can also be far larger than its text: a label of 10,000 letters at −3,280, and then 6,561 lines of `branch r0,-3280,-3280,-3280`, is 194 KB, and lists with its own labels as 197 MB. Both matter only to a caller who takes strangers' text. Should the manual tell them to limit its size?

The two open questions in NOTES.md behave as it says, and I saw no harm in either.
