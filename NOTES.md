# Notes

## Open questions
SPEC.md invents a machine and gives none of its numbers. These are the choices that saved programs depend on, so they're the ones to change early if they're wrong.
- **How wide is a word?** 30 digits, which fill six bytes exactly and fit in two 32-bit masks. An address has 8 digits, so that one instruction holds all three targets of a branch.
- **Which byte stands for which five digits?** The byte is their value plus 121, so 243 to 255 are the ones that are rejected. The lowest group of a word comes first.
- **What does an instruction cost?** One cycle, or two if it reaches memory, or four if it multiplies.
- **Should a damaged program be noticed?** Only bad bytes and part words are, as SPEC.md asks. README.md's example, cut to its first three words, loads and halts with 100 in place of 5,050. A length and a checksum would catch that, but would change the format, and programs could no longer be joined end to end.

This one doesn't affect saved programs:
- **Should the counter always be an address?** It's 3,281 once a program has run off the end, even before the step that faults. So a program can make a debugger panic, if that calls `read(machine.counter)` without `Address.of`. The alternative is for `counter` to be none there, which would make every caller handle it.

## Rules that must always hold
1. Negating any word is exact, and never overflows.
2. A right shift gives the nearest integer to the divided value.
3. A three-way branch follows the highest nonzero digit.
4. A byte that encodes no group of digits is rejected on loading, and a rejected program leaves the machine as it was. What I pack is what gets loaded.
5. Adding and multiplying lose nothing: what doesn't fit in the word is in the carry digit or the high word.
6. The machine runs what's in its memory now, and gives the same registers, carry and cycle count whether I step it or run it.
7. No program can crash or hang the program that's running it.

## Other rules
- If a program has several faults, `load` reports too little room first, then the first bad byte, and then a word that's cut short. An empty program loads, and changes nothing.
- `load` doesn't move the counter, which starts at 0. A program that's loaded elsewhere needs a `jump_to`.
- An address never wraps. The instruction at 3,280 runs, and if it doesn't jump, the counter is then 3,281 and the next step is a fault.
- A machine only finds a halt by stepping on it, so `run(0)` always returns `:paused`.
- `Word.parse` accepts leading zeros, up to 30 digits in all, and no spaces.
