# Notes

## Open questions
- **Should a reason about the number of operands quote them?** With a zero-width space pasted after `halt `, the reason is "`halt` takes 0 operands, but has 1". It quotes only the name, so the invisible operand isn't shown, and the reason can still look false. I kept its wording, since only how a quoted character is written was to change.

## Rules that must always hold
1. Negating any word is exact, and never overflows.
2. A right shift gives the nearest integer to the divided value.
3. A three-way branch follows the highest nonzero digit.
4. A byte that encodes no group of digits is rejected on loading, and a rejected program leaves the machine as it was. What I pack is what gets loaded.
5. Adding and multiplying lose nothing: what doesn't fit in the word is in the carry digit or the high word.
6. The machine runs what's in its memory now, and gives the same registers, carry and cycle count whether I step it or run it.
7. No program can crash or hang the program that's running it.
8. The listing of any bytes that load, with any names, assembled at the same start, gives exactly those bytes.
9. Text that's accepted loads at its start as just the words that I wrote, with every label at its line's address.
10. No text can crash or hang the program that's assembling it.
11. In a listing, a name appears only on the line of its own address, and as a target only for that address.
12. With no names, a listing has only made-up labels, `at_4` or `at_minus_4`, on just the lines that are targets.
13. A text with a lone CR, or with a `word` whose number has thousands commas, is never accepted.
14. Whatever the text, a reason has only spaces, tabs and visible ASCII.

## Other rules
- If a program has several faults, `load` reports too little room first, then the first bad byte, and then a word that's cut short. An empty program loads, and changes nothing.
- `load` doesn't move the counter, which starts at 0. A program that's loaded elsewhere needs a `jump_to`.
- An address never wraps. The instruction at 3,280 runs, and if it doesn't jump, the counter is then 3,281 and the next step is a fault.
- A machine only finds a halt by stepping on it, so `run(0)` always returns `:paused`.
- `Word.parse` accepts leading zeros, up to 30 digits in all, and no spaces.
- A faulty line still takes room, which decides the addresses after it: one word for an instruction or an unknown name, one for each of a `word`'s operands (so two for `word 1,000`), and none for only a comment or a `space` whose count can't be read. A repeated label keeps its first address.
- When a program passes the last address, a line that only refers past the end isn't blamed as well. In a program that fits, a branch to 3,281 is a fault.
- A line with several faults is reported for the first of these: a lone CR, its label, its name, a missing or extra operand, its operands from left to right, and passing the last address. A thousands comma comes between the operands on its sides, and its reason quotes those two.
- Spaces and tabs may come before a label's colon and around an offset's sign, but not inside a number or a register, or after the minus that negates one. An offset has one sign, so `table+-2` is a fault.
- Decimal numbers, in registers too, may have leading zeros, and `-0` is 0. A `space` count has no sign.
- A statement's name, such as `halt` or `word`, may also be a label.
- A byte order mark at the start of the text is skipped.
- A reason quotes the offending part in full. A character's code there is in lower-case hex with no leading zeros, such as `\u{a0}`.
