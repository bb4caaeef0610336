# Notes

## Open questions
None.

## Rules that must always hold
1. Negating any word is exact, and never overflows.
2. A right shift gives the nearest integer to the divided value.
3. A three-way branch follows the highest nonzero digit.
4. A byte that encodes no group of digits is rejected on loading, and a rejected program leaves the machine as it was. What I pack is what gets loaded.
5. Adding and multiplying lose nothing: what doesn't fit in the word is in the carry digit or the high word.
6. The machine runs what's in its memory now, and gives the same registers, carry and cycle count whether I step it or run it.
7. No program or text can crash or hang the program that's running or assembling it.
8. Text that's accepted loads at its start as just the words that I wrote, with every label at its line's address. So a text with a lone CR, or with a `word` whose number has thousands commas, is never accepted.
9. Whatever the text, a reason has only spaces, tabs and visible ASCII.
10. The listing of any bytes that load, with any names, assembled at the same start, gives exactly those bytes.
11. In a listing, a name appears only on the line of its own address, and as a target only for that address. Every other label is made up, like `at_4` or `at_minus_4`, for just the targets that have no name.

## Other rules
- A machine only finds a halt by stepping on it, so `run(0)` always returns `:paused`.
- One byte order mark at the start of the text is skipped, and no other.
- Spaces and tabs may come around an offset's sign, but not inside a number or a register, or after the minus that negates one. An offset has one sign, so `table+-2` is a fault.
- Decimal numbers, in registers too, may have leading zeros, and `-0` is 0. A `space` count has no sign.
- A statement's name, such as `halt` or `word`, may also be a label.
- A faulty line still takes room, which decides the addresses after it: one word for an instruction or an unknown name, one for each of a `word`'s operands (so two for `word 1,000`), and none for only a comment or a `space` whose count can't be read. A repeated label keeps its first address.
- When a program passes the last address, a line that only refers past the end isn't blamed as well. In a program that fits, a branch to 3,281 is a fault.
- A line with several faults, and no lone CR, is reported for the first of these: its label, its name, a missing or extra operand, its operands from left to right, and passing the last address. A thousands comma comes between the operands on its sides.
- A reason quotes the offending part in full. For a thousands comma, that's the two operands beside it. For the wrong number of operands, it's the statement's name, and not the operands. A character's code there is in lower-case hex with no leading zeros, such as `\u{a0}`.
