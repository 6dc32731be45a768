# Notes

## Open questions
None.

## Rules that must always hold
1. Every number that's printed is the true integer. If it might not be, the machine traps first.
2. A register's bound is never smaller than the number that it holds.
3. The machine only traps for range when a bound really is beyond what the moduli can represent.
4. Once I've paid to reconstruct a register, I don't pay again until it changes.
5. Adding, subtracting and multiplying never cost a reconstruction.
6. Moduli that share a factor are refused before anything runs, and coprime ones are accepted.
7. Malformed program bytes are refused before anything runs, and no program crashes the emulator, short of using up the host's memory.
8. A number that's been printed isn't lost if I stop the run later. If it can't be written, the run stops and says so.
9. A broken promise traps at its own instruction, under any moduli. `exdiv` promises that its division is exact, and `cap` that one number is no larger in size than another.
10. Checking a promise is free. It takes no cycles, tightens no bound and doesn't count as having paid for a register.
11. `cap` never costs a reconstruction. `exdiv` reconstructs only its divisor, unless that shares a factor with a modulus.
12. Once I've paid to invert a register, I don't pay again until it changes.
13. The number of lanes that `--lanes auto` reports is the fewest. Asking for that many gives the same numbers, exit code, trap and summary, and one lane fewer traps for range.
14. A run that halts with input unread always says so, once, and no other run does. That's within README.md's limits: the program has read something, and from a pipe or a terminal only the last line that it read counts. A run never waits for input that its program didn't ask for.
15. A traced run stops at the first line of trace that can't be written.
16. Exit code 0 means that every number, line of trace and summary was written, unless the summary's reader had gone.

## Other rules
- A bound keeps 31 significant bits and rounds up, by up to a billionth at each step. So a number that's that close to the end of a large range traps, although it would fit. Over a billion steps with no reconstruction, rounding alone can double a bound.
- Writing the same number to a register isn't a change. Nor is changing it and changing it back between two reconstructions.
- A reconstruction belongs to its register. A copy, a loaded cell, a constant or a quotient is charged when it's first reconstructed.
- An inverse belongs to its register too, and is kept apart from its reconstruction. Only inverting another number from that register replaces it, and a number's negation is another number.
- An instruction's name isn't reserved, so a label or a register can be called `cap` or `exdiv`.
- A constant that's out of range only traps if its `set` runs.
- Division by zero, an address outside memory, an index that overflows and `input` after the last number all trap.
- The remainder from `mod` has the divisor's sign.
- The cycles are reported after a trap too. The instruction that trapped takes no lane cycle, but pays for what it reconstructed. An `exdiv` that traps inverts nothing.
- A program may run forever.
- Whitespace in the input is a space, a tab, an LF, a CR or a form feed, both between numbers and in what's left unread.
- A lone CR ends a line only in assembly. In the input it's just whitespace.
- All the rest of an input file counts as unread even if a script read part of it before the run. What's added to it during the run may not count. If the rest of it can't be read, that's reported with exit code 2, as for any input.
- A run that's killed reports no cycles. A kill or a full disk during a write can cut that number short, and its line then has no newline.
- A jump's target may be an instruction's number, counted from 0, as it is in a trace or a trap.
- `--lanes auto` doesn't wait for the end of the input, or for the number of lanes to be settled. It reads each number when the program asks, and writes each as it's printed, so rule 8 holds even if the program never halts.
- If a number can't be written under `--lanes auto`, the summary is for the fewest lanes that get as far as printing it.
