# Notes

## Open questions
None.

## Rules that must always hold
1. Every number that's printed is the true integer. If it might not be, the machine traps first.
2. A register's bound is never smaller than the number that it holds, and the machine only traps for range when a bound really is beyond what the moduli can represent.
3. Once I've paid to reconstruct or to invert a register, I don't pay for that again until it changes.
4. Adding, subtracting, multiplying and `cap` never cost a reconstruction. `exdiv` reconstructs only its divisor, unless that shares a factor with a modulus.
5. A broken promise of `exdiv` or `cap` traps at its own instruction, under any moduli. Checking a promise takes no cycles, tightens no bound and doesn't count as having paid for a register.
6. Moduli that share a factor are refused before anything runs, and coprime ones are accepted.
7. Malformed program bytes are refused before anything runs, and no program crashes the emulator, short of using up the host's memory.
8. No output is lost without a sign. A number that's been printed isn't lost if I stop the run later, even under `--lanes auto`. A run stops at the first number or line of trace that can't be written, and says so. Exit code 0 means that those and the summary were all written, unless the summary's reader had gone.
9. The number of lanes that `--lanes auto` reports is the fewest. Asking for that many gives the same numbers, exit code, trap and summary, and one lane fewer traps for range.
10. A run that halts with input unread says so once, within the limits that README.md gives, and no other run does. A run never waits for input that its program didn't ask for.

## Other rules
- What's been paid for belongs to its register, so a copy, a loaded cell, a constant or a quotient is charged afresh. A register keeps its inverse apart from its reconstruction, and a number's negation is another number.
- Division by zero, an address outside memory, an index that overflows and `input` after the last number all trap. A constant that's out of range only traps if its `set` runs.
- The remainder from `mod` has the divisor's sign.
- The cycles are reported after a trap too. The instruction that trapped takes no lane cycle and inverts nothing, but pays for what it reconstructed.
- A run has no limit on its length, and one that's killed reports no cycles. A kill or a full disk during a write can cut that number short, and its line then has no newline.
- If a number can't be written under `--lanes auto`, the summary is for the fewest lanes that get as far as printing it.
- Whitespace in the input is a space, a tab, an LF, a CR or a form feed, both between numbers and in what's left unread. Only an LF ends a line there.
- All the rest of an input file counts as unread even if a script read part of it before the run. What's added to it during the run may not count. If the rest of it can't be read, that's reported with exit code 2, as for any input.
- In assembly, a jump's target may be an instruction's number, counted from 0, as it is in a trace or a trap. A label or a register may have an instruction's name.
