# Notes

## Open questions
- **Is 31 bits enough for a bound?** Rounding builds up, so a very long sum can trap although it would easily fit. On 2 lanes, a program that keeps adding 1 to 2^60 traps after a billion additions, at half of the range. `tighten` clears the excess, for one reconstruction. A wider bound would put the trap off, and slow every instruction.
- **Should a run's memory be limited?** Each `set` in a program and each cell that's been stored to takes about 4 bytes a lane, so 4,000 of either take 1 GB on 65,536 lanes. A run that asks for too much stops with exit code 102, or the host kills it. It could trap at a limit instead, but SPEC.md gives none.
- **Is a test for equality a "comparison"?** SPEC.md says that comparison needs reconstruction. I took that to mean order (`<`, `<=`). Two numbers in range are equal exactly when their remainders are, so the lanes test that by themselves.
- **When does the machine trap?** I chose the instruction whose result gets a bound beyond the range, even if that result would never have been printed. The trap then names the cause, and no register ever holds a wrapped number.
- **Where do the cycles of loops and addresses go?** SPEC.md has only two kinds of cycle, so they count as cheap lane work.

## Rules that must always hold
1. Every number that's printed is the true integer. If it might not be, the machine traps first.
2. A register's bound is never smaller than the number that it holds.
3. The machine only traps for range when a bound really is beyond what the moduli can represent.
4. Once I've paid to reconstruct a register, I don't pay again until it changes.
5. Adding, subtracting and multiplying never cost a reconstruction.
6. Moduli that share a factor are refused before anything runs, and coprime ones are accepted.
7. Malformed program bytes are refused before anything runs, and no program crashes the emulator, short of using up the host's memory.
8. A number that's been printed isn't lost if I stop the run later. If it can't be written, the run stops and says so.

## Other rules
- A bound keeps 31 significant bits and rounds up, by up to a billionth at each step. So a number that's that close to the end of a large range traps, although it would fit. Over a billion steps with no reconstruction, rounding alone can double a bound.
- Writing the same number to a register isn't a change. Nor is changing it and changing it back between two reconstructions.
- A reconstruction belongs to its register. A copy, a loaded cell, a constant or a quotient is charged when it's first reconstructed.
- A constant that's out of range only traps if its `set` runs.
- Division by zero, an address outside memory, an index that overflows and `input` after the last number all trap.
- The remainder from `mod` has the divisor's sign.
- The cycles are reported after a trap too. The instruction that trapped takes no lane cycle, but pays for what it reconstructed.
- Input that the program never reads is ignored, and a program may run forever.
- A run that's killed reports no cycles. A kill or a full disk during a write can cut that number short, and its line then has no newline.
- A jump's target may be an instruction's number, counted from 0, as it is in a trace or a trap.
