# Reviews

## 2027-01-07, of ceaacc6

### Bugs

**1. A traced run doesn't end when the pipe that its trace goes to is closed.**

    printf 'again: jmp again\n' > spin.rasm
    rap asm spin.rasm -o spin.rap
    rap run spin.rap --trace 2>&1 | head -3

- Right answer: three lines, and then rap ends at once with 141. README.md says "A closed pipe, as after `| head`, ends the run quietly with 141", and this is the usual way to see the start of a long trace, or why a program loops.
- What it did: it showed the three lines and kept running, until I killed it after 20 s. A program that prints is only ended by its next `print`. So `rap run bird.rap -n 29 --trace 2>&1 < matrix | head -3` took 48 s on a random 60 by 60 matrix, where the whole run takes 0.3 s untraced. On a 100 by 100 matrix with `-n 51`, which takes 4 s untraced, it was still running when I killed it after 270 s.

### For the owner to decide

- **A matrix without its size gets a wrong determinant, with no warning.** Unread input is ignored, as NOTES.md says. Given the rows `2 1 0`, `1 3 1` and `0 1 4` with no `3` before them, all three examples take n to be 2, print 3 and exit with 0. The determinant is 18. Should a halt mention input that's left over?
- **`--lanes auto` can fill the host's memory when a program's bound runs away.** A program that stores 10,000 cells and then squares a number forever traps at once on 8 lanes. With `auto` it took 13 s and 2.5 GB to trap. At that rate 100,000 cells would take 25 GB. `auto` also keeps its input: 10 million small numbers took 460 MB.
- **A summary or a trace that can't be written is lost silently.** `echo 6 | rap run factorial.rap 2>/dev/full` exits with 0, with or without `--trace`. README.md gives exit code 2 if "the output can't be written", which may mean only the numbers.
- **Input is read a line at a time.** A number followed by a space isn't seen until its line ends, and reading the first of 10 million numbers on one line took 700 MB.
- **Assembly whose lines end in a lone CR is taken as one line.** If it begins with a comment, it assembles to an empty program without a word.

### What I tried, and found right

- About 76,000 random programs against a separate Python model, for the numbers, traps, exit codes, both kinds of cycle and the largest bound. A quarter ran on small composite moduli. The rest ran with `auto`, on numbers at the range's edge and multiples of the lanes' primes: N was the fewest, `--lanes N` gave the same bytes, and one lane fewer trapped.
- The three determinants with `auto` on 25,000 matrices, including singular, sparse, huge and scaled Hadamard ones, against exact fractions. README.md's sample runs.
- Odd input, options and assembly: signs, CRLF, byte-order marks, other Unicode, a 10-million-digit number, and a million labels. Program files cut short or doubled, and assembling onto the source through a link.
- Closed, full and non-blocking streams, signals, and a run that appends to its own input.
- Large runs with `auto`: 100,000! (46 s on 48,927 lanes), bounds that outgrow 65,536 lanes, and 200,000 cells on 513 lanes (three times the memory, as README.md says).
- The rounding that NOTES.md describes, at the end of the range and over a billion additions. It can bring an early trap, but gave no wrong number.

## 2027-01-07, a second look, at 0a42b57

### Bugs

I found no new bug. Bug 1 above is still there.

### For the owner to decide

- **Input that's cut short inside its last number gets a wrong determinant, with no warning.** `printf '2\n10 20\n30 4'` is the matrix that ends in `40`, less two bytes. All three examples print -560 and exit with 0, where the whole matrix gives -200. The missing newline is the only sign, and it's also how NOTES.md tells a number that a killed run cut short. Should a last number with nothing after it bring a warning?
- **`--lanes auto` took 11 times as long as `--lanes N` on a program whose numbers grow late.** It counted to 300 million in an index register and then found 10,000!, in 47 s against 4 s. README.md says "usually three or four times", and names only `exdiv` as an exception. The examples took up to five and a half times as long.
- **hadamard.rasm takes minutes on a large sparse matrix, where bareiss.rasm takes seconds.** Take the 500 by 500 matrix with 2 on the diagonal and -1 beside it, whose determinant is 501. With `auto`, hadamard took 227 s and 65 lanes, and bareiss 11 s and 1 lane. Both were right. README.md compares them only on a dense matrix.
- **A negative size can get an answer.** bird.rasm prints 1 and exits with 0 for n = -1, -2 or -3, and hadamard.rasm does for -1. bareiss.rasm traps. Their comments do say that n is 0 or more.
- **A repeated option silently replaces the first.** `-m 7 -m 11 -m 13` runs on 13 alone, and `-m 6,9 -m 251` isn't refused.

### What I tried, and found right

- The text of `--trace`, line by line, on 50,000 random programs against a separate Python model, under prime and composite moduli of every size. The build from before `auto` (d8f6bad) gave the same bytes on each, and was no quicker on five longer runs.
- The big-number code that the proofs take on trust: 34,000 pairs of up to about 300,000 bits, near powers of 2 and 10 and with long carries, through `set`, `input`, `mul`, `div`, `mod`, `exdiv`, `cap` and `print`, against Python.
- The three determinants on 58,000 matrices under small moduli that divide their pivots. Each gave the true answer or trapped for range.
- 37,000 programs with damaged bytes, which were refused just when a separate decoder refused them, and 49,000 damaged sources. Nothing panicked.
- The limits: all 65,536 primes against a sieve, 19,000 moduli of my own, Bareiss's at n = 1,024, each example one size past its memory, and 20,000 constants on 65,536 lanes (5 GB, as README.md warns). `auto` found N where `exdiv` divides by the 12th or the 2,500th prime.
- A terminal, with Ctrl-D, Ctrl-C and a hangup. Slow readers on a pipe, a socket and a terminal, with the run stopped and continued. Four runs writing to one file, one run piped into another, and a program replaced while it ran.
- `asm` with its arguments swapped, odd file names, a named pipe, dangling and hard links, and its source reached through /dev/stdin or /dev/stdout.
