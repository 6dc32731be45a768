# rap, the Remainder Arithmetic Processor

rap computes exact integers, such as the determinants of integer matrices, and shows what they would cost on hardware that was built for modular arithmetic. It's for students and researchers who work with modular methods, and wonder which algorithms would suit such a processor.

The processor is an invented one, which rap emulates. It holds each number as its remainders under several coprime moduli, one in each *lane*. Lanes add and multiply without carries, in one cycle. To order, divide or print a number, the machine has to *reconstruct* it, which is slow. Each register carries a bound on its size, and the machine stops with a *trap* rather than let a number wrap around. So every number that it prints is the true integer. Below, this page says [what's proved](#whats-proved) of that and [what's only tested](#whats-only-tested).

## Finding the determinant of your own matrix

Build rap, and assemble one of the example programs. You only have to do this once.

    stet build -o rap
    ./rap asm examples/bareiss.rasm -o bareiss.rap

Then put your matrix in a file. **Give its size first, and then its rows.** The entries are integers of any length, with spaces or newlines between them. This matrix is 3 by 3:

    cat > my-matrix.txt <<END
    3
    2 1 0
    1 3 1
    0 1 4
    END

Run the program on that file. With `--lanes auto`, rap chooses just enough lanes for your numbers.

    $ ./rap run bareiss.rap --lanes auto < my-matrix.txt
    18
    lane work       148 cycles  94.9%
    reconstruction    8 cycles   5.1%  (8 at 1 each)
    largest bound   44, of 1073741823 on 1 lane

The determinant is 18. The other three lines are the *summary*. It says that the hardware would spend 148 cycles in its lanes and 8 on reconstructing numbers, and that the largest bound was 44, where one lane has room for 1073741823.

If rap warns of [unread input](#unread-input), check that the file begins with the right size, since the answer is probably for a smaller matrix than you meant.

## Comparing algorithms

Three of the examples find a determinant, and they all take the same input. Bird's algorithm never divides, and Bareiss's takes fewer steps but divides in each. The third, hadamard.rasm, is Bareiss's with two [promises](#promises): that its divisions are exact, and that Hadamard's inequality caps each entry. Here they run on a 12 by 12 matrix, with the default of 8 lanes.

    ./rap asm examples/bird.rasm -o bird.rap
    ./rap asm examples/hadamard.rasm -o hadamard.rap

    $ ./rap run bird.rap < examples/matrix.txt
    -4918327734705228791716467329338559064
    lane work       56,792 cycles  99.8%
    reconstruction     128 cycles   0.2%  (2 at 64 each)
    largest bound   2^148.38, of 2^247.00 on 8 lanes

    $ ./rap run bareiss.rap < examples/matrix.txt
    -4918327734705228791716467329338559064
    lane work       10,732 cycles  24.4%
    reconstruction  33,216 cycles  75.6%  (519 at 64 each)
    largest bound   2^222.66, of 2^247.00 on 8 lanes

    $ ./rap run hadamard.rap < examples/matrix.txt
    -4918327734705228791716467329338559064
    lane work        9,588 cycles  62.2%
    reconstruction   5,824 cycles  37.8%  (91 at 64 each)
    largest bound   2^240.83, of 2^247.00 on 8 lanes

These are the cycles for one random 60 by 60 matrix with entries from −999 to 999, on 56 lanes:

| Program | Lane work | Reconstruction | In all |
|-|-:|-:|-:|
| bird | 31,171,008 | 6,272 | 31,177,280 |
| bareiss | 4,787,396 | 220,369,856 | 225,157,252 |
| hadamard | 1,026,060 | 457,856 | 1,483,916 |

## Options and exit codes

These commands let you watch 6! outgrow three small lanes of your own choosing.

    ./rap asm examples/factorial.rasm -o factorial.rap
    echo 6 | ./rap run factorial.rap --moduli 7,8,9 --trace

| Option of `run` | |
|-|-|
| `--moduli 7,8,9` | Your own moduli, each from 2 to 2^31 − 1. They're refused if two share a factor. |
| `--lanes N` | The N largest primes below 2^31, for N up to 65,536. The default is 8. |
| `--lanes auto` | The [fewest lanes](#choosing-the-lanes) on which the run doesn't trap for range. It's refused with `--moduli` or `--trace`. |
| `--trace` | Shows each instruction, with its first register's remainders and bound. |

An option that's given twice is refused, even with the same value. So is a second `--out` for `asm`.

Each number goes to standard output as soon as it's printed, and all else goes to standard error. The exit code is 0 after a halt, 1 after a trap, and 2 if an option, a file or the input is refused, or the output can't be written:

| What can't be written | On a closed pipe, as after `\| head` | Otherwise, as on a full disk |
|-|-|-|
| A number or a line of trace | The run ends quietly with 141 | The run stops there with 2 |
| The summary or a warning | The exit code is unchanged | A run that halted exits with 2, and one that trapped still with 1 |

### Unread input

If a program halts and leaves input, as when a matrix is given without its size, a warning of "unread input" comes just before the summary. The exit code is still 0. Anything but whitespace counts. There's no warning after a trap or a refusal, or if the program read nothing.

If the input is redirected from a file, all the rest of the file counts. **From a pipe or a terminal, only the rest of the last line that was read counts,** since a run never waits for input that its program didn't ask for. So `< matrix.txt` catches an extra row, and `cat matrix.txt |` doesn't.

### Choosing the lanes

`--lanes auto`, or `-n auto`, means `--lanes N`, where N is the fewest lanes on which this program with this input doesn't trap for range. The numbers, the exit code, any trap's message and the summary are those of that run, and the summary names N. **Finding N is the emulator's work, and isn't in the cycles.**

    $ ./rap run bird.rap --lanes auto < examples/matrix.txt
    -4918327734705228791716467329338559064
    lane work       56,357 cycles  99.9%
    reconstruction      50 cycles   0.1%  (2 at 25 each)
    largest bound   2^148.38, of 2^154.00 on 5 lanes

Any other trap, or bad input, ends the run as usual, and N is then the fewest lanes that get that far. If even 65,536 lanes are too few, the run traps as it does on 65,536.

Input is read and numbers are written as the program goes, just as without `auto`. The emulator keeps the numbers that it has read, and after a range trap it silently repeats the run on twice the lanes. Once the run has ended, it repeats it on fewer to find N, so the summary comes a little after the last number.

## The machine

There are 16 number registers, `r0` to `r15`, and 1,048,576 memory cells, each with its remainders and a bound. Sixteen index registers, `x0` to `x15`, hold plain signed 32-bit words for addresses and loop counts. Everything starts at 0.

If the moduli's product is M, the range is every number whose size is less than M/2. Adding or subtracting adds the bounds, and multiplying multiplies them. An instruction traps if its result's bound is beyond the range. Reconstruction shrinks a register's bound to its number's real size, so `tighten` trades cycles for room.

A bound keeps 31 significant bits, and each step rounds it up by no more than a billionth. So a number that's that close to the end of a large range traps, although it would fit. The rounding builds up until the register is reconstructed, and over a billion steps it can double a bound.

With k lanes, an instruction takes one lane cycle, or k for `input`, `div` and `mod`, which feed a whole number into the lanes. Each register that it reconstructs costs k² more, unless it still holds the number that was last reconstructed from it.

| Opcode | Instruction | What it does | Reconstructs |
|-|-|-|-|
| 00 | `halt` | Stops, as does running past the end | |
| 01 | `set rd, N` | rd = N, an integer of any length | |
| 02, 06 | `mov`, `neg rd, ra` | rd = ra, or −ra | |
| 03, 04, 05 | `add`, `sub`, `mul rd, ra, rb` | rd = ra + rb, ra − rb, or ra × rb | |
| 07, 08 | `load`, `store ra, xa` | Copies from or to the cell at xa | |
| 09 | `input rd` | Reads the next integer from standard input | |
| 0A | `cap ra, rb` | Promises that ra is no larger in size than rb, and gives ra the smaller of their bounds | |
| 10 | `jmp label` | Jumps | |
| 11, 12 | `jeq`, `jne ra, rb, label` | Jumps if ra = rb, or if ra ≠ rb | |
| 20 | `print ra` | Prints ra on a line | ra |
| 21, 22 | `jlt`, `jle ra, rb, label` | Jumps if ra < rb, or if ra ≤ rb | ra, rb |
| 23, 24 | `div`, `mod rd, ra, rb` | rd = ra / rb rounded down, or its remainder | ra, rb |
| 25 | `tighten ra` | Shrinks ra's bound | ra |
| 26 | `xget xd, ra` | xd = ra | ra |
| 27 | `exdiv rd, ra, rb` | rd = ra / rb, and promises that rb divides ra | rb, and ra if rb shares a factor with a modulus |
| 30 | `xset xd, W` | xd = W, a 32-bit word | |
| 31, 33 | `xadd`, `xmul xd, xa, xb` | xd = xa + xb, or xa × xb | |
| 32 | `xaddi xd, xa, W` | xd = xa + W | |
| 34 | `xjlt xa, xb, label` | Jumps if xa < xb | |

In assembly, `name:` is a label, `name = r3` names a register, and `;` begins a comment. A line ends with LF, CR LF or a lone CR, in any mixture. The opcodes above are in hex, and the top of src/program.stet gives the layout of the bytes.

### Promises

`exdiv` and `cap` let a program say what it knows, and save reconstructions. The hardware would take its word. The emulator checks each promise, and a broken one traps at its own instruction, with "isn't exact" or "exceeds its cap". **That check is the emulator's work, and isn't in the cycles.** It also tightens no bound, and doesn't count as having paid for a register.

`exdiv rd, ra, rb` reconstructs rb, and traps if that's 0. Then each lane multiplies by rb's inverse. That takes one lane cycle, and 32 more to invert rb, unless rb holds the number that was last inverted from that register. The quotient's bound is ra's bound divided by the size of rb, rounded down to a whole number and then up to 31 bits. If rb shares a factor with a modulus, some lane has no inverse. Then ra is reconstructed too, nothing is inverted, and the bound and the lane cycles are those of `div`.

`cap ra, rb` promises that |ra| ≤ |rb|, of the numbers themselves. ra keeps its number, and gets the smaller of the two bounds. It takes one lane cycle and reconstructs nothing, and a register that's been paid for stays so.

## What's proved

Stet's prover has checked the statements in this section for every case, and `stet prove` checks them again.

src/ideal.stet describes an *ideal processor*, with whole numbers and no remainders. For every decoded program, every set of moduli and every input, the machine is proved to start as that processor does, and to keep in step with it. It has the same numbers, bounds, memory and jumps, the same count of each kind of cycle, and the same traps. That covers splitting a number, the lanes' arithmetic and reconstruction, including the shortcut that reads a small number from its first few lanes.

The proofs cover a run on one set of moduli. `--lanes auto` also repeats the run on other lanes, and that repeating is [only tested](#whats-only-tested).

- **Every printed number is the true integer.** A run writes each one to standard output once, in decimal, and writes nothing else there. The machine only goes on once that write has succeeded.
- **A traced run stops if its trace is lost.** The machine only goes on once the write of an instruction's line has succeeded.
- **A run only gives exit code 0** if the program halted, no write of a number or a line of trace failed, and the summary was written or met a closed pipe. A trap gives 1, whatever becomes of its report.
- **A bound always covers its number,** in every register and cell, and a register's bound is always in range.
- **A range trap comes exactly when a result's bound is M/2 or more.** That bound is the sum or the product of the operands' bounds, the bound that was copied, or a whole number's own size, or what `exdiv` or `cap` gives. It's rounded up to 31 bits, which adds no more than a billionth each time.
- **A register isn't charged** while it holds the number that was last reconstructed from it.
- **Adding, subtracting and multiplying** reconstruct nothing, and take one lane cycle.
- **A broken promise traps at its own instruction,** and a promise that's kept is never called broken.
- **`cap`** reconstructs nothing, takes one lane cycle, and changes no number and no other register's bound.
- **`exdiv`** pays for and tightens only its divisor, unless that shares a factor with a modulus. It isn't charged for an inverse while the register holds the number that was last inverted from it.
- **More lanes never hurt.** A run that doesn't trap for range prints the same numbers and ends the same way with more moduli added to its list. So if a run traps for range, it does on fewer lanes too.
- **`--lanes auto` finds the fewest lanes.** Only its search is proved. If each repeat of the run rightly says whether it stayed in range, the search picks a number of lanes that's enough, where one fewer isn't.
- **The totals of cycles are exact,** and working them out can't overflow.
- **Moduli are refused if two share a factor, and accepted if none do.** The check always ends.
- **Decoding always ends and never panics,** whatever the bytes. A program that it accepts has no register above 15, no jump outside itself and no missing constant.

### Where the proofs stop

- They begin at a list of moduli, a decoded program and the integers that the machine is given. They take the claims of Stet's own libraries, such as `big`, as true.
- They can't show that src/ideal.stet is the processor that this page describes. src/rules.stet proves the rules on charges, promises and traps of it separately, and the tests compare the machine with a separate model.
- They assume that the host has enough memory and stack.
- Running instructions is proved not to panic, except in six functions that add to a count: of cycles, reconstructions, stored numbers or a bound's bits. `Machine.run` lists them. An overflow there would take centuries, or billions of constants. Their arithmetic and indexes are checked at run time, so an overflow would stop the emulator and not give a wrong answer. Loading constants, taking input and writing reports have only those checks too.

## What's only tested

The rest is tested on examples and random cases, by `stet test --scripts`, and isn't proved.

- Tests check the assembler, that bytes decode to the instructions above, and that good programs are accepted.
- They check how the options and the input's numbers are read, and how primes are chosen for `--lanes`.
- They check that `--lanes auto` repeats a run faithfully: it gives the program the same input again, writes no number twice and skips none, and tells a range trap from any other ending. Both the printed numbers and N depend on that. Random programs are compared with trying each number of lanes in turn.
- They check the warning of unread input, and that looking for it never waits. Random inputs are given by files, pipes and terminals.
- They check the text of the summary, the trace and the traps, the largest bound that's reported, and the rest of what's said about exit codes.
- They check that the example programs give the right answers, and that hadamard.rasm keeps its promises. So it's proved that a program's arithmetic is exact, but only tested that these programs compute a determinant.

Random programs are compared after each instruction with the model in src/model.tests, for what they print, their remainders, their bounds, both kinds of cycle and their traps. They draw on every instruction and register, jump both ways, and run under up to 26 moduli. The examples are compared with Python's integers.

## Speed

On one core of a cloud Xeon, it runs about 100 million instructions a second on 8 lanes, or about a million prints. A 100 by 100 determinant on 56 lanes takes about half a second by Bareiss's algorithm, and 5 or 6 s by Bird's. Setting up 65,536 lanes takes 8 s. Each `set` in a program and each cell that's been stored to takes about 4 bytes a lane, so many of them on many lanes can exhaust the host's memory.

`--lanes auto` usually takes three or four times as long as `--lanes N`: 0.3 s for 10,000! on 3,822 lanes, and 40 s for a square that needs 64,000. It can take ten times as long as `--lanes N` when numbers grow late in a run, since each repeat starts from the beginning. It can take a dozen more runs if `exdiv` divides by a multiple of one of the moduli. It needs up to about three times the memory, and room for every number that's been read.

hadamard.rasm is slow on a sparse matrix, whose numbers stay far below the caps that it works out. On the 250 by 250 matrix with 2 on the diagonal and -1 beside it, it took 17 s with `auto`, where bareiss.rasm took 1.5 s.
