# rap, the Remainder Arithmetic Processor

An emulator for a processor that holds each number as its remainders under several coprime moduli, one in each *lane*. Lanes add and multiply without carries, in one cycle. To order, divide or print a number, the machine has to *reconstruct* it, which is slow. Each register carries a bound on its size, and the machine traps rather than let a number wrap around.

## Running it

    stet build -o rap
    ./rap asm examples/bird.rasm -o bird.rap
    ./rap asm examples/bareiss.rasm -o bareiss.rap

Both programs find a determinant. Bird's algorithm never divides, and Bareiss's takes fewer steps but divides in each:

    $ ./rap run bird.rap < examples/matrix.txt
    -4918327734705228791716467329338559064
    lane work       56,792 cycles  99.8%
    reconstruction     128 cycles   0.2%  (2 at 64 each)
    largest bound   2^148.38, of 2^247.00 on 8 lanes

    $ ./rap run bareiss.rap < examples/matrix.txt
    -4918327734705228791716467329338559064
    lane work       10,732 cycles  24.4%
    reconstruction  33,216 cycles  75.6%  (519 at 64 each)
    largest bound   2^222.66, of 2^247.00 on 8 lanes

To watch 6! outgrow three small lanes:

    ./rap asm examples/factorial.rasm -o factorial.rap
    echo 6 | ./rap run factorial.rap --moduli 7,8,9 --trace

| Option of `run` | |
|-|-|
| `--moduli 7,8,9` | Your own moduli, each from 2 to 2^31 − 1. They're refused if two share a factor. |
| `--lanes N` | The N largest primes below 2^31, for N up to 65,536. The default is 8. |
| `--trace` | Shows each instruction, with its first register's remainders and bound. |

Printed numbers go to standard output, and all else to standard error. The exit code is 0 after a halt, 1 after a trap, and 2 if an option, a file or the input is refused.

## The machine

There are 16 number registers, `r0` to `r15`, and 1,048,576 memory cells, each with its remainders and a bound. Sixteen index registers, `x0` to `x15`, hold plain signed 32-bit words for addresses and loop counts. Everything starts at 0.

If the moduli's product is M, the range is every number whose size is less than M/2. Adding or subtracting adds the bounds, and multiplying multiplies them. An instruction traps if its result's bound is beyond the range. Reconstruction shrinks a register's bound to its number's real size, so `tighten` trades cycles for room.

With k lanes, an instruction takes one lane cycle, or k for `input`, `div` and `mod`, which feed a whole number into the lanes. Each register that it reconstructs costs k² more, unless it still holds the number that was last reconstructed from it.

| Opcode | Instruction | What it does | Reconstructs |
|-|-|-|-|
| 00 | `halt` | Stops, as does running past the end | |
| 01 | `set rd, N` | rd = N, an integer of any length | |
| 02, 06 | `mov`, `neg rd, ra` | rd = ra, or −ra | |
| 03, 04, 05 | `add`, `sub`, `mul rd, ra, rb` | rd = ra + rb, ra − rb, or ra × rb | |
| 07, 08 | `load`, `store ra, xa` | Copies from or to the cell at xa | |
| 09 | `input rd` | Reads the next integer from standard input | |
| 10 | `jmp label` | Jumps | |
| 11, 12 | `jeq`, `jne ra, rb, label` | Jumps if ra = rb, or if ra ≠ rb | |
| 20 | `print ra` | Prints ra on a line | ra |
| 21, 22 | `jlt`, `jle ra, rb, label` | Jumps if ra < rb, or if ra ≤ rb | ra, rb |
| 23, 24 | `div`, `mod rd, ra, rb` | rd = ra / rb rounded down, or its remainder | ra, rb |
| 25 | `tighten ra` | Shrinks ra's bound | ra |
| 26 | `xget xd, ra` | xd = ra | ra |
| 30 | `xset xd, W` | xd = W, a 32-bit word | |
| 31, 33 | `xadd`, `xmul xd, xa, xb` | xd = xa + xb, or xa × xb | |
| 32 | `xaddi xd, xa, W` | xd = xa + W | |
| 34 | `xjlt xa, xb, label` | Jumps if xa < xb | |

In assembly, `name:` is a label, `name = r3` names a register, and `;` begins a comment. The opcodes above are in hex, and the top of src/program.stet gives the layout of the bytes.

## What's proved

- A lane's sum, difference and product are exact, for every allowed modulus.
- The bound that an addition, subtraction or multiplication gives its result is at least the sum or the product of its operands' bounds. The operation is refused exactly when that bound is beyond the machine's limit, and the limit is less than M/2.
- Those three operations reconstruct nothing.
- Reconstructing a register is charged once, and not again until its remainders change.
- Moduli are only accepted if no two share a factor, and only refused if two do.

## What's only tested

That every printed number is the true integer is tested, and not proved from end to end. The proofs leave out splitting a number into remainders, reconstructing it, which slots an instruction reads and writes, how close the limit is to M/2, the cycle totals, the decoder and the assembler.

Random programs are compared with a plain machine that keeps whole numbers and exact bounds, for what they print, what they reconstruct and whether they trap. The examples are compared with Python's integers.

## Speed

On one core of a cloud Xeon, it runs about 100 million instructions a second on 8 lanes. A 100 by 100 determinant on 56 lanes takes about half a second by Bareiss's algorithm, and 5 or 6 s by Bird's. Setting up 65,536 lanes takes 8 s. A cell that's been stored to takes about 4 bytes a lane, so many cells on many lanes can exhaust the host's memory.
