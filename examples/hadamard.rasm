; Reads n, which is 0 or more, and an n by n matrix A. Prints its determinant by Bareiss's method,
; as bareiss.rasm does, but keeps the work in the lanes with two promises about each step:
;
;   A[i][j] = (A[i][j] * A[k][k] - A[i][k] * A[k][j]) / (the previous pivot),  for i, j > k
;
; The new A[i][j] is a minor of the original matrix, from rows 0 to k and row i. So the division is
; exact, and by Hadamard's inequality the answer is no larger than the product of those rows' lengths.
;
; In memory each row is followed by its length, or a little more, so a swap moves that too.
; That leaves room for n up to 1,023. The range has to hold a row's sum of squares, and the product
; of two caps.
nought   = r0
entry    = r1
other    = r2
n        = x1
width    = x2           ; n + 1
size     = x3
corner   = x4           ; the address of A[k][k]
row_end  = x5           ; the address of a row's length
below    = x6           ; the address of A[i][k]
upper    = x7           ; the address of A[k][j]
lower    = x8           ; the address of A[i][j]
own_end  = x9           ; the address of row i's length

        input entry
        xget n, entry
        xaddi width, n, 1
        xmul size, n, width
        jmp rows
read:   input entry
        store entry, lower
        xaddi lower, lower, 1
        xjlt lower, row_end, read
        xaddi lower, lower, 1
rows:   xadd row_end, lower, n
        xjlt lower, size, read

; A row's length is the square root of S, the sum of its squares. For any d > 0, that's at most
; S / d + d / 4, which is close if d is about twice the root. Finding a good d takes many
; reconstructions, so it's kept for as long as the rows are much alike.
squares  = r3           ; S
twice    = r4           ; d
quarter  = r5           ; d / 4 + 2, where the 2 makes up for rounding both quotients down
low      = r6           ; d suits an S from low up to high
high     = r7
root     = r8
rest     = r9           ; S / root^2
factor   = r10
two      = r11
four     = r12

        xset lower, 2
        xjlt n, lower, start    ; A single row needs no cap, and its square might be out of range.
        set two, 2
        set four, 4
        xset lower, 0
length: set squares, 0
        xadd row_end, lower, n
sum:    load entry, lower
        mul entry, entry, entry
        add squares, squares, entry
        xaddi lower, lower, 1
        xjlt lower, row_end, sum
        jlt squares, low, guess
        jlt squares, high, keep

guess:  set root, 1             ; This becomes the largest power of 2 whose square is at most S.
        mov rest, squares
climb:  jlt rest, four, found
        set other, 2
square: mov factor, other       ; The factors are 2, 4, 16, 256 and so on, so a huge S takes few steps.
        mul other, factor, factor
        div entry, rest, other
        jle other, entry, square
        mul root, root, factor
        mov rest, entry
        jmp climb
found:  div twice, squares, root
        add twice, twice, root
        div quarter, twice, four
        add quarter, quarter, two
        div low, squares, two
        add high, squares, squares

keep:   div entry, squares, twice
        add entry, entry, quarter
        store entry, row_end
        xaddi lower, lower, 1
        xjlt lower, size, length

; The elimination uses the same registers again.
leader   = r3           ; A[i][k]
pivot    = r4
previous = r5
sign     = r6
volume   = r7           ; the product of the lengths of rows 0 to k
limit    = r8           ; that times the length of row i

start:  set pivot, 1
        set sign, 1
        set volume, 1
        xset row_end, -1

step:   xjlt corner, size, search
done:   mul pivot, pivot, sign
        print pivot
        halt

search: mov previous, pivot
        xadd row_end, row_end, width
        load pivot, corner
        xaddi below, corner, 0
        jne pivot, nought, chosen
lookup: xadd below, below, width
        xjlt below, size, try
        jmp done                ; The column has only zeros, and so the answer is 0.
try:    load pivot, below
        jeq pivot, nought, lookup

        neg sign, sign
        xaddi upper, corner, -1
swap:   xaddi upper, upper, 1
        load entry, upper
        load other, below
        store entry, below
        store other, upper
        xaddi below, below, 1
        xjlt upper, row_end, swap
        xaddi below, corner, 0

chosen: load entry, row_end
        mul volume, volume, entry
        xaddi own_end, row_end, 0
clear:  xadd below, below, width
        xjlt below, size, row
        xadd corner, corner, width
        xaddi corner, corner, 1
        jmp step
row:    xadd own_end, own_end, width
        load limit, own_end
        mul limit, limit, volume
        load leader, below
        xaddi upper, corner, 1
        xaddi lower, below, 1
column: load entry, lower
        load other, upper
        mul entry, entry, pivot
        mul other, other, leader
        sub entry, entry, other
        exdiv entry, entry, previous
        cap entry, limit
        store entry, lower
        xaddi upper, upper, 1
        xaddi lower, lower, 1
        xjlt upper, row_end, column
        jmp clear
