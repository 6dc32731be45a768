; Reads n, which is 0 or more, and an n by n matrix A. Prints its determinant by Bareiss's method.
;
; It takes only about n^3 / 3 steps, but each one divides:
;
;   A[i][j] = (A[i][j] * A[k][k] - A[i][k] * A[k][j]) / (the previous pivot),  for i, j > k
;
; Each dividend is a new reconstruction. The divisor is charged once for each k, as it doesn't change.
nought   = r0
entry    = r1
other    = r2
leader   = r3           ; A[i][k]
pivot    = r4
previous = r5
sign     = r6
n        = x1
size     = x2
corner   = x3           ; the address of A[k][k]
row_end  = x4           ; the address just past row k
below    = x5           ; the address of A[i][k]
upper    = x6           ; the address of A[k][j]
lower    = x7           ; the address of A[i][j]

        input entry
        xget n, entry
        xmul size, n, n
        jmp more
read:   input entry
        store entry, lower
        xaddi lower, lower, 1
more:   xjlt lower, size, read
        set pivot, 1
        set sign, 1

step:   xjlt corner, size, search
done:   mul pivot, pivot, sign
        print pivot
        halt

search: mov previous, pivot
        xadd row_end, row_end, n
        load pivot, corner
        xaddi below, corner, 0
        jne pivot, nought, clear
lookup: xadd below, below, n
        xjlt below, size, try
        jmp done                ; The column has only zeros, and so the answer is 0.
try:    load pivot, below
        jeq pivot, nought, lookup

        neg sign, sign
        xaddi upper, corner, 0
swap:   load entry, upper
        load other, below
        store entry, below
        store other, upper
        xaddi upper, upper, 1
        xaddi below, below, 1
        xjlt upper, row_end, swap
        xaddi below, corner, 0

clear:  xadd below, below, n
        xjlt below, size, row
        xadd corner, corner, n
        xaddi corner, corner, 1
        jmp step
row:    load leader, below
        xaddi upper, corner, 1
        xaddi lower, below, 1
column: load entry, lower
        load other, upper
        mul entry, entry, pivot
        mul other, other, leader
        sub entry, entry, other
        div entry, entry, previous
        store entry, lower
        xaddi upper, upper, 1
        xaddi lower, lower, 1
        xjlt upper, row_end, column
        jmp clear
