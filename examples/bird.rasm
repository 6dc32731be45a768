; Reads n, which is 0 or more, and an n by n matrix A. Prints its determinant by Bird's algorithm.
;
; It takes about n^4 / 3 multiplications, but never divides or compares, so only n and the answer
; are reconstructed. X starts as A. Each of n - 1 rounds replaces its upper triangle with
;
;   X'[i][j] = A[i][j] * (the sum of X[k][k]) - (the sum of X[i][k] * A[k][j]),  for k > i
;
; and then the determinant is X[0][0]. Memory holds A, X and X', each row by row.
entry    = r1
factor   = r2
total    = r3
diagonal = r4           ; the sum of X[k][k] for k > i
zero     = x0
n        = x1
size     = x2
old      = x3           ; where X starts
new      = x4           ; where X' starts
round    = x5
i        = x6
j        = x7
row      = x8           ; i * n
in_a     = x9           ; addresses
in_x     = x10
first    = x11          ; the address of X[i][i]
last     = x12          ; the address of X[i][n - 1]

        input entry
        xget n, entry
        xmul size, n, n
        xaddi old, size, 0
        xadd new, size, size
        set total, 1
        xjlt zero, n, read
        jmp done

read:   input entry
        store entry, in_a
        xadd in_x, in_a, old
        store entry, in_x
        xaddi in_a, in_a, 1
        xjlt in_a, size, read

rounds: load total, old
        xaddi round, round, 1
        xjlt round, n, start
done:   print total
        halt

start:  set diagonal, 0
        xaddi i, n, 0
rows:   xaddi i, i, -1
        xmul row, i, n
        xadd last, old, row
        xadd first, last, i
        xadd last, last, n
        xaddi last, last, -1
        xaddi j, i, 0

column: xadd in_a, row, j
        load entry, in_a
        mul total, entry, diagonal
        xaddi in_x, first, 0
        jmp more
term:   xadd in_a, in_a, n
        xaddi in_x, in_x, 1
        load entry, in_a
        load factor, in_x
        mul entry, entry, factor
        sub total, total, entry
more:   xjlt in_x, last, term
        xadd in_x, row, j
        xadd in_x, in_x, new
        store total, in_x
        xaddi j, j, 1
        xjlt j, n, column

        load entry, first
        add diagonal, diagonal, entry
        xjlt zero, i, rows

        xaddi in_x, old, 0      ; X and X' change places.
        xaddi old, new, 0
        xaddi new, in_x, 0
        jmp rounds
