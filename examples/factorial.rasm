; Reads n, which is 0 or more, and prints n!. Only the print needs a reconstruction.
n       = r1
factor  = r2
product = r3
one     = r4

        input n
        set one, 1
        set product, 1
again:  jeq factor, n, done
        add factor, factor, one
        mul product, product, factor
        jmp again
done:   print product
