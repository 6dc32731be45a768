#!/bin/sh
# Runs the built program, $PROGRAM, with the most lanes and with all of its memory.
set -eu

cat > square.rasm <<'END'
input r1
mul r1, r1, r1
print r1
END
"$PROGRAM" asm square.rasm -o square.rap
printf -- '-1%0300000d\n' 0 | "$PROGRAM" run square.rap --lanes 65536 > out
printf '1%0600000d\n' 0 | cmp - out

# Cell i gets i + 1, and then all the cells are added up.
cat > fill.rasm <<'END'
       xset x1, 1048576
       set r1, 1
fill:  add r2, r2, r1
       store r2, x0
       xaddi x0, x0, 1
       xjlt x0, x1, fill
total: load r2, x2
       add r3, r3, r2
       xaddi x2, x2, 1
       xjlt x2, x1, total
       print r3
END
"$PROGRAM" asm fill.rasm -o fill.rap
"$PROGRAM" run fill.rap > out
echo 549756338176 | cmp - out
