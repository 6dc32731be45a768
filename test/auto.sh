#!/bin/sh
# Runs the built program, $PROGRAM, with --lanes auto on thousands of lanes, and on too many.
set -eu

cat > factorial.rasm <<'END'
       input r1
       input r5
       set r4, 1
       set r3, 1
again: jeq r2, r1, done
       add r2, r2, r4
       mul r3, r3, r2
       jmp again
done:  mod r3, r3, r5
       print r3
END
"$PROGRAM" asm factorial.rasm -o factorial.rap
echo 10000 1000000007 > in
timeout 5 "$PROGRAM" run factorial.rap --lanes auto < in > out 2> err
echo 531950728 | cmp - out
grep -q 'on 3,822 lanes$' err

# No number of lanes is enough to square a number forever.
cat > square.rasm <<'END'
       set r1, 3
       print r1
again: mul r1, r1, r1
       jmp again
END
"$PROGRAM" asm square.rasm -o square.rap
for lanes in auto 65536; do
  "$PROGRAM" run square.rap --lanes $lanes > $lanes.log 2>&1 || echo "exit $?" >> $lanes.log
done
cmp auto.log 65536.log
grep -q 'might wrap around' auto.log
grep -qx 'exit 1' auto.log
