#!/usr/bin/env python3
# Runs the built program with the most lanes and with all of its memory.
from rap import assemble, check, run


@check
def the_most_lanes_square_300_000_digits():
    program = assemble("input r1 / mul r1, r1, r1 / print r1")
    ran = run(program, "--lanes", "65536", input=b"-1" + b"0" * 300_000 + b"\n", timeout=None)
    assert (ran.returncode, ran.stdout) == (0, b"1" + b"0" * 600_000 + b"\n"), ran.stderr


# Cell i gets i + 1, and then all the cells are added up.
@check
def every_cell_keeps_its_own_number():
    ran = run(assemble("""
               xset x1, 1048576
               set r1, 1
        fill:  add r2, r2, r1
               store r2, x0
               xaddi x0, x0, 1
               xjlt x0, x1, fill
        total: load r2, x2
               add r3, r3, r2
               xaddi x2, x2, 1
               xjlt x2, x1, total
               print r3
    """))
    assert (ran.returncode, ran.stdout) == (0, b"549756338176\n"), ran
