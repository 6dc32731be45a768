#!/usr/bin/env python3
# Runs the built program with --lanes auto on thousands of lanes, on too many, and on typed input.
import select
from subprocess import STDOUT

from rap import assemble, check, run, running


@check
def it_finds_thousands_of_lanes_in_seconds():
    factorial_mod = assemble("""
               input r1
               input r5
               set r4, 1
               set r3, 1
        again: jeq r2, r1, done
               add r2, r2, r4
               mul r3, r3, r2
               jmp again
        done:  mod r3, r3, r5
               print r3
    """)
    ran = run(factorial_mod, "--lanes", "auto", input=b"10000 1000000007\n", timeout=5)
    assert (ran.returncode, ran.stdout) == (0, b"531950728\n"), ran
    assert ran.stderr.endswith(b" on 3,822 lanes\n"), ran


@check
def it_traps_as_the_most_lanes_do_if_none_are_enough():
    program = assemble("set r1, 3 / print r1 / again: mul r1, r1, r1 / jmp again")
    auto, most = [
        run(program, "--lanes", lanes, stderr=STDOUT, timeout=None) for lanes in ["auto", "65536"]
    ]
    assert (auto.returncode, auto.stdout) == (most.returncode, most.stdout), (auto, most)
    assert auto.returncode == 1 and b"might wrap around" in auto.stdout, auto


@check
def it_answers_each_number_before_the_next_is_typed_and_needs_no_end_of_input():
    program = assemble("again: input r1 / print r1 / jne r1, r0, again")
    with running(program, "--lanes", "auto") as echo:
        for number in [5, 2**300, -(2**900), 0]:
            line = f"{number}\n".encode()
            echo.stdin.write(line)
            assert select.select([echo.stdout], [], [], 20)[0] and echo.stdout.readline() == line
        assert (echo.wait(20), echo.stdout.read()) == (0, b"")
        assert echo.stderr.read().endswith(b" on 30 lanes\n")
