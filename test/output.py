#!/usr/bin/env python3
# Checks that no number, trace or summary of the built program is lost without a word.
import os
import resource
import select
from pathlib import Path
from subprocess import STDOUT

from rap import assemble, check, run, running

AUTO = ["--lanes", "auto"]


def run_onto_full_disk(program, *options):
    with open("/dev/full", "wb") as full:
        return run(program, *options, stdout=full, text=True)


@check
def a_printed_number_survives_a_kill():
    program = assemble("set r1, 42 / print r1 / forever: jmp forever")
    for options in [[], AUTO]:
        with running(program, *options) as search:
            select.select([search.stdout], [], [], 20)
            search.kill()
            assert search.stdout.read() == b"42\n"


@check
def a_full_disk_stops_the_run_at_the_first_print():
    for rest in ["halt", "div r0, r0, r0", "jmp 0"]:
        program = assemble(f"print r0 / {rest}")

        # The summary pads its counts to the width of their total, which depends on the lanes.
        for options, count in [([], " 1"), (AUTO, "1")]:
            ran = run_onto_full_disk(program, *options)
            assert ran.returncode == 2 and "standard output" in ran.stderr, ran
            assert f"lane work       {count} cycles" in ran.stderr, ran


@check
def auto_only_counts_the_lanes_that_reach_a_lost_number():
    ran = run_onto_full_disk(assemble(f"set r1, {2**300} / print r1 / mul r1, r1, r1"), *AUTO)
    assert ran.returncode == 2 and ran.stderr.count("standard output") == 1, ran
    assert "(1 at 100 each)" in ran.stderr, ran


@check
def closing_the_pipe_of_numbers_ends_the_run_quietly():
    program = assemble("print r0 / jmp 0")
    for options in [[], AUTO]:
        with running(program, *options) as endless:
            assert endless.stdout.readline() == b"0\n"
            endless.stdout.close()
            assert (endless.wait(20), endless.stderr.read()) == (141, b"")


@check
def closing_the_pipe_of_trace_ends_the_run_wherever_the_numbers_go():
    program = assemble("again: jmp again")
    for streams in [dict(stderr=STDOUT), dict(stdout=None)]:
        with running(program, "--trace", **streams) as spin:
            trace = spin.stdout or spin.stderr
            assert [trace.readline() for _ in range(3)] == [b"   0  jmp 0\n"] * 3
            trace.close()
            assert spin.wait(20) == 141


# Each case gives the exit code and the numbers when standard error is a full disk, and when it's a
# closed pipe. The second number of "6 7" brings a warning.
@check
def the_exit_code_says_when_standard_error_is_lost():
    for rest, options, on_full, on_closed in [
        ("halt", [], (2, b"6\n"), (0, b"6\n")),
        ("halt", AUTO, (2, b"6\n"), (0, b"6\n")),
        ("div r0, r0, r0", [], (1, b"6\n"), (1, b"6\n")),
        ("halt", ["--trace"], (2, b""), (141, b"")),
    ]:
        program = assemble(f"input r1 / print r1 / {rest}")
        reader, writer = os.pipe()
        os.close(reader)
        with open("/dev/full", "wb") as full, open(writer, "wb") as closed:
            for stderr, expected in [(full, on_full), (closed, on_closed)]:
                for text in [b"6\n", b"6 7\n"]:
                    ran = run(program, *options, input=text, stderr=stderr)
                    assert (ran.returncode, ran.stdout) == expected, (ran, rest, text, expected)


# Standard error is a file with room for that many bytes. Python ignores SIGXFSZ, and passes that on.
def trace_with_room(program, room):
    with open("log", "wb") as log:
        ran = run(
            program, "--trace", input=b"6 7\n", stderr=log, restore_signals=False,
            preexec_fn=lambda: resource.setrlimit(resource.RLIMIT_FSIZE, (room, room)),
        )
    return ran.returncode, ran.stdout, Path("log").read_bytes()


@check
def a_traced_run_stops_at_whichever_byte_the_room_runs_out():
    for rest, exit_code, after_trace in [("halt", 0, 2), ("div r0, r0, r0", 1, 1)]:
        program = assemble(f"input r1 / print r1 / print r1 / {rest}")
        whole = run(program, "--trace", input=b"6 7\n").stderr
        assert trace_with_room(program, len(whole)) == (exit_code, b"6\n6\n", whole)
        for room in range(len(whole)):
            numbers = b"6\n" * min(whole[:room].count(b"\n"), 2)
            expected = (2 if room < whole.index(b"rap: ") else after_trace, numbers, whole[:room])
            assert trace_with_room(program, room) == expected, (rest, room)
