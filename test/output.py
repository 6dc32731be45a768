#!/usr/bin/env python3
# Checks that no number, trace or summary of the built program, $PROGRAM, is lost without a word.
import os
import resource
import select
import subprocess
from pathlib import Path

PROGRAM = os.environ["PROGRAM"]


# Returns the command that runs the instructions, which are separated by slashes.
def command_for(source, *options):
    Path("source").write_text(source.replace("/", "\n"))
    subprocess.run([PROGRAM, "asm", "source", "-o", "program"], check=True)
    return [PROGRAM, "run", "program", *options]


# The summary pads its counts to the width of their total, which depends on the lanes.
for options, count in [([], " 1"), (["--lanes", "auto"], "1")]:
    # A search that has printed an answer keeps it, although it runs on until it's killed.
    command = command_for("set r1, 42 / print r1 / forever: jmp forever", *options)
    with subprocess.Popen(command, stdout=subprocess.PIPE) as search:
        select.select([search.stdout], [], [], 20)
        search.kill()
        assert search.stdout.read() == b"42\n"

    # A full disk stops the run at the first print, however the program would have gone on.
    for rest in ["halt", "div r0, r0, r0", "jmp 0"]:
        command = command_for(f"print r0 / {rest}", *options)
        with open("/dev/full", "wb") as full:
            ran = subprocess.run(command, stdout=full, stderr=subprocess.PIPE, text=True, timeout=20)
        assert ran.returncode == 2 and "standard output" in ran.stderr, ran
        assert f"lane work       {count} cycles" in ran.stderr, ran

    # A reader that has had enough, such as `head`, ends the run quietly.
    command = command_for("print r0 / jmp 0", *options)
    with subprocess.Popen(command, stdout=subprocess.PIPE, stderr=subprocess.PIPE) as endless:
        try:
            assert endless.stdout.readline() == b"0\n"
            endless.stdout.close()
            assert (endless.wait(20), endless.stderr.read()) == (141, b"")
        finally:
            endless.kill()

# The lanes are those that reach the number which couldn't be written, and no later instruction.
command = command_for(f"set r1, {2**300} / print r1 / mul r1, r1, r1", "--lanes", "auto")
with open("/dev/full", "wb") as full:
    ran = subprocess.run(command, stdout=full, stderr=subprocess.PIPE, text=True, timeout=20)
assert ran.returncode == 2 and ran.stderr.count("standard output") == 1, ran
assert "(1 at 100 each)" in ran.stderr, ran

# While it adds lanes, auto answers each number before the next is typed, and needs no end of input.
command = command_for("again: input r1 / print r1 / jne r1, r0, again", "--lanes", "auto")
pipes = dict(stdin=subprocess.PIPE, stdout=subprocess.PIPE, stderr=subprocess.PIPE)
with subprocess.Popen(command, **pipes, bufsize=0) as echo:
    try:
        for number in [5, 2**300, -(2**900), 0]:
            line = f"{number}\n".encode()
            echo.stdin.write(line)
            assert select.select([echo.stdout], [], [], 20)[0] and echo.stdout.readline() == line
        assert (echo.wait(20), echo.stdout.read()) == (0, b"")
        assert echo.stderr.read().endswith(b" on 30 lanes\n")
    finally:
        echo.kill()

# A reader that has had enough of the trace ends the run too, wherever the numbers go.
command = command_for("again: jmp again", "--trace")
for pipes in [dict(stdout=subprocess.PIPE, stderr=subprocess.STDOUT), dict(stderr=subprocess.PIPE)]:
    with subprocess.Popen(command, **pipes) as spin:
        try:
            trace = spin.stdout or spin.stderr
            assert [trace.readline() for _ in range(3)] == [b"   0  jmp 0\n"] * 3
            trace.close()
            assert spin.wait(20) == 141
        finally:
            spin.kill()

# Each case gives the exit code and the numbers when standard error is a full disk, and when it's a
# closed pipe. The second number of "6 7" brings a warning.
for rest, options, on_full, on_closed in [
    ("halt", [], (2, b"6\n"), (0, b"6\n")),
    ("halt", ["--lanes", "auto"], (2, b"6\n"), (0, b"6\n")),
    ("div r0, r0, r0", [], (1, b"6\n"), (1, b"6\n")),
    ("halt", ["--trace"], (2, b""), (141, b"")),
]:
    command = command_for(f"input r1 / print r1 / {rest}", *options)
    reader, writer = os.pipe()
    os.close(reader)
    with open("/dev/full", "wb") as full, open(writer, "wb") as closed:
        for stderr, expected in [(full, on_full), (closed, on_closed)]:
            for text in [b"6\n", b"6 7\n"]:
                ran = subprocess.run(command, input=text, stdout=subprocess.PIPE, stderr=stderr, timeout=20)
                assert (ran.returncode, ran.stdout) == expected, (ran, rest, text, expected)


# Standard error is a file with room for that many bytes. Python ignores SIGXFSZ, and passes that on.
def run_with_room(command, room):
    with open("log", "wb") as log:
        ran = subprocess.run(
            command, input=b"6 7\n", stdout=subprocess.PIPE, stderr=log, timeout=20, restore_signals=False,
            preexec_fn=lambda: resource.setrlimit(resource.RLIMIT_FSIZE, (room, room)),
        )
    return ran.returncode, ran.stdout, Path("log").read_bytes()


# At whichever byte the room runs out, the run stops there, and the exit code says so.
for rest, exit_code, after_trace in [("halt", 0, 2), ("div r0, r0, r0", 1, 1)]:
    command = command_for(f"input r1 / print r1 / print r1 / {rest}", "--trace")
    whole = subprocess.run(command, input=b"6 7\n", capture_output=True, timeout=20).stderr
    assert run_with_room(command, len(whole)) == (exit_code, b"6\n6\n", whole)
    for room in range(len(whole)):
        numbers = b"6\n" * min(whole[:room].count(b"\n"), 2)
        expected = (2 if room < whole.index(b"rap: ") else after_trace, numbers, whole[:room])
        assert run_with_room(command, room) == expected, (rest, room)
