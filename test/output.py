#!/usr/bin/env python3
# Checks that no number which the built program, $PROGRAM, has printed is lost without a word.
import os
import select
import subprocess
from pathlib import Path

PROGRAM = os.environ["PROGRAM"]


# Returns the command that runs the instructions, which are separated by slashes.
def command_for(source):
    Path("source").write_text(source.replace("/", "\n"))
    subprocess.run([PROGRAM, "asm", "source", "-o", "program"], check=True)
    return [PROGRAM, "run", "program"]


# A search that has printed an answer keeps it, although it runs on until it's killed.
command = command_for("set r1, 42 / print r1 / forever: jmp forever")
with subprocess.Popen(command, stdout=subprocess.PIPE) as search:
    select.select([search.stdout], [], [], 20)
    search.kill()
    assert search.stdout.read() == b"42\n"

# A full disk stops the run at the first print, however the program would have gone on.
for rest in ["halt", "div r0, r0, r0", "jmp 0"]:
    command = command_for(f"print r0 / {rest}")
    with open("/dev/full", "wb") as full:
        ran = subprocess.run(command, stdout=full, stderr=subprocess.PIPE, text=True, timeout=20)
    assert ran.returncode == 2 and "standard output" in ran.stderr, ran
    assert "lane work        1 cycles" in ran.stderr, ran

# A reader that has had enough, such as `head`, ends the run quietly.
command = command_for("print r0 / jmp 0")
with subprocess.Popen(command, stdout=subprocess.PIPE, stderr=subprocess.PIPE) as endless:
    try:
        assert endless.stdout.readline() == b"0\n"
        endless.stdout.close()
        assert (endless.wait(20), endless.stderr.read()) == (141, b"")
    finally:
        endless.kill()
