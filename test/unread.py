#!/usr/bin/env python3
# Gives the built program random input by every route, and checks that it warns of unread input
# just when it should, and never waits for more.
import os
import pty
import random
import re
import termios
from pathlib import Path

from rap import assemble, check, run

WARNING = b"rap: warning: the program halted and left unread input\n"


def outcome(program, stdin, lanes):
    ran = run(program, "--lanes", lanes, stdin=stdin)
    return ran.returncode, ran.stdout, ran.stderr


# Like `< input`, or `<> input`. A script may have read a title from the file first.
def from_file(program, text, lanes, mode="rb", title=b""):
    Path("input").write_bytes(title + text)
    with open("input", mode, buffering=0) as file:
        file.read(len(title))
        return outcome(program, file, lanes)


def from_pipe(program, text, lanes, stays_open):
    source, sink = os.pipe()
    with open(source, "rb") as stdin, open(sink, "wb", buffering=0) as writer:
        writer.write(text)
        if not stays_open:
            writer.close()
        return outcome(program, stdin, lanes)


def from_terminal(program, text, lanes, stays_open):
    keys, terminal = pty.openpty()
    with open(terminal, "rb") as stdin, open(keys, "wb", buffering=0) as keyboard:
        settings = termios.tcgetattr(stdin)
        settings[0] &= ~termios.ICRNL  # Otherwise a CR would arrive as an LF.
        termios.tcsetattr(stdin, termios.TCSANOW, settings)
        keyboard.write(text if stays_open else text + b"\x04" * 3)
        return outcome(program, stdin, lanes)


# The program prints `count` numbers from its input. Then it halts, runs past its end or traps.
def echo_program(count, ending):
    return assemble("input r1 / print r1 / " * count + ending)


def draw_gap(least):
    gaps = [b" ", b"\t", b"\r", b"\f", b"\n", b"\r\n"]
    return b"".join(random.choices(gaps, k=random.randint(least, 3)))


def draw_text():
    # The large number makes `auto` start again on more lanes.
    choices = [b"0", b"-7", b"%d" % 2**300] * 4 + [b"x", b"\0", b"\xff", "\u00a0".encode()]
    text = draw_gap(0)
    for word in random.choices(choices, k=random.randint(0, 4)):
        text += word + draw_gap(1)
    return random.choice([text, text, text.rstrip()])


@check
def it_warns_just_when_input_is_left_by_any_route():
    for _ in range(400):
        text, lanes = draw_text(), random.choice(["10", "auto"])
        words = list(re.finditer(rb"\S+", text))
        count = random.randint(0, len(words) + 1)
        program = echo_program(count, random.choice(["", "halt", "halt / input r1", "div r0, r0, r0"]))

        # The run has to be the same as on just the words that it asks for, apart from the warning.
        end = words[count - 1].end() if 0 < count <= len(words) else len(text)
        exit_code, stdout, stderr = from_file(program, text[:end], lanes)
        assert b"unread input" not in stderr, (text, count, stderr)

        def expect(ran, rest):
            warns = exit_code == 0 and count > 0 and rest.strip() != b""
            assert ran == (exit_code, stdout, WARNING * warns + stderr), (text, count, lanes, ran)

        expect(from_file(program, text, lanes), text[end:])
        expect(from_file(program, text, lanes, mode="r+b"), text[end:])
        expect(from_file(program, text, lanes, title=b"a title\n"), text[end:])
        rest_of_line, newline, _ = text[end:].partition(b"\n")
        for stays_open in [False, True] if newline or count == 0 else [False]:
            expect(from_pipe(program, text, lanes, stays_open), rest_of_line)
            expect(from_terminal(program, text, lanes, stays_open), rest_of_line)


@check
def all_the_rest_of_a_file_counts_however_far_away_it_is():
    program = echo_program(1, "halt")
    for title in [b"", b"a title\n"]:
        for gap in [b" ", b"\n"]:
            text = b"7\n" + gap * 20_000_000
            exit_code, stdout, stderr = from_file(program, text, "8", title=title)
            assert (exit_code, stdout) == (0, b"7\n") and stderr.startswith(b"lane work"), stderr
            assert from_file(program, text + b"x", "8", title=title) == (0, stdout, WARNING + stderr)
