#!/usr/bin/env python3
# Runs the examples through the built program, $PROGRAM, and checks them by Python's own integers.
import math
import os
import random
import subprocess
from fractions import Fraction
from pathlib import Path

PROGRAM = os.environ["PROGRAM"]
EXAMPLES = Path(__file__).resolve().parent.parent / "examples"


def run(name, numbers, *options):
    text = " ".join(map(str, numbers))
    return subprocess.run(
        [PROGRAM, "run", name, *options], input=text, capture_output=True, text=True, timeout=60
    )


def expect_answer(ran, answer):
    assert (ran.returncode, ran.stdout) == (0, f"{answer}\n"), (ran, answer)


def expect_trap(ran):
    assert (ran.returncode, ran.stdout) == (1, "") and "might wrap around" in ran.stderr, ran


def determinant(matrix):
    rows = [[Fraction(entry) for entry in row] for row in matrix]
    product = Fraction(1)
    while rows:
        position = next((i for i, row in enumerate(rows) if row[0] != 0), None)
        if position is None:
            return 0
        pivot = rows.pop(position)
        product *= pivot[0] * (-1) ** position
        rows = [[x - y * row[0] / pivot[0] for x, y in zip(row[1:], pivot[1:])] for row in rows]
    return int(product)


def random_matrix(n, largest):
    return [[random.randint(-largest, largest) for _ in range(n)] for _ in range(n)]


def as_input(matrix):
    return [len(matrix)] + [entry for row in matrix for entry in row]


random.seed(1)
for name in ["factorial", "bird", "bareiss"]:
    subprocess.run([PROGRAM, "asm", EXAMPLES / f"{name}.rasm", "-o", name], check=True)

# Eight lanes reach 2^247, which is between 55! and 56!.
expect_answer(run("factorial", [0]), 1)
expect_answer(run("factorial", [55]), math.factorial(55))
expect_trap(run("factorial", [56]))
expect_answer(run("factorial", [1000], "--lanes", "276"), math.factorial(1000))

# Entries from -1 to 1 give zero pivots and singular matrices.
matrices = [random_matrix(n, largest) for n in range(8) for largest in [1, 1, 1, 1, 9, 10**30]]
for matrix in matrices + [random_matrix(40, 99)]:
    answer = determinant(matrix)
    for name in ["bird", "bareiss"]:
        expect_answer(run(name, as_input(matrix), "--lanes", "47"), answer)

# As lanes are added, traps give way to the true answer, with no wrong answer in between.
matrix = random_matrix(10, 10**6)
answer = determinant(matrix)
for name in ["bird", "bareiss"]:
    runs = [run(name, as_input(matrix), "--lanes", str(lanes)) for lanes in range(1, 16)]
    enough = next(i for i, ran in enumerate(runs) if ran.returncode == 0)
    assert enough >= answer.bit_length() // 31
    for ran in runs[:enough]:
        expect_trap(ran)
    for ran in runs[enough:]:
        expect_answer(ran, answer)

assert "(2 at 64 each)" in run("bird", as_input(random_matrix(9, 9))).stderr
