#!/usr/bin/env python3
# Runs the examples through the built program, $PROGRAM, and checks them by Python's own integers.
import math
import os
import random
import re
import subprocess
from fractions import Fraction
from pathlib import Path

PROGRAM = os.environ["PROGRAM"]
EXAMPLES = Path(__file__).resolve().parent.parent / "examples"
DETERMINANTS = ["bird", "bareiss", "hadamard"]


def run(name, numbers, *options):
    text = " ".join(map(str, numbers))
    return subprocess.run(
        [PROGRAM, "run", name, *options], input=text, capture_output=True, text=True, timeout=60
    )


def expect_answer(ran, answer):
    assert (ran.returncode, ran.stdout) == (0, f"{answer}\n"), (ran, answer)


def expect_trap(ran):
    assert (ran.returncode, ran.stdout) == (1, "") and "might wrap around" in ran.stderr, ran


def determinant(matrix):
    rows = [[Fraction(entry) for entry in row] for row in matrix]
    product = Fraction(1)
    while rows:
        position = next((i for i, row in enumerate(rows) if row[0] != 0), None)
        if position is None:
            return 0
        pivot = rows.pop(position)
        product *= pivot[0] * (-1) ** position
        rows = [[x - y * row[0] / pivot[0] for x, y in zip(row[1:], pivot[1:])] for row in rows]
    return int(product)


def random_matrix(n, largest):
    return [[random.randint(-largest, largest) for _ in range(n)] for _ in range(n)]


def as_input(matrix):
    return [len(matrix)] + [entry for row in matrix for entry in row]


random.seed(1)
for name in ["factorial", *DETERMINANTS]:
    subprocess.run([PROGRAM, "asm", EXAMPLES / f"{name}.rasm", "-o", name], check=True)

# Eight lanes reach 2^247, which is between 55! and 56!.
expect_answer(run("factorial", [0]), 1)
expect_answer(run("factorial", [55]), math.factorial(55))
expect_trap(run("factorial", [56]))
expect_answer(run("factorial", [1000], "--lanes", "276"), math.factorial(1000))

# A matrix without its size is taken for a smaller one, and only the warning shows that.
for name in DETERMINANTS:
    ran = run(name, ["2 1 0\n1 3 1\n0 1 4\n"])
    expect_answer(ran, 3)
    assert "unread input" in ran.stderr, ran
    ran = run(name, ["3\n2 1 0\n1 3 1\n0 1 4\n"])
    expect_answer(ran, 18)
    assert "unread input" not in ran.stderr, ran

# Entries from -1 to 1 give zero pivots and singular matrices.
matrices = [random_matrix(n, largest) for n in range(8) for largest in [1, 1, 1, 1, 9, 10**30]]
for matrix in matrices + [random_matrix(40, 99)]:
    answer = determinant(matrix)
    for name in DETERMINANTS:
        expect_answer(run(name, as_input(matrix), "--lanes", "47"), answer)

# As lanes are added, traps give way to the true answer, with no wrong answer in between.
matrix = random_matrix(10, 10**6)
answer = determinant(matrix)
for name in DETERMINANTS:
    runs = [run(name, as_input(matrix), "--lanes", str(lanes)) for lanes in range(1, 16)]
    enough = next(i for i, ran in enumerate(runs) if ran.returncode == 0)
    assert enough >= answer.bit_length() // 31
    for ran in runs[:enough]:
        expect_trap(ran)
    for ran in runs[enough:]:
        expect_answer(ran, answer)

assert "(2 at 64 each)" in run("bird", as_input(random_matrix(9, 9))).stderr

# A Hadamard matrix's determinant is as large as the inequality allows, so it leaves a cap no slack.
# Scaling its rows gives them very different lengths, which have to follow them through swaps.
tight = [[(-1) ** bin(i & j).count("1") for j in range(8)] for i in range(8)]
matrices = [[[entry * scale for entry in row] for row in tight] for scale in range(1, 40)]
for _ in range(40):
    scales = [random.randint(1, 10 ** random.choice([0, 1, 3, 25])) for _ in tight]
    matrices.append([[x * scale for x in row] for row, scale in zip(random.sample(tight, 8), scales)])
    matrices.append([[x * scale for x in row] for row, scale in zip(random_matrix(8, 1), scales)])
matrices += [[[0] * 3] * 3, [[1, 2, 3], [0, 0, 0], [4, 5, 6]], [[0, 10**300], [-(7**300), 1]]]

# Nearly every divisor shares a factor with one of these. Too few of them may only trap for range.
small_primes = [p for p in range(2, 1600) if all(p % d for d in range(2, p))]
for matrix in matrices:
    answer = determinant(matrix)
    expect_answer(run("hadamard", as_input(matrix), "--lanes", "70"), answer)
    for count in [random.randint(3, 40), len(small_primes)]:
        ran = run("hadamard", as_input(matrix), "--moduli", ",".join(map(str, small_primes[:count])))
        if ran.returncode == 0 or count == len(small_primes):
            expect_answer(ran, answer)
        else:
            expect_trap(ran)

expect_answer(run("hadamard", [1, -(10**70)]), -(10**70))
matrix = random_matrix(3, 10**1000)
expect_answer(run("hadamard", as_input(matrix), "--lanes", "440"), determinant(matrix))

# The promises bring a 60 by 60 determinant under two million cycles.
for _ in range(5):
    numbers = as_input(random_matrix(60, 999))
    ran = run("hadamard", numbers, "--lanes", "56")
    expect_answer(ran, int(run("bareiss", numbers, "--lanes", "56").stdout))
    cycles = [int(count.replace(",", "")) for count in re.findall(r"([\d,]+) cycles", ran.stderr)]
    assert len(cycles) == 2 and sum(cycles) < 2_000_000, ran

# Auto gives just the run on the lanes that it names, and one lane fewer traps.
for name in DETERMINANTS:
    ran = run(name, numbers, "--lanes", "auto")
    lanes = int(re.search(r"on (\d+) lanes", ran.stderr)[1])
    fixed = run(name, numbers, "--lanes", str(lanes))
    assert (ran.returncode, ran.stdout, ran.stderr) == (0, fixed.stdout, fixed.stderr), ran
    expect_trap(run(name, numbers, "--lanes", str(lanes - 1)))
