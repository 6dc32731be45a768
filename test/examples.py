#!/usr/bin/env python3
# Runs the examples through the built program, and checks them by Python's own integers.
import math
import random
import re
from fractions import Fraction

from rap import EXAMPLES, assemble_file, check, run

FACTORIAL, BIRD, BAREISS, HADAMARD = [
    assemble_file(EXAMPLES / f"{name}.rasm") for name in ["factorial", "bird", "bareiss", "hadamard"]
]
DETERMINANTS = [BIRD, BAREISS, HADAMARD]


def run_on(program, numbers, *options):
    return run(program, *options, input=" ".join(map(str, numbers)), text=True, timeout=60)


def expect_answer(ran, answer):
    assert (ran.returncode, ran.stdout) == (0, f"{answer}\n"), (ran, answer)


def expect_trap(ran):
    assert (ran.returncode, ran.stdout) == (1, "") and "might wrap around" in ran.stderr, ran


def determinant(matrix):
    rows = [[Fraction(entry) for entry in row] for row in matrix]
    product = Fraction(1)
    while rows:
        position = next((i for i, row in enumerate(rows) if row[0] != 0), None)
        if position is None:
            return 0
        pivot = rows.pop(position)
        product *= pivot[0] * (-1) ** position
        rows = [[x - y * row[0] / pivot[0] for x, y in zip(row[1:], pivot[1:])] for row in rows]
    return int(product)


def random_matrix(n, largest):
    return [[random.randint(-largest, largest) for _ in range(n)] for _ in range(n)]


def as_input(matrix):
    return [len(matrix)] + [entry for row in matrix for entry in row]


# Eight lanes reach 2^247, which is between 55! and 56!.
@check
def a_factorial_is_exact_or_traps():
    expect_answer(run_on(FACTORIAL, [0]), 1)
    expect_answer(run_on(FACTORIAL, [55]), math.factorial(55))
    expect_trap(run_on(FACTORIAL, [56]))
    expect_answer(run_on(FACTORIAL, [1000], "--lanes", "276"), math.factorial(1000))


@check
def the_first_example_in_the_readme_runs_as_shown():
    readme = (EXAMPLES.parent / "README.md").read_text().replace("\n    ", "\n")
    matrix = re.search(r"<<END\n(.*?)END\n", readme, re.DOTALL)[1]
    ran = run_on(BAREISS, [matrix], "--lanes", "auto")
    assert f"bareiss.rap --lanes auto < my-matrix.txt\n{ran.stdout}{ran.stderr}\n" in readme, ran


# A matrix without its size is taken for a smaller one, and only the warning shows that.
@check
def a_matrix_without_its_size_brings_a_warning():
    for program in DETERMINANTS:
        ran = run_on(program, ["2 1 0\n1 3 1\n0 1 4\n"])
        expect_answer(ran, 3)
        assert "unread input" in ran.stderr, ran
        ran = run_on(program, ["3\n2 1 0\n1 3 1\n0 1 4\n"])
        expect_answer(ran, 18)
        assert "unread input" not in ran.stderr, ran


# Entries from -1 to 1 give zero pivots and singular matrices.
@check
def each_program_finds_the_determinant():
    matrices = [random_matrix(n, largest) for n in range(8) for largest in [1, 1, 1, 1, 9, 10**30]]
    for matrix in matrices + [random_matrix(40, 99)]:
        answer = determinant(matrix)
        for program in DETERMINANTS:
            expect_answer(run_on(program, as_input(matrix), "--lanes", "47"), answer)


@check
def more_lanes_turn_traps_into_the_answer_with_no_wrong_one_between():
    matrix = random_matrix(10, 10**6)
    answer = determinant(matrix)
    for program in DETERMINANTS:
        runs = [run_on(program, as_input(matrix), "--lanes", str(lanes)) for lanes in range(1, 16)]
        enough = next(i for i, ran in enumerate(runs) if ran.returncode == 0)
        assert enough >= answer.bit_length() // 31
        for ran in runs[:enough]:
            expect_trap(ran)
        for ran in runs[enough:]:
            expect_answer(ran, answer)


@check
def bird_only_reconstructs_the_size_and_the_answer():
    assert "(2 at 64 each)" in run_on(BIRD, as_input(random_matrix(9, 9))).stderr


# A Hadamard matrix's determinant is as large as the inequality allows, so it leaves a cap no slack.
# Scaling its rows gives them very different lengths, which have to follow them through swaps.
def matrices_that_strain_a_cap():
    tight = [[(-1) ** bin(i & j).count("1") for j in range(8)] for i in range(8)]
    matrices = [[[entry * scale for entry in row] for row in tight] for scale in range(1, 40)]
    for _ in range(40):
        scales = [random.randint(1, 10 ** random.choice([0, 1, 3, 25])) for _ in tight]
        for rows in [random.sample(tight, 8), random_matrix(8, 1)]:
            matrices.append([[x * scale for x in row] for row, scale in zip(rows, scales)])
    return matrices + [[[0] * 3] * 3, [[1, 2, 3], [0, 0, 0], [4, 5, 6]], [[0, 10**300], [-(7**300), 1]]]


@check
def hadamard_keeps_its_promises_under_any_moduli():
    # Nearly every divisor shares a factor with one of these. Too few of them may only trap for range.
    small_primes = [p for p in range(2, 1600) if all(p % d for d in range(2, p))]
    for matrix in matrices_that_strain_a_cap():
        answer = determinant(matrix)
        expect_answer(run_on(HADAMARD, as_input(matrix), "--lanes", "70"), answer)
        for count in [random.randint(3, 40), len(small_primes)]:
            moduli = ",".join(map(str, small_primes[:count]))
            ran = run_on(HADAMARD, as_input(matrix), "--moduli", moduli)
            if ran.returncode == 0 or count == len(small_primes):
                expect_answer(ran, answer)
            else:
                expect_trap(ran)


@check
def hadamard_takes_huge_entries():
    expect_answer(run_on(HADAMARD, [1, -(10**70)]), -(10**70))
    matrix = random_matrix(3, 10**1000)
    expect_answer(run_on(HADAMARD, as_input(matrix), "--lanes", "440"), determinant(matrix))


@check
def promises_bring_a_60_by_60_determinant_under_two_million_cycles():
    for _ in range(5):
        numbers = as_input(random_matrix(60, 999))
        ran = run_on(HADAMARD, numbers, "--lanes", "56")
        expect_answer(ran, int(run_on(BAREISS, numbers, "--lanes", "56").stdout))
        cycles = [int(count.replace(",", "")) for count in re.findall(r"([\d,]+) cycles", ran.stderr)]
        assert len(cycles) == 2 and sum(cycles) < 2_000_000, ran


@check
def auto_gives_the_run_on_the_lanes_that_it_names_and_one_fewer_traps():
    numbers = as_input(random_matrix(60, 999))
    for program in DETERMINANTS:
        ran = run_on(program, numbers, "--lanes", "auto")
        lanes = int(re.search(r"on (\d+) lanes", ran.stderr)[1])
        fixed = run_on(program, numbers, "--lanes", str(lanes))
        assert (ran.returncode, ran.stdout, ran.stderr) == (0, fixed.stdout, fixed.stderr), ran
        expect_trap(run_on(program, numbers, "--lanes", str(lanes - 1)))
