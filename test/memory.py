#!/usr/bin/env python3
"""Checks the memory that the built program takes for large inputs, and that it still reads all of
them. Only the build that `stet test --thorough` makes lays out its memory as a release does."""
import os
import random
import subprocess
import tempfile
from concurrent.futures import ThreadPoolExecutor
from fractions import Fraction

from support import C, TG, rows_of, write_fasta, write_motifs

# How much more memory a run may take than a small one, if it keeps nothing more.
SLACK = 20 * 2**20


def measure(command, pieces):
    """Runs the program with these pieces as its input, and returns its outcome and the most bytes that
    it used. That figure is never below this script's own size, so no input is ever held whole."""
    with tempfile.TemporaryFile("w+") as stdout, tempfile.TemporaryFile("w+") as stderr:
        child = subprocess.Popen(
            [os.environ["PROGRAM"], *command.split()],
            stdin=subprocess.PIPE, stdout=stdout, stderr=stderr,
        )
        with child.stdin:
            child.stdin.writelines(pieces)
        _, status, usage = os.wait4(child.pid, 0)
        stdout.seek(0)
        stderr.seek(0)
        outcome = subprocess.CompletedProcess(command, status, stdout.read(), stderr.read())

    assert status == 0, outcome
    return outcome, usage.ru_maxrss * 1024


def check_that_a_background_is_counted_and_not_kept():
    write_fasta("a.fa", s="TGAA")

    # tally expects twice the chance from each window, and this has one.
    write_fasta("one.fa", s="A")

    # Each of these commands has standard input only as background, and shows the chance of a C.
    commands = [
        "background -",
        "scores c.txt -",
        "scores c.txt -b -",
        "cutoffs c.txt - --rate 1/2",
        "cutoffs c.txt -b - --rate 1/2",
        "scan c.txt a.fa -b - --rate 1/2",
        "tally c.txt one.fa -b - --rate 1/2",
    ]

    # The large backgrounds have 200 million letters, as one chromosome and as ten million reads. The
    # last line is unlike the others, so the chance changes if any line isn't counted.
    line = b"AAACCGGTTT" * 2 + b"\n"
    share = Fraction(80_000_001, 200_000_001)
    for command in commands:
        _, small = measure(command, [b">chr\n", line])
        expected = str(share if command.startswith("tally") else share / 2)
        for header, record in (b">chr\n", line), (b"", b">read\n" + line):
            outcome, large = measure(command, [header, *[record * 10_000] * 1000, b"G"])
            assert expected in outcome.stdout.split(), outcome
            assert large < small + SLACK, (command, small, large)


def check_that_unprinted_matches_are_not_kept():
    # The same 20 million letters have no match at one rate, and 40 million at the other.
    genome = [b">chr\n", *[(b"AAGGT" * 8 + b"\n") * 5000] * 100]
    outcome, sparse = measure("tally tg.txt - --rate 0.07", genome)
    assert "\t19999999\t0\t0\t" in outcome.stdout, outcome
    outcome, dense = measure("tally tg.txt - --rate 1", genome)
    assert "\t19999999\t0\t39999998\t" in outcome.stdout, outcome
    assert dense < sparse + SLACK, (sparse, dense)

    # Millions of matches tie for best, until the very last window beats them.
    outcome, best = measure("scan tg.txt - --rate 1 --gc 0.5 --best", [*genome, b"G\n"])
    assert rows_of(outcome) == ["tg - chr 20000000 20000001 + TG 5 6.250e-02 1/16".split()], outcome
    assert best < sparse + SLACK, (sparse, best)


def sequences_of(lengths):
    for length in lengths:
        yield b">s\n"
        for done in range(0, length, 100_000):
            yield (b"ACGT" * 25 + b"\n") * (min(length - done, 100_000) // 100)


def peak_of_scan(lengths, copies=0):
    """Scans sequences of these lengths, from a pipe and then from that many files."""
    paths = [f"{number}.fa" for number in range(copies)]
    for path in paths:
        with open(path, "wb") as file:
            file.writelines(sequences_of(lengths))

    command = f"scan tg.txt - {' '.join(paths)} --gc 0.5 --rate 1/16"
    outcome, peak = measure(command, sequences_of(lengths))
    windows = (sum(lengths) - len(lengths)) * (copies + 1)
    assert f"windows scored {windows}," in outcome.stderr, outcome.stderr
    return peak


def check_that_long_sequences_take_a_byte_a_letter():
    rng = random.Random(3)
    cases = [
        ([1_100_000] * 273, 0),
        ([1_000_000] * 300, 0),
        # Lengths of every size, each just past a power of two, where a list has the most room to spare.
        *(([2**bits // 100 * 100 + 100] * (2**27 // 2**bits), 0) for bits in range(13, 26, 2)),
        ([100 * int(10 ** rng.uniform(2, 5)) for _ in range(100)], 0),
        # Each of these is the last in its file.
        ([1_100_000], 90),
        # A chromosome isn't held twice.
        ([100_000_000], 0),
    ]
    small = peak_of_scan([100])
    for lengths, copies in cases:
        per_letter = (peak_of_scan(lengths, copies) - small) / (sum(lengths) * (copies + 1))
        assert per_letter < 1.15, (lengths[0], copies, per_letter)


write_motifs("tg.txt", tg=TG)
write_motifs("c.txt", c=C)

# One after another, these would take nearly a minute. Each run's memory is its own process's.
with ThreadPoolExecutor(3) as pool:
    checks = [
        pool.submit(check_that_a_background_is_counted_and_not_kept),
        pool.submit(check_that_unprinted_matches_are_not_kept),
        pool.submit(check_that_long_sequences_take_a_byte_a_letter),
    ]
for check in checks:
    check.result()
