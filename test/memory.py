#!/usr/bin/env python3
"""Checks that the long sequences that the built program scans take about a byte a letter, whatever
their lengths. Only the build that `stet test --thorough` makes lays out its memory as a release does."""
import os
import random
import subprocess

with open("motif.txt", "w") as file:
    file.write(">tg\nA 0 0\nC 0 0\nG 0 2\nT 3 0\n")


def write_sequences(file, lengths):
    for length in lengths:
        file.write(b">s\n")
        for done in range(0, length, 100_000):
            file.write((b"ACGT" * 25 + b"\n") * (min(length - done, 100_000) // 100))


def peak_bytes(lengths, copies=0):
    """Scans sequences of these lengths, from a pipe and then from that many files, and returns the
    most memory that was used."""
    paths = [f"{number}.fa" for number in range(copies)]
    for path in paths:
        with open(path, "wb") as file:
            write_sequences(file, lengths)

    child = subprocess.Popen(
        [os.environ["PROGRAM"], "scan", "motif.txt", "-", *paths, "--gc", "0.5", "--rate", "1/16"],
        stdin=subprocess.PIPE, stdout=subprocess.DEVNULL, stderr=subprocess.PIPE,
    )
    with child.stdin:
        write_sequences(child.stdin, lengths)
    totals = child.stderr.read().decode()
    _, status, usage = os.wait4(child.pid, 0)
    windows = (sum(lengths) - len(lengths)) * (copies + 1)
    assert status == 0 and f"windows scored {windows}," in totals, totals
    return usage.ru_maxrss * 1024


rng = random.Random(3)
cases = [
    ([1_100_000] * 273, 0),
    ([1_000_000] * 300, 0),
    # Lengths of every size, each just past a power of two, where a list has the most room to spare.
    *(([2**bits // 100 * 100 + 100] * (2**27 // 2**bits), 0) for bits in range(13, 26, 2)),
    ([100 * int(10 ** rng.uniform(2, 5)) for _ in range(100)], 0),
    # Each of these is the last in its file.
    ([1_100_000], 90),
    # A chromosome isn't held twice.
    ([100_000_000], 0),
]
small = peak_bytes([100])
for lengths, copies in cases:
    per_letter = (peak_bytes(lengths, copies) - small) / (sum(lengths) * (copies + 1))
    assert per_letter < 1.15, (lengths[0], copies, per_letter)
