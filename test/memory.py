#!/usr/bin/env python3
"""Checks that the long sequences that the built program scans take about a byte a letter."""
import os
import subprocess

with open("motif.txt", "w") as file:
    file.write(">tg\nA 0 0\nC 0 0\nG 0 2\nT 3 0\n")


def peak_bytes(lengths):
    """Scans sequences of these lengths, and returns the most memory that was used."""
    child = subprocess.Popen(
        [os.environ["PROGRAM"], "scan", "motif.txt", "-", "--gc", "0.5", "--rate", "1/16"],
        stdin=subprocess.PIPE, stdout=subprocess.DEVNULL, stderr=subprocess.PIPE,
    )
    with child.stdin:
        for length in lengths:
            child.stdin.write(b">s\n")
            for done in range(0, length, 100_000):
                child.stdin.write((b"ACGT" * 25 + b"\n") * (min(length - done, 100_000) // 100))
    totals = child.stderr.read().decode()
    _, status, usage = os.wait4(child.pid, 0)
    assert status == 0 and f"windows scored {sum(lengths) - len(lengths)}," in totals, totals
    return usage.ru_maxrss * 1024


small = peak_bytes([100])
for lengths in [1_100_000] * 273, [1_000_000] * 300:
    per_letter = (peak_bytes(lengths) - small) / sum(lengths)
    assert per_letter < 1.15, (lengths[0], per_letter)
