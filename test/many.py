#!/usr/bin/env python3
"""Names more files than the built program may have open at once, and checks that each is measured
and scanned once."""
import os
import resource
import subprocess

COUNT = 5000

with open("motif.txt", "w") as file:
    file.write(">tg\nA 0 0\nC 0 0\nG 0 2\nT 3 0\n")

paths = [f"contig{number}.fa" for number in range(COUNT)]
for path in paths:
    with open(path, "w") as file:
        file.write(">s\nTG\n")

resource.setrlimit(resource.RLIMIT_NOFILE, (256, 256))


def rows_of(*args):
    run = subprocess.run([os.environ["PROGRAM"], *args], capture_output=True, text=True, check=True)
    return [line.split("\t") for line in run.stdout.splitlines()[1:]]


counts = {row[0]: int(row[1]) for row in rows_of("background", *paths)}
assert counts == {"A": 0, "C": 0, "G": COUNT, "T": COUNT, "unknown": 0}, counts
assert rows_of("scan", "motif.txt", *paths, "--rate", "1/16") == [
    ["tg", path, "s", "1", "2", "+", "TG", "5", "6.250e-02", "1/16"] for path in paths
]

# The background is the first half of the files, and two thirds of those aren't scanned.
scanned = paths[::3]
background = [f"--background={path}" for path in paths[: COUNT // 2]]
assert rows_of("tally", "motif.txt", *scanned, *background, "--rate", "1/16") == [
    ["tg", path, "5", "1", "1", "1", "0", "1", "1.250e-01", "1/8", "8.000e+00"] for path in scanned
]
