#!/usr/bin/env python3
"""Pipes 40 million letters through the built program, with a motif whose chances need hundreds of
bits, and checks its answers with Python's own integers."""
import collections
import os
import random
import subprocess
from fractions import Fraction

WIDTH = 24
RATE = "1e-6"
COMPLEMENT = str.maketrans("ACGT", "TGCA")

rng = random.Random(1)
columns = [{base: rng.randint(-300, 100) for base in "ACGT"} for _ in range(WIDTH)]
with open("motif.txt", "w") as file:
    print(">wide", file=file)
    for base in "ACGT":
        print(base, *(column[base] for column in columns), file=file)


def reverse_complement(word):
    return word.translate(COMPLEMENT)[::-1]


def score_of(word):
    return sum(column[base] for column, base in zip(columns, word))


# The best word is planted at the very start, across the end of a block of windows, and at the very
# end. The sequence is one long line, and has one run of unknown letters.
best = "".join(max(column, key=column.get) for column in columns)
letters = rng.randbytes(40_000_000).translate(bytes(b"AAAACCGTTT"[i % 10] for i in range(256))).decode()
sequence = (
    best + letters[WIDTH:65_530] + best + "N" * 1000 + letters[65_530:] + reverse_complement(best)
)
planted = {(1, "+"), (65_531, "+"), (len(sequence) - WIDTH + 1, "-")}

weights = {base: sequence.count(base) + sequence.count(reverse_complement(base)) for base in "ACGT"}
by_score = {0: 1}
for column in columns:
    longer = collections.Counter()
    for score, weight in by_score.items():
        for base in "ACGT":
            longer[score + column[base]] += weight * weights[base]
    by_score = longer

tails, running = {}, 0
for score in sorted(by_score, reverse=True):
    running += by_score[score]
    tails[score] = Fraction(running, sum(weights.values()) ** WIDTH)
cutoff = min(score for score, tail in tails.items() if tail <= Fraction(RATE))

run = subprocess.run(
    [os.environ["PROGRAM"], "scan", "motif.txt", "-", "--rate", RATE],
    input=f">chr\n{sequence}\n", capture_output=True, text=True, check=True,
)
rows = [line.split("\t") for line in run.stdout.splitlines()[1:]]
for _, _, _, start, end, strand, word, score, _, exact_tail in rows:
    window = sequence[int(start) - 1 : int(end)]
    assert word == (window if strand == "+" else reverse_complement(window)), start
    assert int(score) == score_of(word) >= cutoff, start
    assert Fraction(exact_tail) == tails[int(score)], start
assert planted <= {(int(row[3]), row[5]) for row in rows}

skipped = 1000 + WIDTH - 1
scored = len(sequence) - WIDTH + 1 - skipped
assert run.stderr.startswith(f"wide: cutoff {cutoff},"), run.stderr
totals = f"wide: matches {len(rows)}, windows scored {scored}, windows skipped {skipped}\n"
assert run.stderr.endswith(totals), run.stderr
