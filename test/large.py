#!/usr/bin/env python3
"""Pipes 40 million letters through the built program, with a motif whose chances need hundreds of
bits, and checks with Python's own integers that it prints every match, and nothing else.
Then it checks the rows of `--best`, and the one that `tally` prints."""
import collections
import decimal
import random
import re
from fractions import Fraction

from support import rows_of, run, write_motifs

WIDTH = 24
RATE = "1e-6"
COMPLEMENT = str.maketrans("ACGT", "TGCA")
FOUR_DIGITS = decimal.Context(prec=4, rounding=decimal.ROUND_HALF_UP)

rng = random.Random(1)
columns = [{base: rng.randint(-300, 100) for base in "ACGT"} for _ in range(WIDTH)]
write_motifs("motif.txt", wide=columns)


def reverse_complement(word):
    return word.translate(COMPLEMENT)[::-1]


def score_of(word):
    return sum(column[base] for column, base in zip(columns, word))


# The best word is planted at the very start, across the end of a block of windows, and at the very
# end. The sequence is one long line, and has one run of unknown letters.
best = "".join(max(column, key=column.get) for column in columns)
letters = rng.randbytes(40_000_000).translate(bytes(b"AAAACCGTTT"[i % 10] for i in range(256))).decode()
sequence = (
    best + letters[WIDTH:65_530] + best + "N" * 1000 + letters[65_530:] + reverse_complement(best)
)
planted = {(1, "+"), (65_531, "+"), (len(sequence) - WIDTH + 1, "-")}

weights = {base: sequence.count(base) + sequence.count(reverse_complement(base)) for base in "ACGT"}
by_score = {0: 1}
for column in columns:
    longer = collections.Counter()
    for score, weight in by_score.items():
        for base in "ACGT":
            longer[score + column[base]] += weight * weights[base]
    by_score = longer

tails, running = {}, 0
for score in sorted(by_score, reverse=True):
    running += by_score[score]
    tails[score] = Fraction(running, sum(weights.values()) ** WIDTH)
cutoff = min(score for score, tail in tails.items() if tail <= Fraction(RATE))


def likely_starts(strand_columns):
    """The start of every window that might reach the cutoff. Scoring each window in turn would take
    minutes. So this adds up all windows at once, one in each byte of a huge integer, by how far each
    letter falls short of its column's best. That's in coarse units and rounded down, so it lets too
    many windows through, and never too few."""
    unit = 40
    windows = len(sequence) - WIDTH + 1
    encoded = sequence.encode()
    totals = 0
    for at, column in enumerate(strand_columns):
        shortfalls = bytes((max(column.values()) - column[base]) // unit for base in "ACGT")
        assert max(shortfalls) * WIDTH < 256
        table = bytes.maketrans(b"ACGTN", shortfalls + b"\0")
        totals += int.from_bytes(encoded[at : at + windows].translate(table), "little")

    allowed = (score_of(best) - cutoff) // unit
    marks = totals.to_bytes(windows, "little").translate(bytes(n <= allowed for n in range(256)))
    return [found.start() for found in re.finditer(b"\1", marks)]


backward_columns = [
    {base: column[reverse_complement(base)] for base in "ACGT"} for column in reversed(columns)
]
expected = []
for start in sorted({*likely_starts(columns), *likely_starts(backward_columns)}):
    window = sequence[start : start + WIDTH]
    for strand, word in ("+", window), ("-", reverse_complement(window)):
        if "N" not in word and score_of(word) >= cutoff:
            expected.append((start + 1, start + WIDTH, strand))

arguments = "motif.txt", "-", "--rate", RATE
fasta = f">chr\n{sequence}\n"
scan = run("scan", *arguments, input=fasta)
rows = rows_of(scan)
for _, _, _, start, end, strand, word, score, rounded_tail, exact_tail in rows:
    window = sequence[int(start) - 1 : int(end)]
    assert word == (window if strand == "+" else reverse_complement(window)), start
    assert int(score) == score_of(word) >= cutoff, start
    tail = tails[int(score)]
    assert exact_tail == f"{tail.numerator}/{tail.denominator}", start
    assert decimal.Decimal(rounded_tail) == FOUR_DIGITS.divide(tail.numerator, tail.denominator), start
assert [(int(row[3]), int(row[4]), row[5]) for row in rows] == expected
assert planted <= {(int(row[3]), row[5]) for row in rows}

skipped = 1000 + WIDTH - 1
scored = len(sequence) - WIDTH + 1 - skipped
assert scan.stderr.startswith(f"wide: cutoff {cutoff},"), scan.stderr
totals = f"wide: matches {len(rows)}, windows scored {scored}, windows skipped {skipped}\n"
assert scan.stderr.endswith(totals), scan.stderr

best_scan = run("scan", *arguments, "--best", input=fasta)
best_rows = rows_of(best_scan)
assert best_rows == [row for row in rows if int(row[7]) == score_of(best)], best_rows
assert best_scan.stderr == scan.stderr, best_scan.stderr

[row] = rows_of(run("tally", *arguments, "--background", "-", input=fasta))
*counts, rounded_by_chance, exact_by_chance, rounded_ratio = row
assert counts == list(map(str, ["wide", "-", cutoff, 1, 1, scored, skipped, len(rows)])), counts
by_chance = 2 * scored * tails[cutoff]
assert exact_by_chance == f"{by_chance.numerator}/{by_chance.denominator}"
for rounded, exact in (rounded_by_chance, by_chance), (rounded_ratio, len(rows) / by_chance):
    assert decimal.Decimal(rounded) == FOUR_DIGITS.divide(exact.numerator, exact.denominator), rounded
