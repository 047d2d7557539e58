#!/usr/bin/env python3
"""Scans at a rate of 1, so that every window without an unknown letter matches on both strands, and
checks that all of those half a million rows are printed. The sequences span several blocks.
Then it checks that `--best` picks from just those rows, and that `tally` counts them."""
import collections
import itertools
import os
import random
import subprocess

COMPLEMENT = str.maketrans("ACGT", "TGCA")

rng = random.Random(2)
motifs = {
    name: [{base: rng.randint(-9, 9) for base in "ACGT"} for _ in range(width)]
    for name, width in [("wide", 5), ("narrow", 1)]
}
with open("motifs.txt", "w") as file:
    for name, columns in motifs.items():
        print(f">{name}", file=file)
        for base in "ACGT":
            print(base, *(column[base] for column in columns), file=file)

# A block has 65,536 windows. The first sequence has an unknown letter where two blocks meet.
files = {
    "b.fa": ["".join(rng.choices("ACGT", k=65_537)) + "N" + "".join(rng.choices("ACGT", k=66_000))],
    "a.fa": ["".join(rng.choices("ACGTACGTACGTN", k=rng.randrange(12))) for _ in range(2000)],
}
for path, sequences in files.items():
    with open(path, "w") as file:
        for number, sequence in enumerate(sequences):
            lines = (sequence[at : at + 60] for at in range(0, len(sequence), 60))
            print(f">s{number}", *lines, sep="\n", file=file)

expected, totals = [], []
skipped_in = collections.Counter()
for name, columns in motifs.items():
    scored = skipped = 0
    for path, sequences in files.items():
        for number, sequence in enumerate(sequences):
            for end in range(len(columns), len(sequence) + 1):
                start = end - len(columns)
                window = sequence[start:end]
                if "N" in window:
                    skipped += 1
                    skipped_in[name, path] += 1
                    continue

                scored += 1
                for strand, word in ("+", window), ("-", window.translate(COMPLEMENT)[::-1]):
                    score = sum(column[base] for column, base in zip(columns, word))
                    place = f"{path}\ts{number}\t{start + 1}\t{end}\t{strand}"
                    expected.append(f"{name}\t{place}\t{word}\t{score}")
    totals.append(f"{name}: matches {2 * scored}, windows scored {scored}, windows skipped {skipped}")

run = subprocess.run(
    [os.environ["PROGRAM"], "scan", "motifs.txt", *files, "--rate", "1"],
    capture_output=True, text=True, check=True,
)

# The last two columns are the tail chance, which large.py checks.
rows = [line.rsplit("\t", 2)[0] for line in run.stdout.splitlines()[1:]]
for row, wanted in itertools.zip_longest(rows, expected):
    assert row == wanted, (row, wanted)
assert run.stderr.splitlines()[1::2] == totals, run.stderr

# These motifs are so short that a long sequence's best score is tied in each of its blocks.
header, *lines = run.stdout.splitlines()
best_lines = [header]
for _, group in itertools.groupby(lines, key=lambda line: line.split("\t")[:3]):
    found = [(int(line.split("\t")[7]), line) for line in group]
    highest, _ = max(found)
    best_lines += [line for score, line in found if score == highest]

best = subprocess.run([*run.args, "--best"], capture_output=True, text=True, check=True)
assert best.stdout.splitlines() == best_lines
assert best.stderr == run.stderr, best.stderr

# At this rate, chance would give just as many matches as there are.
matched = collections.defaultdict(list)
for name, path, sequence, *_ in (row.split("\t") for row in rows):
    matched[name, path].append(sequence)

run = subprocess.run(
    [os.environ["PROGRAM"], "tally", "motifs.txt", *files, "--rate", "1"],
    capture_output=True, text=True, check=True,
)
tallies = [line.split("\t") for line in run.stdout.splitlines()[1:]]
assert [(row[0], row[1]) for row in tallies] == list(itertools.product(motifs, files))
for name, path, _, *counts, _, exact_expected, ratio in tallies:
    found = matched[name, path]
    assert list(map(int, counts)) == [
        len(files[path]), len(set(found)), len(found) // 2, skipped_in[name, path], len(found)
    ], (name, path, counts)
    assert (exact_expected, ratio) == (f"{len(found)}/1", "1.000e+00"), (name, path)
assert run.stderr == "", run.stderr
