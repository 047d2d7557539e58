#!/usr/bin/env python3
"""Scans at a rate of 1, so that every window without an unknown letter matches on both strands, and
checks that all of those half a million rows are printed. The sequences span several blocks.
Then it checks that `--best` picks from just those rows, and that `tally` counts them."""
import collections
import itertools
import random

from support import rows_of, run, write_fasta, write_motifs

COMPLEMENT = str.maketrans("ACGT", "TGCA")

rng = random.Random(2)
motifs = {
    name: [{base: rng.randint(-9, 9) for base in "ACGT"} for _ in range(width)]
    for name, width in [("wide", 5), ("narrow", 1)]
}
write_motifs("motifs.txt", **motifs)

# A block has 65,536 windows. The first sequence has an unknown letter where two blocks meet.
files = {
    "b.fa": ["".join(rng.choices("ACGT", k=65_537)) + "N" + "".join(rng.choices("ACGT", k=66_000))],
    "a.fa": ["".join(rng.choices("ACGTACGTACGTN", k=rng.randrange(12))) for _ in range(2000)],
}
for path, sequences in files.items():
    write_fasta(path, **{f"s{number}": sequence for number, sequence in enumerate(sequences)})

expected, totals = [], []
skipped_in = collections.Counter()
for name, columns in motifs.items():
    scored = skipped = 0
    for path, sequences in files.items():
        for number, sequence in enumerate(sequences):
            for end in range(len(columns), len(sequence) + 1):
                start = end - len(columns)
                window = sequence[start:end]
                if "N" in window:
                    skipped += 1
                    skipped_in[name, path] += 1
                    continue

                scored += 1
                for strand, word in ("+", window), ("-", window.translate(COMPLEMENT)[::-1]):
                    score = sum(column[base] for column, base in zip(columns, word))
                    place = f"{path}\ts{number}\t{start + 1}\t{end}\t{strand}"
                    expected.append(f"{name}\t{place}\t{word}\t{score}")
    totals.append(f"{name}: matches {2 * scored}, windows scored {scored}, windows skipped {skipped}")

arguments = "motifs.txt", *files, "--rate", "1"
scan = run("scan", *arguments)

# The last two columns are the tail chance, which large.py checks.
rows = ["\t".join(row[:-2]) for row in rows_of(scan)]
for row, wanted in itertools.zip_longest(rows, expected):
    assert row == wanted, (row, wanted)
assert scan.stderr.splitlines()[1::2] == totals, scan.stderr

# These motifs are so short that a long sequence's best score is tied in each of its blocks.
header, *lines = scan.stdout.splitlines()
best_lines = [header]
for _, group in itertools.groupby(lines, key=lambda line: line.split("\t")[:3]):
    found = [(int(line.split("\t")[7]), line) for line in group]
    highest, _ = max(found)
    best_lines += [line for score, line in found if score == highest]

best = run("scan", *arguments, "--best")
assert best.stdout.splitlines() == best_lines
assert best.stderr == scan.stderr, best.stderr

# At this rate, chance would give just as many matches as there are.
matched = collections.defaultdict(list)
for name, path, sequence, *_ in (row.split("\t") for row in rows):
    matched[name, path].append(sequence)

tally = run("tally", *arguments)
tallies = rows_of(tally)
assert [(row[0], row[1]) for row in tallies] == list(itertools.product(motifs, files))
for name, path, _, *counts, _, exact_expected, ratio in tallies:
    found = matched[name, path]
    assert list(map(int, counts)) == [
        len(files[path]), len(set(found)), len(found) // 2, skipped_in[name, path], len(found)
    ], (name, path, counts)
    assert (exact_expected, ratio) == (f"{len(found)}/1", "1.000e+00"), (name, path)
assert tally.stderr == "", tally.stderr
