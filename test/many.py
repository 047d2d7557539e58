#!/usr/bin/env python3
"""Names more files than the built program may have open at once, and checks that each is measured
and scanned once."""
import resource

from support import TG, rows_of, run, write_fasta, write_motifs

COUNT = 5000

write_motifs("motif.txt", tg=TG)
paths = [f"contig{number}.fa" for number in range(COUNT)]
for path in paths:
    write_fasta(path, s="TG")

resource.setrlimit(resource.RLIMIT_NOFILE, (256, 256))

counts = {row[0]: int(row[1]) for row in rows_of(run("background", *paths))}
assert counts == {"A": 0, "C": 0, "G": COUNT, "T": COUNT, "unknown": 0}, counts
assert rows_of(run("scan", "motif.txt", *paths, "--rate", "1/16")) == [
    ["tg", path, "s", "1", "2", "+", "TG", "5", "6.250e-02", "1/16"] for path in paths
]

# The background is the first half of the files, and two thirds of those aren't scanned.
scanned = paths[::3]
background = [f"--background={path}" for path in paths[: COUNT // 2]]
assert rows_of(run("tally", "motif.txt", *scanned, *background, "--rate", "1/16")) == [
    ["tg", path, "5", "1", "1", "1", "0", "1", "1.250e-01", "1/8", "8.000e+00"] for path in scanned
]
