#!/usr/bin/env python3
"""Checks that the built program can both scan and measure a pipe, and counts all of a long one."""
import os
import threading

from support import C, TG, rows_of, run, write_fasta, write_motifs

write_motifs("tg.txt", tg=TG)
write_motifs("c.txt", c=C)

# A file that's scanned isn't counted as it's read, but from the sequences that were kept. The last
# line is unlike the others, so the chance changes if any line isn't counted.
fasta = ">chr\n" + "AT\n" * 10_000_000 + "G"
for choice in [], ["-b", "-"]:
    outcome = run("scan", "c.txt", "-", *choice, "--rate", "1/2", "--best", input=fasta)
    assert outcome.stdout.endswith("\t1/40000002\n"), (choice, outcome.stdout)

# A second read would wait for a writer that never comes.
os.mkfifo("pipe.fa")
threading.Thread(target=lambda: write_fasta("pipe.fa", s="TGCA"), daemon=True).start()
outcome = run("scan", "tg.txt", "pipe.fa", "-b", "pipe.fa", "--rate", "1/16", timeout=60)
assert rows_of(outcome) == [
    "tg pipe.fa s 1 2 + TG 5 6.250e-02 1/16".split(),
    "tg pipe.fa s 3 4 - TG 5 6.250e-02 1/16".split(),
], outcome.stdout
