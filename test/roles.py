#!/usr/bin/env python3
"""Checks what only the built program shows: that it counts all of a large background, that it keeps
neither a file that's only background nor the matches that `tally` counts or `--best` leaves out, and
that a pipe can be both scanned and measured."""
import os
import subprocess
import threading
from fractions import Fraction

PROGRAM = os.environ["PROGRAM"]

with open("motif.txt", "w") as file:
    file.write(">tg\nA 0 0\nC 0 0\nG 0 2\nT 3 0\n")
with open("a.fa", "w") as file:
    file.write(">s\nTGAA\n")


def run_with_input(command, header, piece, count, ending=b""):
    """Returns what's printed, and the most memory that was used, in MB."""
    child = subprocess.Popen(
        [PROGRAM, *command.split()],
        stdin=subprocess.PIPE, stdout=subprocess.PIPE, stderr=subprocess.DEVNULL,
    )
    with child.stdin:
        child.stdin.write(header)
        for _ in range(count):
            child.stdin.write(piece)
        child.stdin.write(ending)
    output = child.stdout.read()
    _, status, usage = os.wait4(child.pid, 0)
    assert status == 0, status
    return output, usage.ru_maxrss / 1024


# Each of these commands has standard input only as background, and shows the chance of a C.
with open("c.txt", "w") as file:
    file.write(">c\nA 0\nC 1\nG 0\nT 0\n")
measuring = [
    "background -",
    "scores c.txt -",
    "scores c.txt -b -",
    "cutoffs c.txt - --rate 1/2",
    "cutoffs c.txt -b - --rate 1/2",
    "scan c.txt a.fa -b - --rate 1/2",
    "tally c.txt one.fa -b - --rate 1/2",
]

# tally expects twice the chance from each window, and this has one.
with open("one.fa", "w") as file:
    file.write(">s\nA\n")

# The large backgrounds have 200 million letters, as one chromosome and as ten million reads. The last
# line is unlike the others, so the chance changes if any line isn't counted.
line = b"AAACCGGTTT" * 2 + b"\n"
for command in measuring:
    _, small = run_with_input(command, b">chr\n", line, 1)
    share = Fraction(80_000_001, 200_000_001)
    expected = str(share if command.startswith("tally") else share / 2).encode()
    for header, record in (b">chr\n", line), (b"", b">read\n" + line):
        output, large = run_with_input(command, header, record * 10_000, 1000, ending=b"G")
        assert expected in output.split(), (command, output)
        assert large < small + 20, (command, small, large)

# A file that's scanned too is counted another way.
for command in "scan c.txt - --rate 1/2 --best", "scan c.txt - -b - --rate 1/2 --best":
    output, _ = run_with_input(command, b">chr\n", b"AT\n" * 10_000, 1000, ending=b"G")
    assert output.endswith(b"\t1/40000002\n"), (command, output)

# The same 20 million letters have no match at one rate, and 40 million at the other.
genome = b">chr\n", (b"AAGGT" * 8 + b"\n") * 5000, 100
output, sparse = run_with_input("tally motif.txt - --rate 0.07", *genome)
assert b"\t19999999\t0\t0\t" in output, output
output, dense = run_with_input("tally motif.txt - --rate 1", *genome)
assert b"\t19999999\t0\t39999998\t" in output, output
assert dense < sparse + 20, (sparse, dense)

# Millions of matches tie for best, until the very last window beats them.
output, best = run_with_input("scan motif.txt - --rate 1 --gc 0.5 --best", *genome, ending=b"G\n")
assert output.splitlines()[1:] == [b"tg\t-\tchr\t20000000\t20000001\t+\tTG\t5\t6.250e-02\t1/16"], output
assert best < sparse + 20, (sparse, best)


def write_pipe():
    with open("pipe.fa", "w") as pipe:
        pipe.write(">s\nTGCA\n")


# A second read would wait for a writer that never comes.
os.mkfifo("pipe.fa")
threading.Thread(target=write_pipe, daemon=True).start()
run = subprocess.run(
    [PROGRAM, "scan", "motif.txt", "pipe.fa", "-b", "pipe.fa", "--rate", "1/16"],
    capture_output=True, text=True, check=True, timeout=60,
)
assert run.stdout.splitlines()[1:] == [
    "tg\tpipe.fa\ts\t1\t2\t+\tTG\t5\t6.250e-02\t1/16",
    "tg\tpipe.fa\ts\t3\t4\t-\tTG\t5\t6.250e-02\t1/16",
], run.stdout
