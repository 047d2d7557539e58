#!/usr/bin/env python3
"""Runs the commands that README.md shows, and checks that it shows just what they print."""
import pathlib

from support import run

top = pathlib.Path(__file__).resolve().parent.parent
shown = [
    line.split() for line in (top / "README.md").read_text().splitlines() if line.startswith("    ")
]
starts = [at for at, words in enumerate(shown) if words[0] == "../tmp/motifcut"]
assert [shown[at][1] for at in starts] == ["scan", "scan", "tally"]

for start, end in zip(starts, starts[1:] + [len(shown)]):
    outcome = run(*shown[start][1:], cwd=top / "examples")
    printed = [line.split() for line in (outcome.stdout + outcome.stderr).splitlines()]
    assert printed == shown[start + 1 : end], printed
