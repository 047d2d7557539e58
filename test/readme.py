#!/usr/bin/env python3
"""Runs the commands that README.md shows, and checks that it shows just what they print, and
that the table it shows is the one that they read."""
import pathlib

from support import run

top = pathlib.Path(__file__).resolve().parent.parent
readme = (top / "README.md").read_text()
_, table, _ = readme.split("```")
assert table in (top / "examples" / "motifs.txt").read_text(), table

shown = [line.split() for line in readme.splitlines() if line.startswith("    ")]
starts = [at for at, words in enumerate(shown) if words[0] == "../tmp/motifcut"]
assert [shown[at][1] for at in starts] == ["scan", "scan", "tally"]

for start, end in zip(starts, starts[1:] + [len(shown)]):
    outcome = run(*shown[start][1:], cwd=top / "examples")
    printed = [line.split() for line in (outcome.stdout + outcome.stderr).splitlines()]
    assert printed == shown[start + 1 : end], printed
