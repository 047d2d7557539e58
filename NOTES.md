# Notes

## Open questions about the spec

None.

## Rules that must always hold

1. The counts and chances are exactly those that I'd get by listing every word. Nothing is rounded
   before a decision is made.
2. My cutoff is the lowest attainable score whose tail chance is at most my rate, and I'm told when
   there's none.
3. Chance matches are never likelier than the rate that I gave, on either strand.
4. Every window that reaches the cutoff is reported once for each strand on which it does, and no
   other is, unless I give `--best`. With it or without, tied scores are always treated alike.
5. A window with an unknown letter is never scored, and each window is counted either as scored or
   as skipped.
6. A file that's damaged is refused before any result is printed, unless what's left is itself a sound
   file. Wherever my motif file is cut, it's either refused, or each table that's read has just the
   scores that it has in the whole file.
7. Every motif that I give gets its own answer, from all of my files. Once a table is accepted, none
   of its scores overflows.
8. Sound files with different names are all read, once each, however many I give. If I choose no
   background, each is both measured and scanned. If I choose one, each has just the roles in which I
   name it, and one that has both is still read once. A FASTA argument directly after `-b FILE` is
   always refused before any file is read, since a wildcard may have put it there.
9. Writing U for any T in my sequences changes no answer.
10. With a background that I choose, a file's rows in `scan` and `tally` are the same whatever other
    files I scan with it.
11. `tally` counts just the matches that `scan` prints for the same arguments, and its windows add up
    to `scan`'s totals. Those totals, and the rest of standard error, are the same with `--best`.
12. Every letter of a file that's only background is counted, and no more than a line of it is kept,
    whichever command I give it to. `tally` is no slower than `scan`, except that it may take a little
    longer on many short files, since it prints a row for each. Its memory doesn't grow with the matches.
13. Every row that `--best` prints is one that `scan` prints without it, and the rows keep their order.
14. If a motif has any match in a sequence, `--best` shows every match with that sequence's highest
    score for it, and no lower one. Each sequence is judged by itself, whatever its name.
15. The matches that `--best` leaves out don't pile up in memory, even those that tie with each other.
16. A reader of tab-separated text that honors double quotes gets back every row, and every quote in a
    name.

## Other rules that a user would notice

- The background counts both strands, so A is as likely as T, and C as G.
- The rate is the chance that one window, read on one strand, matches one motif. It isn't corrected
  for the number of windows, strands or motifs.
- A score is attainable if any DNA word has it, even one with a letter that the sequences lack. So its
  chance may be 0.
- A finely scaled table has no limit, and is tried even if it takes all the memory.
- A failure to write to standard error doesn't change the exit code, even if `scan`'s totals or the
  line that says there's no cutoff are lost.
- If two FASTA arguments are spelled exactly alike, `-` included, or two background files are, every
  command exits with 2 before it reads any file. It names the first that repeats an earlier one in its
  role, looking at the scanned files first.
- The motifs are read first, then the scanned files in order, and then the files that are only
  background. The first one that can't be used is the one that's reported.
- A background from `--background` is refused if it has no A or T, or no C or G. One with no known
  letter at all gets the same message, `the background gives some letter no chance`.
- If `--gc` or `--rate` is given twice, the last one counts.
- `tally` writes nothing to standard error for a motif that has a cutoff.
- In a sequence, `U` and `u` are T, and are counted and printed as T. Names are left as written, and a
  table's row that's labelled U is refused.
- Lower-case letters are scanned and counted like capitals, so soft-masked repeats aren't skipped.
- In a sequence, any other ASCII letter (protein's too), `-`, `.` and `*` are unknown. Whitespace is
  ignored, and anything else, such as a digit, is an error.
- A window never spans two sequences. It's counted once, though it's scored on both strands.
- Overlapping matches are all reported. They're ordered by motif, file, sequence and start, with `+`
  before `-`.
- A name is the first word of its header. Two motifs can't share one, but two sequences can.
- A tab or another control character in a file's name is printed as U+FFFD, so it can't add a column.
- A table's rows may come in any order, with or without brackets. Lines that begin with `#` are ignored.
- A header or a comment is refused if it has a zero byte, or a CR before its end, since either may hide
  lost records. A comment, or a header after its name, may have bytes that aren't UTF-8. In a name or a
  table's row, such a byte is refused, with the file and line.
- A complaint about a file quotes only the first 40 bytes of a long word or name.
- A file with no motifs or no sequences is an error, and so are sequences that have no known letter
  among them all, unless I choose a background.
- The background has no pseudocounts.
- A table is refused if a sum of its scores could overflow 64 bits, and a rate if its exponent is
  beyond 9999 either way.
- A rounded chance has four significant digits, with a half rounded up. It decides nothing.
