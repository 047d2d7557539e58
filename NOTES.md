# Notes

## Open questions about the spec

None.

## Rules that must always hold

1. The counts and chances are exactly those that I'd get by listing every word. Nothing is rounded
   before a decision is made.
2. My cutoff is the lowest attainable score whose tail chance is at most my rate, and I'm told when
   there's none.
3. Chance matches are never likelier than the rate that I gave, on either strand.
4. Every window that reaches the cutoff is a match, once for each strand on which it does, and no other
   is. So tied scores are always treated alike. `scan` prints every match, unless I ask for the best.
5. `--best` prints just those of `scan`'s rows that have their motif's highest score in their sequence,
   with every tie, and in the same order. Each sequence is judged by itself, whatever its name. Standard
   error, with its totals, is the same as without `--best`.
6. `tally` counts just the matches that `scan` prints for the same arguments, and its windows add up
   to `scan`'s totals. It's no slower than `scan`, except that it may take a little longer on many short
   files, since it prints a row for each.
7. A window with an unknown letter is never scored, and each window is counted either as scored or
   as skipped.
8. Every motif that I give gets its own answer, from all of my files. Once a table is accepted, none
   of its scores overflows.
9. A file that's damaged is refused before any result is printed, unless what's left is itself a sound
   file. Wherever my motif file is cut, it's either refused, or each table that's read has just the
   scores that it has in the whole file.
10. Sound files with different names are all read to their last letter, once each, however many I give.
    If I choose no background, each is both measured and scanned. If I choose one, each has just the
    roles in which I name it, and one that has both is still read once.
11. A FASTA argument directly after `-b FILE` is always refused before any file is read, since a wildcard
    may have put it there.
12. With a background that I choose, a file's rows in `scan` and `tally` are the same whatever other
    files I scan with it.
13. Writing U for any T in my sequences changes no answer.
14. Memory doesn't grow with what's only counted. No more than a line is kept of a file that's only
    background, whichever command I give it to. The matches that `tally` counts or `--best` leaves out
    don't pile up, even those that tie with each other.
15. A reader of tab-separated text that honors double quotes gets back every row, and every quote in a
    name.

## Other rules that a user would notice

### The command line

- If `--gc` or `--rate` is given twice, the last one counts.
- A rate is refused if its exponent is beyond 9999 either way.
- The complaint about a repeated name gives the first that repeats an earlier one in its role, looking
  at the scanned files first.

### Reading the files

- The motifs are read first, then the scanned files in order, and then the files that are only
  background. The first one that can't be used is the one that's reported.
- A file with no motifs or no sequences is an error.
- A name is the first word of its header. Two motifs can't share one.
- A table's rows may come in any order, with or without brackets, and one that's labeled U is refused.
  Lines that begin with `#` are ignored.
- Lower-case letters are scanned and counted like capitals, so soft-masked repeats aren't skipped.
- In a sequence, any ASCII letter but A, C, G, T and U (protein's too), `-`, `.` and `*` are unknown.
  Whitespace is ignored, and anything else, such as a digit, is an error.
- A header or a comment is refused if it has a zero byte, or a CR before its end, since either may hide
  lost records. A comment, or a header after its name, may have bytes that aren't UTF-8. In a name or a
  table's row, such a byte is refused, with the file and line.
- A complaint about a file quotes only the first 40 bytes of a long word or name.

### The answers

- The background has no pseudocounts.
- `--background` files with no known letter at all get the same message as those that lack a pair of
  letters, `the background gives some letter no chance`.
- A window never spans two sequences. It's counted once, though it's scored on both strands.
- Overlapping matches are all reported. A sequence's are ordered by their starts, with `+` before `-`.
- A tab or another control character in a file's name is printed as U+FFFD, so it can't add a column.
- A rounded chance has four significant digits, with a half rounded up.
