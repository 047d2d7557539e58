# Notes

## Open questions about the spec

- **Which strand does the background describe?** We count both, so A is as likely as T, and C as G.
  With one strand's counts, a score would have a different chance on each strand, and one cutoff
  couldn't be right for both.
- **What is the rate a rate of?** We take it as the chance that one window, read on one strand,
  matches one motif. It isn't corrected for the number of windows, strands or motifs.
- **Is a score attainable if its words need a letter that the sequences lack?** We say yes: a score
  is attainable if any DNA word has it. Its chance is then 0. The other reading changes some
  cutoffs, but never the matches.
- **Should RNA or protein be refused?** We read it as DNA with many unknown letters, and only `scan`'s
  skipped windows and `background`'s unknown count show it. We could read U as T, or refuse letters
  that aren't codes for bases.
- **Should a file that's named twice be refused?** We count and scan it twice, so it weighs double in
  the background.
- **Should a very finely scaled table be refused?** We try it, even if it takes all the memory. A limit
  on the number of different scores would also refuse tables that a large machine can manage.
- **Is it a failure if `scan`'s totals can't be written?** We say no. They go to standard error with
  the line that says there's no cutoff, and it still exits with 0 if those are lost.

## Rules that must always hold

1. The counts and chances are exactly those that I'd get by listing every word. Nothing is rounded
   before a decision is made.
2. My cutoff is the lowest attainable score whose tail chance is at most my rate, and I'm told when
   there's none.
3. Chance matches are never likelier than the rate that I gave, on either strand.
4. Every window that reaches the cutoff is reported once for each strand on which it does, and no
   other is. So tied scores are always treated alike.
5. A window with an unknown letter is never scored, and each window is counted either as scored or
   as skipped.
6. A file that's damaged is refused before any result is printed, unless what's left is itself a sound
   file. Wherever my motif file is cut, it's either refused, or each table that's read has just the
   scores that it has in the whole file.
7. Every motif that I give gets its own answer, from all of my files. Once a table is accepted, none
   of its scores overflows.

## Other rules that a user would notice

- Lower-case letters are scanned and counted like capitals, so soft-masked repeats aren't skipped.
- In a sequence, any other ASCII letter (U too), `-`, `.` and `*` are unknown. Whitespace is ignored,
  and anything else, such as a digit, is an error.
- A window never spans two sequences. It's counted once, though it's scored on both strands.
- Overlapping matches are all reported. They're ordered by motif, file, sequence and start, with `+`
  before `-`.
- A name is the first word of its header. Two motifs can't share one, but two sequences can.
- A tab or another control character in a file's name is printed as U+FFFD, so it can't add a column.
- A table's rows may come in any order, with or without brackets. Lines that begin with `#` are ignored.
- A header or a comment is refused if it has a zero byte, or a CR before its end, since either may hide
  lost records.
- A complaint about a file quotes only the first 40 bytes of a long word or name.
- A file with no motifs or no sequences is an error, and so are sequences that have no known letter
  among them all.
- The background has no pseudocounts.
- A table is refused if a sum of its scores could overflow 64 bits, and a rate if its exponent is
  beyond 9999 either way.
- A rounded chance has four significant digits, with a half rounded up. It decides nothing.
