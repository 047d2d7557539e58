# Reviews

## 2027-01-08, at 4543963 (after `scan --best`)

**No bug found.** These were tried on the built program:

- 6,000 random runs of `scores`, `cutoffs`, `scan`, `scan --best` and `tally`, against a new Python model
  that lists every word. They had each kind of background, many ties, scores up to 2^60, CR LF, and rates
  at a tail chance and 1e-90 either side of it. The rows and standard error all agreed. So did 10,446
  rows of `scores` for tables of 20 to 70 positions.
- `--best` with ties on either side of each 65,536 windows, with repeated names, and with 120 million
  matches that the last window beats (62 MB, for 60 million letters).
- Odd rates and options, and odd or damaged files: byte-order marks, bare CRs, zeros, files joined with
  no line end, FASTQ, scores at the ends of 64 bits, and file names that aren't UTF-8.
- Slow and non-blocking pipes, a FIFO in both roles, a link, a file replaced or emptied while it's read,
  its own output as input, a full disk and refused memory.
- Size: 100 motifs in 2,000 promoters (5 s), 300 million letters on one line (11 s), 2 million reads,
  50,000 files, and a table of 1,000 positions (7 s).

### For the owner to decide

None of these breaks a rule, but each could hurt a user. Files with no other description are in
examples/.

1. **`-b` with a wildcard takes only the first file.** Let c1.fa be a copy of controls.fa, and c2.fa hold
   `TATAAATTTATAAATATTTAAC`. `scan motifs.txt promoters.fa -b c?.fa -r .001` measures c1.fa alone, and
   scans c2.fa. It exits with 0, with a cutoff of 18 for `tata` and 4 rows in promoters.fa.
   `-b c1.fa -b c2.fa` gives 23 and 2 rows. The only sign is c2.fa's rows, if it has a match.
2. **A file that's cut short can give a partial answer, with exit 0.** A gzip file of 2,000 promoters,
   cut and piped through `zcat`, was tallied as 1,006. The first 7 lines of motifs.txt lose `short`.
3. **The wrong kind of input gets no warning.** A JASPAR table of counts is used as scores. The protein
   `MKTGAUCAW` is scanned as DNA, and has two matches for a table that favors TG.
4. **A finely scaled table can take all the memory.** With log-odds scores times 10^6, `cutoffs` took
   0.9 GB for 11 positions, 3 GB for 12, and 9 GB and 22 s for 13. Wider ones weren't tried.
5. **`--best` prints every tie,** which is the open question in NOTES.md. A million letters of `TGTG…`
   give 500,000 rows for a table that favors TG.
6. **The same sequences can count twice.** `promoters.fa ./promoters.fa` gives 8 matches, not 4. Two
   sequences that share a name in one file have rows that can't be told apart, even with `--best`.
7. **`scan` says "no cutoff" only on standard error.** If that's lost, as with `2>/dev/full`, it exits
   with 0, and its table looks just like one with a cutoff and no match.

## 2027-01-08, at af9b108 (a second look, where the review above didn't go)

**No bug found.** These were tried on the built program:

- One sequence of 4.4 billion letters, wrapped and on one line, with sites planted across 2^31 and 2^32
  and in the last window. All three were found at the right places, with `--best` and without.
- Big fractions: 235,007 rows of `scores` and 18,850 cutoffs, for tables of up to 600 positions and
  `--gc` shares with denominators at 10^15 and next to powers of two. All agreed with Python's.
- 10,000 randomly damaged motif files, and as many FASTA files. None crashed it, and each FASTA file got
  the same cutoffs or was refused, whether or not it came through `--background`.
- Reverse-complemented sequences gave the mirrored rows, with `--best` too. Line lengths from 1 to a
  million, CR LF, a terminal and a pipe fed a byte at a time changed nothing.
- Other spellings of the options, paths of 3,000 bytes, names that print alike, `..` through a link, `-`
  beside `./-` and `/dev/stdin`, closed streams, `2>&1`, a read error midway, a limit on file size, and
  signals.
- Size: cutoffs for 2,000 tables of up to 30 positions (27 s) and for 200,000 of 6 (18 s).

### For the owner to decide

The seven points above still stand. None of these gives a wrong answer either, but each could hurt a user.

8. **A quote in a name can hide rows from the next program.** Names are printed as written, so the header
   `>"my gene"` gives the name `"my`, with its quote left open. Python's `csv` reader then took that row
   and the two after it for one row, with no warning.
9. **Sequences that lack a letter can get a cutoff that they can never reach.** With just `TATAAATATAAA`
   as the FASTA, `cutoffs motifs.txt - -r 1e-50` gives `short` a cutoff of 1 with tail chance 0, and not
   `none`. NOTES.md allows it, though the same file is refused as a `--background`.
10. **An aligned FASTA file loses sites.** A gap is an unknown letter, so `TAT-AAA` has no `tata` match,
    and the site in `---TATAAAC` starts at 4, not 1. The only sign is the count of skipped windows.
11. **`background`, `scores` and `cutoffs` keep their FASTA arguments in memory,** though they scan
    nothing. For a billion letters, `cutoffs` took 964 MB, and 13 MB with `-b` before the file.
    `background` has no `-b`. README.md allows this, but rule 12 in NOTES.md seems not to.
12. **Two costs are higher than the pages say.** Long sequences can take nearly two bytes a letter, where
    README.md says one: 909 of 1.1 million letters took 1,806 MB, and 1,000 of a million took 1,002 MB.
    Rule 12 says that `tally` is no slower than `scan`, but on 500 short files of different lengths it
    took 0.50 s to `scan`'s 0.43.
13. **One Latin-1 byte in a comment gets a motif file refused,** as in `# 5´ end`, with no line number.
    NOTES.md says that such lines are ignored, and a FASTA description may have that byte.

## What the owner decided

Points 1, 8, 11 and 13, and the memory in 12, have been fixed. `--best` prints every tie (5), and `tally`
may take a little longer than `scan` on many short files (12). The other points stand as built.
