# Reviews

## 2027-01-08, at 4543963 (after `scan --best`)

**No bug found.** These were tried on the built program:

- 6,000 random runs of `scores`, `cutoffs`, `scan`, `scan --best` and `tally`, against a new Python model
  that lists every word. They had each kind of background, many ties, scores up to 2^60, CR LF, and rates
  at a tail chance and 1e-90 either side of it. The rows and standard error all agreed. So did 10,446
  rows of `scores` for tables of 20 to 70 positions.
- `--best` with ties on either side of each 65,536 windows, with repeated names, and with 120 million
  matches that the last window beats (62 MB, for 60 million letters).
- Odd rates and options, and odd or damaged files: byte-order marks, bare CRs, zeros, files joined with
  no line end, FASTQ, scores at the ends of 64 bits, and file names that aren't UTF-8.
- Slow and non-blocking pipes, a FIFO in both roles, a link, a file replaced or emptied while it's read,
  its own output as input, a full disk and refused memory.
- Size: 100 motifs in 2,000 promoters (5 s), 300 million letters on one line (11 s), 2 million reads,
  50,000 files, and a table of 1,000 positions (7 s).

### For the owner to decide

None of these breaks a rule, but each could hurt a user. Files with no other description are in
examples/.

1. **`-b` with a wildcard takes only the first file.** Let c1.fa be a copy of controls.fa, and c2.fa hold
   `TATAAATTTATAAATATTTAAC`. `scan motifs.txt promoters.fa -b c?.fa -r .001` measures c1.fa alone, and
   scans c2.fa. It exits with 0, with a cutoff of 18 for `tata` and 4 rows in promoters.fa.
   `-b c1.fa -b c2.fa` gives 23 and 2 rows. The only sign is c2.fa's rows, if it has a match.
2. **A file that's cut short can give a partial answer, with exit 0.** A gzip file of 2,000 promoters,
   cut and piped through `zcat`, was tallied as 1,006. The first 7 lines of motifs.txt lose `short`.
3. **The wrong kind of input gets no warning.** A JASPAR table of counts is used as scores. The protein
   `MKTGAUCAW` is scanned as DNA, and has two matches for a table that favors TG.
4. **A finely scaled table can take all the memory.** With log-odds scores times 10^6, `cutoffs` took
   0.9 GB for 11 positions, 3 GB for 12, and 9 GB and 22 s for 13. Wider ones weren't tried.
5. **`--best` prints every tie,** which is the open question in NOTES.md. A million letters of `TGTG…`
   give 500,000 rows for a table that favors TG.
6. **The same sequences can count twice.** `promoters.fa ./promoters.fa` gives 8 matches, not 4. Two
   sequences that share a name in one file have rows that can't be told apart, even with `--best`.
7. **`scan` says "no cutoff" only on standard error.** If that's lost, as with `2>/dev/full`, it exits
   with 0, and its table looks just like one with a cutoff and no match.
