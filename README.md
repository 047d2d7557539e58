# motifcut

motifcut finds short patterns in DNA, such as the sites where a protein binds. You give it a table that
scores each pattern, your sequences, and a tolerable rate of chance matches. It works out the score that
a match has to reach, and prints every match on both strands. Every chance is an exact fraction, so no
match is let in or left out by rounding.

## How a word is scored

A *motif* is a table that gives a whole-number score to each letter at each position. This one is the
first in [examples/motifs.txt](examples/motifs.txt):

```
>tata TATAAA, or nearly
A [ -3  4 -3  4  3  4 ]
C [ -2 -4 -4 -4 -4 -3 ]
G [ -3 -4 -4 -4 -4 -1 ]
T [  4 -2  4 -1  1 -2 ]
```

It has six positions, so it scores *words* of six letters. A word's score is the sum of its letters'
scores, each taken from its own position. So TATAAA scores 4 + 4 + 4 + 4 + 3 + 4 = 23, and TATATA
scores 21.

A score's *tail chance* is the chance that a random word scores at least that much. The letters of a
random word are drawn independently, at frequencies that are called the *background*. Unless you choose
one, it's measured from your sequences. Both strands are counted, so A is as likely as T, and C as G.

The *cutoff* is the lowest score that some word has and whose tail chance is at most your rate. If even
the highest score is too likely, there's no cutoff, and the program says so.

A scan looks at each *window* of a sequence, which is a run of as many letters as the motif has
positions. It scores the window as it's written and as its reverse complement, and each of those that
reaches the cutoff is a *match*. A window with an unknown letter, such as N, is skipped and counted
separately.

## Scanning sequences

From the top of the project, these commands build the program and scan two promoters for two motifs,
with a tolerable rate of one chance match in a thousand:

    stet build -o tmp/motifcut
    cd examples
    ../tmp/motifcut scan motifs.txt promoters.fa --rate 0.001

That prints the matches, with tabs between the columns:

    motif  file          sequence  start  end  strand  word    score  tail       exact_tail
    tata   promoters.fa  gene1     6      11   +       TATAAA  23     1.414e-04  85766121/606355001344
    tata   promoters.fa  gene2     4      9    +       TATATA  21     2.829e-04  85766121/303177500672
    tata   promoters.fa  gene2     4      9    -       TATATA  21     2.829e-04  85766121/303177500672
    tata   promoters.fa  gene2     15     20   -       TATAAA  23     1.414e-04  85766121/606355001344

It also prints each motif's cutoff and totals, on standard error:

    tata: cutoff 18, with tail chance 5.927e-04
    tata: matches 4, windows scored 31, windows skipped 9
    short: no score meets the rate: the highest, 4, has tail chance 7.384e-02
    short: matches 0, windows scored 43, windows skipped 5

`start` and `end` count from 1 on the forward strand, and include both ends. `word` is read on the
match's own strand. `tail` is the tail chance of its score, and `exact_tail` is the same chance before
it's rounded. The second motif, `short`, has only two positions, so none of its scores is rare enough.

## The commands

| Command | Prints |
|-|-|
| `background FASTA...` | each letter's count in the files, and its frequency on both strands together |
| `scores MOTIFS [FASTA...]` | for each attainable score, how many words have it and reach it, and the chances of both. With no FASTA and no chosen background, all four letters are equally likely |
| `cutoffs MOTIFS FASTA... --rate RATE` | each motif's cutoff, or `none` |
| `scan MOTIFS FASTA... --rate RATE [--best]` | the matches, or just the best in each sequence |
| `tally MOTIFS FASTA... --rate RATE` | each motif's matches in each file, beside the number that chance would give |

- **RATE** is the tolerable chance of a match in one window on one strand, as in `0.0001`, `1e-4` or
  `1/10000`. It isn't corrected for the number of windows, strands or motifs.
- **MOTIFS** is a file of tables like the one above. Each has a `>name`, and a row of whole numbers for
  each of A, C, G and T. A last row with neither a closing bracket nor a final LF is refused, since it
  may be cut short.
- **FASTA** is a file of sequences. It may be a pipe, or `-` for standard input, which is how to read a
  compressed file. Unless you choose a background, it's measured from all the files together. `U` and
  `u` in a sequence are read, counted and printed as T. Two FASTA arguments that are spelled exactly
  alike, `-` included, are a wrong command line.

In every table, a motif's, file's or sequence's name that has a `"` is printed between double quotes, with
each of its own doubled, so `"my` is `"""my"`. Other names, and those on standard error, aren't quoted.

The program exits with 0 when it has an answer, even one with no cutoff or no match, with 1 for a file
that it can't use, and with 2 for a wrong command line. It exits with 101 if the table can't be written,
as on a full disk, with 102 if it's refused memory, and with 141 if its pipe is closed. The table is then
incomplete. A line that can't be written to standard error doesn't change the exit code.

## Showing just the best matches

With `--best`, `scan` prints only each motif's highest-scoring match in each sequence, over both strands
together. This command is also run in examples/:

    ../tmp/motifcut scan motifs.txt promoters.fa --rate 0.001 --best

    motif  file          sequence  start  end  strand  word    score  tail       exact_tail
    tata   promoters.fa  gene1     6      11   +       TATAAA  23     1.414e-04  85766121/606355001344
    tata   promoters.fa  gene2     15     20   -       TATAAA  23     1.414e-04  85766121/606355001344

Standard error is just as it is without `--best`, so `matches` still counts all that reach the cutoff:

    tata: cutoff 18, with tail chance 5.927e-04
    tata: matches 4, windows scored 31, windows skipped 9
    short: no score meets the rate: the highest, 4, has tail chance 7.384e-02
    short: matches 0, windows scored 43, windows skipped 5

- **Matches that tie for the highest score are all printed,** since tied scores are always treated
  alike. So a sequence may have several rows for one motif, and a palindrome has one for each strand.
- The cutoff still applies, so a sequence with no match has no row. To see a best site however weak it
  is, give `--rate 1`.
- Each sequence is judged by itself, even if it shares its name with another.
- The other commands, `tally` too, exit with 2 if they're given `--best`.

## Choosing a background

`scores`, `cutoffs`, `scan` and `tally` take one of these, but not both:

- `--background FASTA`, or `-b`, which may be repeated, measures the background from those files
  together and no others. They're refused if they give some letter no chance, which is when they have
  no A or T, or no C or G.
- `--gc SHARE` gives C and G half of SHARE each, and A and T half of the rest. It's written like a
  rate, and has to be above 0 and below 1, with a denominator of at most 10^15 in lowest terms.

A file's rows then don't depend on which other files you scan. `scores` and `cutoffs` then take no FASTA
argument, and the scanned files needn't have any known letter. A name may be both scanned and
background, even a pipe or `-`, and is read once if it's spelled alike in both. It can't be given twice
in one role.

**Each background file needs its own `-b`.** The shell turns `-b c?.fa` into `-b c1.fa c2.fa`, which would
scan c2.fa and not measure it. So a FASTA argument, `-` included, that comes directly after `-b FILE` or
`--background FILE` is a wrong command line. Put the scanned files first, or put an option or `--` between
the two. MOTIFS may stand in that place, and anything may follow a one-word form such as
`--background=FILE`.

## Comparing sets of sequences

Run in examples/, this command compares the promoters with some controls, under the controls' background:

    ../tmp/motifcut tally motifs.txt promoters.fa controls.fa --background controls.fa --rate 0.001

    motif  file          cutoff  sequences  sequences_matched  scored  skipped  matches  expected   exact_expected            ratio
    tata   promoters.fa  18      2          2                  31      9        4        4.534e-02  40843590673/900798402816  8.822e+01
    tata   controls.fa   18      3          0                  63      0        0        9.215e-02  9222746281/100088711424   0.000e+00
    short  promoters.fa  none    2          0                  43      5        0        NA         NA                        NA
    short  controls.fa   none    3          0                  75      0        0        NA         NA                        NA

Standard error only gets a line for each motif that has no cutoff:

    short: no score meets the rate: the highest, 4, has tail chance 6.907e-02

- `sequences` counts all of the file's sequences, even empty ones and those that share a name, and
  `sequences_matched` those with any match.
- `scored`, `skipped` and `matches` are `scan`'s totals for this file alone. A window that matches on
  both strands is two matches.
- `expected` is the number of matches that chance would give: 2 × `scored` × the cutoff's tail chance.
- `ratio` is `matches` over the exact expected number, or `NA` if that's 0.

**`ratio` is no test of significance,** since overlapping windows aren't independent, and nor are a
window's two strands. One repeat or palindrome can give several matches, and a large ratio may rest on
very few, as it does here.

## Limits

- **A table's numbers are used as scores just as they stand.** Turn a table of counts into scores first.
- **A gap in an aligned FASTA file is an unknown letter.** It splits a site, so `TAT-AAA` has no match
  for `tata`, and the only sign is the count of skipped windows. It also counts in `start` and `end`, so
  the site in `---TATAAAC` starts at 4.
- **Sequences that lack C and G, or A and T, can get a cutoff that they can never reach.** A word with a
  missing letter still has its score, but it has no chance, and a tail chance of 0 meets any rate. If the
  only sequence is `TATAAATATAAA`, then at a rate of `1e-50`, `short` gets a cutoff of 1 with a tail
  chance of 0, and not `none`.
- **A file that's cut short may not be noticed.** That's so of a cut between two tables, and of most
  cuts in a FASTA file, which needs no last line end. So check that `zcat` succeeded too, as
  `set -o pipefail` does.
- **The same sequences can count twice.** Two spellings of a name, such as `a.fa` and `./a.fa`, count as
  separate files, and so do links and copies.
- **Real DNA may match more often than the rate,** since it has repeats, and its letters aren't
  independent.

## Time and memory

These figures were measured on one machine. The times vary from run to run, and yours will differ.

A file that's only background isn't kept, and takes only the memory of its longest line. That's any FASTA
argument of `background`, `scores` or `cutoffs`, and a file that's only given to `--background`.
Measuring 3 billion letters that way took 12 s and under 15 MB.

`tally` finds matches just as `scan` does, in the same time, and doesn't keep them. It does print a row
for every file, so 50,000 files of 100 letters with hardly a match took 0.9 s, where `scan` took 0.8.

`--best` takes no more memory than `scan` does without it. It scans each sequence once, and then again
from its first best match to its last. So it takes about the same time if there's one best site, and up
to twice as long if tied ones lie far apart, as they may in a chromosome.

The sequences that `scan` and `tally` scan are kept in memory, at about a byte for each letter of a long
sequence, whatever its length. A scan of 3 billion letters with a motif of 15 positions took a minute and
2.9 GB. While it's read, the longest line is held a second time, and so is one sequence of up to 34 million
letters. Short sequences take more: about 1.3 bytes a letter for sequences of 1,100 letters, 1.6 for reads
of 150, and 3.2 for reads of 36.

A cutoff's cost grows with the number of different total scores, and has no limit. With 15 positions
and scores in the hundreds, it takes 7 ms. With 20 positions and scores in the tens of thousands, it
takes 3 s and 500 MB. With scores in the millions, 12 positions take 7 s and 3 GB. So don't scale a
table more finely than you need.

## What's proved, and what's tested

In short, the arithmetic and the search are proved. For every table, background, rate and set of
sequences, the chances and cutoffs are those that listing every word would give, and `scan` and `tally`
report just the right matches. Reading the command line and the files is mostly only tested, and so is
turning a fraction into text. Memory is tested, and speed is only measured by hand.

### Proved

The claims are stated over a list of all words ([src/words.stet](src/words.stet)), and the rows that each
table has to hold ([src/rows.stet](src/rows.stet)).

**The chances and cutoffs are exact.** The program finds exactly the scores that some word has, with the
word counts, chances and tail chances that listing every word would give. The cutoff is the lowest of
those scores whose tail chance is at most the rate, and there's none only if no score qualifies. So a
random window reaches it on a given strand no more often than the rate. `scores` prints a row for each
score of each motif, and `cutoffs` a row for each motif.

**`scan` prints every match, and nothing else.** It has a row for each window with no unknown letter that
reaches the cutoff, once for each such strand, so ties are treated alike. The rows cover every motif, file
and sequence, in that order, and each has its right place, word, score and tail chance. With `--best`, it
prints just those that have their motif's highest score in their sequence, in the same order and with
every tie. Either way it prints each motif's right totals over all the files.

**`tally` agrees with `scan`.** It prints a row for each motif and file, in that order, with `scan`'s
cutoff. It counts just the matches that `scan` prints without `--best`, and its windows add up to `scan`'s
totals. Its counts of sequences are right, and so are the expected number and the ratio, before they're
turned into text.

**The background is the one that you asked for.** It's measured from just the `--background` files, or
from all the FASTA arguments if you choose none. A base's frequency is in proportion to its count plus its
complement's, and under `--gc` each base has exactly its share. A file's rows in `scan` and `tally` depend
on the other files only through the background.

**Each FASTA name is read once,** even if it's both scanned and background. `background`, `scores` and
`cutoffs` give their files only to the reader that counts letters, and never to the one that keeps
sequences.

**A command is refused only for a reason, and before any result is printed.** No file is read if a FASTA
argument directly follows `-b FILE`, if a name is given twice in one role, if `scores` or `cutoffs` has
both a FASTA argument and a chosen background, or if `cutoffs` has neither. Any other well-formed command,
however many files it names, is refused only if a file is unreadable or invalid, or there's no usable
background. A background is unusable if the `--background` files give some letter no chance, or if you
choose none and no sequence has a known letter.

**No score overflows.** A table counts as too large, and is refused, just when some word's positive
scores, or its negative ones, add up to more than 64 bits hold. With any other table, the search for its
cutoff ends and the report doesn't crash, apart from what's checked at run time, below.

### Only tested

The proofs begin with the tables, letters and rate that the readers return, and end where a fraction is
turned into text. So these things are only tested:

- **Reading.** That covers the command line, including which arguments are options or their values, and
  the rate, the share and the files. It includes accepting each sound file, and noticing one that's
  damaged or a table that's cut short. For a file that's only background, counting one line's letters is
  proved. That every line is counted, and that the file is refused just when it would be if it were
  scanned, are only tested.
- **The alphabet.** Tests check which letters are unknown, which base each other one stands for, which
  base is its complement, and which strand is printed as `+`. They also check the equal frequencies that
  `scores` uses with no FASTA.
- **Printing.** That covers quoting a name, reducing and rounding a fraction, and printing a ratio or
  `NA`. It also covers the table that `background` prints, the line about each cutoff on standard error,
  that `--best` changes nothing else there, the error messages and the exit codes.
- **Memory.** A script measures what a background, long sequences, `tally` and `--best` take.

The tests compare all that each command prints with a model that lists every word, on several motifs
and files, with T and U mixed, under each kind of background and with the files in every role. They cut
generated motif files at every byte, and read each table back with a CSV reader. They also check the built
program against Python: every match in 40 million letters, all of the half a million rows of a scan in
which every window matches, the tallies and best matches of both, a run with 5,000 files, and the commands
on this page.

### Checked at run time

A few things aren't proved not to crash, and are checked at run time instead: the readers, the counts
of letters, windows and matches, rounding and reducing a fraction, and the stack that multiplying big
numbers needs. No proof covers running out of memory, or output that can't be written.

## Working on it

`stet prove --thorough` checks the proofs, and `stet test --thorough --scripts` runs all the tests.
[NOTES.md](NOTES.md) has the rules that a change has to keep.

| In src/ | What's there |
|-|-|
| main, command_line | the commands, and what's checked before any file is read |
| inputs, fasta, motif_file, syntax | reading the files |
| background, measuring, sample | the background, and where it comes from |
| dna, motif, fraction, distribution, cutoff | the exact chances, and the cutoff |
| scan, walk | finding the matches |
| report, tables/ | printing each command's table |
| words, rows, proofs/ | what the claims mean, and their lemmas, which never run |
| end_to_end/, model.tests | tests of whole commands, by subject, and the slow model |

The scripts in test/ run the built program on large inputs. Their arithmetic, the slow model and the
claims' definitions repeat the program's work on purpose, so keep them apart from the code that they check.
