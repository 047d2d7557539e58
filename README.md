# motifcut

Counts how many DNA words reach each score under a motif table, sets an exact significance cutoff,
and scans both strands of FASTA files with it. Every chance is an exact fraction, and the words are
never listed.

## Running it

    stet build -o tmp/motifcut
    cd examples
    ../tmp/motifcut scan motifs.txt promoters.fa --rate 0.001

That prints the matches, with tabs between the columns:

    motif  file          sequence  start  end  strand  word    score  tail       exact_tail
    tata   promoters.fa  gene1     6      11   +       TATAAA  23     1.414e-04  85766121/606355001344
    tata   promoters.fa  gene2     4      9    +       TATATA  21     2.829e-04  85766121/303177500672
    tata   promoters.fa  gene2     4      9    -       TATATA  21     2.829e-04  85766121/303177500672
    tata   promoters.fa  gene2     15     20   -       TATAAA  23     1.414e-04  85766121/606355001344

and, on standard error, each motif's cutoff and totals:

    tata: cutoff 18, with tail chance 5.927e-04
    tata: matches 4, windows scored 31, windows skipped 9
    short: no score meets the rate: the highest, 4, has tail chance 7.384e-02
    short: matches 0, windows scored 43, windows skipped 5

`start` and `end` count from 1 on the forward strand, and include both ends. `word` is read on the
match's own strand. `tail` is the chance that a random word scores at least as much.

| Command | Prints |
|-|-|
| `background FASTA...` | each letter's count in the files, and its frequency on both strands together |
| `scores MOTIFS [FASTA...]` | for each attainable score, how many words have it and reach it, and the chances of both. With no FASTA, all four letters are equally likely |
| `cutoffs MOTIFS FASTA... --rate RATE` | each motif's cutoff, or `none` |
| `scan MOTIFS FASTA... --rate RATE` | the matches |

- **RATE** is the tolerable chance of a match in one window on one strand, as in `0.0001`, `1e-4` or
  `1/10000`. The cutoff is the lowest attainable score whose tail chance is at most that.
- **MOTIFS** is a file of tables like [examples/motifs.txt](examples/motifs.txt). Each has a `>name`
  and a row of whole numbers for each of A, C, G and T. They're used as scores just as they stand, so
  turn a table of counts into scores first. A last row with neither a closing bracket nor a final LF
  is refused, since it may be cut short. A cut between tables can't be noticed.
- **FASTA** may be a pipe, or `-` for standard input, which is how to read a compressed file. The
  background is measured from all the files together. A FASTA file needs no last line end, and most
  cuts in one can't be noticed, so check that `zcat` succeeded too, as `set -o pipefail` does.
  `U` and `u` in a sequence are read, counted and printed as T. Two FASTA arguments that are spelled
  exactly alike, `-` included, are a wrong command line. Other spellings, such as `a.fa` and `./a.fa`,
  links and copies count as separate files, so each of them adds to the background.

It exits with 0 when it has an answer, even one with no cutoff or no match, with 1 for a file that it
can't use, and with 2 for a wrong command line. It exits with 101 if the table can't be written, as on
a full disk, with 102 if it's refused memory, and with 141 if its pipe is closed. The table is then
incomplete. A line that can't be written to standard error doesn't change the exit code.

## Time and memory

The sequences are kept in memory, at a byte for each letter of a long sequence. A scan of 3 billion
letters with a motif of 15 positions took a minute and 2.9 GB. The longest line is held a second time
while it's read. Short sequences take more: about 2 bytes a letter for reads of 150 letters, and 3.5
for reads of 36.

A cutoff's cost grows with the number of different total scores, and has no limit. With 15 positions
and scores in the hundreds, it takes 7 ms. With 20 positions and scores in the tens of thousands, it
takes 3 s and 500 MB. With scores in the millions, 12 positions take 7 s and 3 GB. So don't scale a
table more finely than you need.

## What's proved, and what's tested

These are proved for every table, background, rate and set of sequences. The claims are stated over a
list of all words ([src/words.stet](src/words.stet)) and the rows that each table has to hold
([src/rows.stet](src/rows.stet)).

- The scores that it finds are exactly the attainable ones, and their word counts, chances and tail
  chances are those that listing every word would give.
- The cutoff is the lowest attainable score whose tail chance is at most the rate, and there's none
  only if no score qualifies.
- Under the background, the chance of reaching the cutoff is at most the rate on each strand.
- `scan` prints a row for each window with no unknown letter that reaches the cutoff, once for each
  such strand, and no other row. So ties are treated alike. That covers every motif, file and sequence,
  in that order, and each row has its right place, word and score, and its own motif's tail chance.
- Each motif's totals are printed, and are right over all the files. The windows with an unknown letter
  are counted as skipped, and the rest as scored.
- `scores` prints a row for each attainable score of each motif, and `cutoffs` one for each motif.
- Every FASTA file that's named is read once, and the letters of them all are counted. A base's weight
  in the background is its count plus its complement's.
- If two FASTA arguments are spelled alike, no file is read. Otherwise, however many there are, a
  command line that has been parsed is refused only if reading one of its files fails, or no sequence
  has a known letter.
- If a file is refused, no result has been printed.
- The test for overflow fails a table just when some word's positive scores, or its negative ones, add
  up to more than 64 bits hold. With a table that passes, no score overflows, the search for its cutoff
  ends, and the report doesn't crash, apart from what's listed below.

The proofs begin with the tables, letters and rate that the readers return, and end where a chance is
turned into text. So these are only tested:

- reading the command line, the rate and the files, which includes noticing that a file is damaged
  or a table is cut short, and accepting each file that's sound
- which base each letter stands for, as U does for T, which is its complement, and which strand is
  printed as `+`
- the equal frequencies that `scores` uses with no FASTA
- reducing a fraction to its lowest terms, and rounding it
- the table that `background` prints, the line about each cutoff on standard error, error messages and
  exit codes

The tests compare all that each command prints with a model that lists every word, on several motifs
and files, with T and U mixed. They cut generated motif files at every byte. They also check the built
program against Python: every match in 40 million letters, all of the half a million rows of a scan in
which every window matches, and a run with 5,000 files.

A few things aren't proved not to crash, and are checked at run time instead: the readers, the counts
of letters, windows and matches, rounding and reducing a fraction, and the stack that multiplying big
numbers needs. No proof covers running out of memory, or output that can't be written.
