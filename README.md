# motifcut

Exact significance cutoffs for DNA motif tables, and a scanner that uses them.
