>control1
GCATTGCAGGCTAACGTCAGTTCCGA
>control2
ATGCCGTTAGCAATCGGACTTGACGT
>control3
CTGAAGTCCATGGTACGTTGCAAGCC
