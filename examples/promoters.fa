>gene1
GGCGCTATAAAAGGCNNNNCGCATGC
>gene2
ccgtatatagcgGCTTTATACGCC
