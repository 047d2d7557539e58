# Each row has one letter's score at each position.
>tata TATAAA, or nearly
A [ -3  4 -3  4  3  4 ]
C [ -2 -4 -4 -4 -4 -3 ]
G [ -3 -4 -4 -4 -4 -1 ]
T [  4 -2  4 -1  1 -2 ]

>short too short to be significant
A [ -1 -1 ]
C [  2 -1 ]
G [ -1  2 ]
T [ -1 -1 ]
