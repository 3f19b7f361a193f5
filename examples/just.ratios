// Five-limit just intonation. Each ratio is that of a note to its chord's root.
m2 = 16/15
M2 = 9/8
m3 = 6/5
M3 = 5/4
P4 = 4/3
A4 = 45/32
d5 = 36/25
P5 = 3/2
A5 = 25/16
m6 = 8/5
M6 = 5/3
d7 = 216/125
m7 = 9/5
M7 = 15/8
