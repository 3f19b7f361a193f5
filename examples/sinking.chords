// Every chord is pure, and the piece still ends flat.
I:  C E G
vi: A ~C ~E
ii: D F ~A
V:  G B ~D
I:  C E ~G
