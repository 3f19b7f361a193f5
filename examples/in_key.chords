// The choir finds its keynote again after bar 1, but the tie in bar 3 takes the key with it.
key C major
bar 1: C E G
       A ~C ~E
bar 2: C E G
       F A ~C
bar 3: D ~F ~A
       G B ~D
key G
bar 4: G B D
