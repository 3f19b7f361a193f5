// The D and A of an added-sixth-and-ninth chord are too close to be a pure fifth.
bar 1: C E G A D
bar 2: ~D F ~A
bar 3: G B ~D
bar 4: C E ~G
