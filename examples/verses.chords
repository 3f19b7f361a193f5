// Each verse sinks by a comma, and the piano gives the pitch again in between.
verse 1: C E G
         A ~C ~E
         D F ~A
         G B ~D
         C E ~G
piano
verse 2: C E G
         A ~C ~E
         D F ~A
         G B ~D
         C E ~G
