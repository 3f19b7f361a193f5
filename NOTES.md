# Notes

## Open questions
- **Does a held note keep its pitch even in a conflict?** SPEC.md says that a held note keeps exactly
  the same pitch, and also leaves it to the builder how to continue after a conflict. Here it always
  keeps its pitch, and sounds out of tune with the chord. So two notes that disagree are flagged
  again in each further chord where they're both held and still disagree.

## Rules that must always hold
1. A note that I hold keeps exactly the same pitch in the next chord.
2. Every note that I don't hold is tuned to its chord's root by the ratio in my table, and a held
   note fixes that root.
3. Rounding never builds up into drift. A piece that comes back to its starting pitch shows 0.00,
   however long it is.
4. When two held notes demand different tunings, however slightly, the chord is flagged, and I'm
   told which notes they are and the gap between them.
5. A chord whose held notes agree is never flagged.
6. A mistake in my files is reported with its line. It's never guessed at or skipped.
