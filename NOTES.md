# Notes

## Open questions
- **Does a held note keep its pitch even in a conflict?** SPEC.md says that a held note keeps exactly
  the same pitch, and also leaves it to the builder how to continue after a conflict. Here it always
  keeps its pitch, and sounds out of tune with the chord. So two notes that disagree are flagged
  again in each further chord where they're both held and still disagree.
- **Should a label be allowed to contain a chord?** A label runs to the line's last colon, so that
  `bar 3:2:` works. But if a line break is lost, as in `vi: A ~C ~E IV: F A C`, the first chord
  becomes part of the label and isn't sung. After `C E G`, that gives 0.00 in place of -15.64, and
  the long label is the only sign. Allowing one colon to a line would catch this where both chords
  have labels, but would refuse `bar 3:2:`.
- **Is a semitone too much room for a ratio?** It lets `M3 = 6/5` through, which is 84 cents narrow,
  so a table with its thirds swapped gives a report and no warning. Half a semitone would catch
  that, but would also refuse unusual tunings such as `M6 = 13/8`.

## Rules that must always hold
1. A note that I hold keeps exactly the same pitch in the next chord.
2. Every note that I don't hold is tuned to its chord's root by the ratio in my table, and a held
   note fixes that root.
3. Rounding never builds up into drift. A piece that comes back to its starting pitch shows 0.00,
   however long it is.
4. When two held notes demand different tunings, however slightly, the chord is flagged, and I'm
   told which notes they are and the gap between them.
5. A chord whose held notes agree is never flagged.
6. A mistake in my files is reported with its line. It's never guessed at or skipped.

## Other rules
- The first mistake stops the run, and no report is printed. That's the one on the earliest line,
  and the ratios are read before the piece. A piece with no chords is a mistake.
- A ratio that's more than a semitone from the piano's interval, such as `M3 = 4/5`, is a mistake.
  Its terms are whole numbers from 1 to 2^63 - 1, and needn't be in lowest terms.
- Unisons and octaves are always pure, and needn't be listed. An interval's number goes up to 15, and
  `M9 = 9/4` means the same as `M2 = 9/8`. An interval may be listed twice only if both lines agree.
- An interval that's missing from the table is never worked out from its inversion or its other
  spelling.
- The root is one of the chord's notes, so it can be held into the next chord.
- A note that's written twice in a chord is one note, held if either has a `~`. Two spellings of one
  key in a chord, such as G# and Ab, are a mistake.
- A note has at most two sharps or flats, which may also be written ♯ and ♭.
- A label runs to the line's last colon, and has no effect on the tuning. It's shown with one space
  between its words, and with U+FFFD in place of any control character.
- In both files, a tab, a no-break space or any other kind of space is as good as a plain one.
- Slips go by the piano's key, so a chord on G# is compared with an earlier one on Ab.
- Each pair of held notes that disagree gets its own line. The gap's ratio is left out if a term is
  above 2^63 - 1, and a gap that would round to 0.00 is shown as "less than 0.01 cents".
- Files are UTF-8, though a comment needn't be. Their lines end with LF or CR LF, and any other line
  break within a line, such as a lone CR or U+2028, is a mistake.
