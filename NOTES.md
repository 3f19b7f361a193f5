# Notes

## Open questions
None.

## Rules that must always hold
1. A note that I hold keeps exactly the same pitch in the next chord.
2. Every note that I don't hold is tuned to its chord's root by the ratio in my table, and a held
   note fixes that root.
3. Rounding never builds up into drift. A piece that comes back to its starting pitch shows 0.00,
   however long it is.
4. When two held notes demand different tunings, however slightly, the chord is flagged, and I'm
   told which notes they are and the gap between them.
5. A chord whose held notes agree is never flagged.
6. A mistake in my files is reported with its line. It's never guessed at or skipped.
7. Only the listed held notes move the key. Each keynote is exactly the one that the piano last
   gave, at the first key line or a later piano line, changed by my key lines and the moves listed
   since, however long the piece.
8. In a key, every chord's root is exactly my table's interval above the keynote shown on its row.
9. At the first chord after a piano line, the keynote, or with no key the root, is exactly the
   piano's, however far the choir had drifted.
10. Piano lines are optional: nothing about them changes the report of a piece that has none.
11. Until the piano gives the pitch again, a key that comes back differs from its earlier pitch by
    exactly the moves listed in between.
12. The drift on each row is exactly that of the root as it's sung, held or not.

## Other rules
- The first mistake stops the run, and no report is printed. That's the one on the earliest line,
  and the ratios are read before the piece. A piece with no chords is a mistake.
- A ratio that's more than a semitone from the piano's interval, such as `M3 = 4/5`, is a mistake.
  One that's nearer, even `M3 = 6/5`, is accepted. Its terms are whole numbers from 1 to 2^63 - 1,
  and needn't be in lowest terms.
- Unisons and octaves are always pure, and needn't be listed. An interval's number goes up to 15,
  and `M9 = 9/4` means the same as `M2 = 9/8`. An interval may be listed twice only if both lines
  agree.
- An interval that's missing from the table is never worked out from its inversion or its other
  spelling.
- The root is one of the chord's notes, so it can be held into the next chord.
- A note that's written twice in a chord is one note, held if either has a `~`. Two spellings of one
  key in a chord, such as G# and Ab, are a mistake.
- A note has at most two sharps or flats, which may also be written ♯ and ♭.
- A label runs to the line's last colon, and has no effect on the tuning. It's shown with one space
  between its words, and with U+FFFD in place of any control character.
- In both files, a tab, a no-break space or any other kind of space is as good as a plain one.
- Slips go by the piano's key, so a chord on G# is compared with an earlier one on Ab.
- Each pair of held notes that disagree gets its own line. The gap's ratio is left out if a term is
  above 2^63 - 1, and a gap that would round to 0.00 is shown as "less than 0.01 cents".
- Two held notes that disagree are flagged in every chord where both are held and still disagree.
- A line with no colon whose first word is `key`, in capitals or not, is taken for a key line. Its
  words have to be in lower case, so `Key C` and `key C Major` are mistakes that show the right
  form.
- A chord whose whole label is `key`, in capitals or not, is a mistake, even in a piece with no key.
  Every other line with a colon is a chord, so `key change: G B D` is sung and `bar 9: key G` isn't
  a key line.
- A first key line that comes after a chord is a mistake. So is a root, held or not, or a new
  keynote, whose interval above the keynote isn't in the table.
- A key line that returns to a keynote takes its pitch, even if the table has that interval. A
  root always goes by its spelling, so a chord on Eb in the key of D# needs `d2`.
- Key lines after the last chord are checked for mistakes, and change nothing in the report.
- Every move of the key is listed, however slight, and "lowers" or "raises" is its exact direction.
  Its size is written like a conflict's gap. The total is their exact sum, rounded once. A change of
  key isn't a move, but a note that's held across one can move the new key.
- A line with no colon whose first word is `piano`, in capitals or not, is taken for a piano line,
  so `Piano` and `piano C` are mistakes that show the right form. A line with a colon is a chord, so
  `piano: C E G` is sung and `bar 9: piano` isn't a piano line.
- A piano line may come before the first key line, but doesn't let that come after a chord. Two in a
  row are as good as one, and one after the last chord changes nothing in the report.
- A key line between a piano line and the next chord needs whatever interval it would need above
  that piano line, though the piano then replaces its pitch.
- For a `~` in the first chord after a piano line, I'm told to remove the `~` or the piano line,
  even if there's no chord before, or it doesn't have that note.
- A count of chords has commas, as in `250,000 chords`, and a line's number doesn't.
- Files are UTF-8, though a comment needn't be. Their lines end with LF or CR LF, and any other line
  break within a line, such as a lone CR or U+2028, is a mistake.
