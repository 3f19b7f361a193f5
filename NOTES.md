# Notes

## Rules that must always hold
1. A note that I hold keeps exactly the same pitch in the next chord.
2. Every note that I don't hold is tuned to its chord's root by the ratio in my table, and a held
   note fixes that root. The drift on each row is exactly that of the root as it's sung, held or not.
3. Rounding never builds up into drift. A piece that comes back to its starting pitch shows 0.00,
   however long it is.
4. A chord is flagged exactly when two of its held notes demand different tunings, however slightly.
   I'm told which notes they are and the gap between them.
5. A mistake in my files is reported with its line. It's never guessed at or skipped.
6. In a key, every chord's root is exactly my table's interval above the keynote shown on its row.
7. Only the piano, my key lines and the listed moves set the key's pitch. The piano gives exactly
   its own, at the first key line and at the first chord after a piano line, where with no key it
   gives the root's. Until it does so again, each keynote is exactly that pitch, changed by my key
   lines and the moves listed since, and a key that comes back differs from its earlier pitch by
   exactly the moves in between.

## Other rules
- The first mistake stops the run, and no report is printed. That's the one on the earliest line,
  and the ratios are read before the piece. A piece with no chords is a mistake.
- Files are UTF-8, though a comment needn't be, and a byte-order mark is skipped only at the start.
  Their lines end with LF or CR LF, and any other line break within a line, such as a lone CR or
  U+2028, is a mistake.
- In both files, a tab, a no-break space or any other kind of space is as good as a plain one.
- A ratio that's more than a semitone from the piano's interval, such as `M3 = 4/5`, is a mistake.
  One that's nearer, even `M3 = 6/5`, is accepted. Its terms are whole numbers from 1 to 2^63 - 1,
  and needn't be in lowest terms.
- Unisons and octaves are always pure, and needn't be listed. An interval's number goes up to 15,
  and `M9 = 9/4` means the same as `M2 = 9/8`. An interval may be listed twice only if both lines
  agree.
- An interval that's needed and isn't in the table is a mistake. It's never worked out from its
  inversion or its other spelling, so a chord on Eb in the key of D# needs `d2`.
- The root is one of the chord's notes, so it can be held into the next chord.
- A note that's written twice in a chord is one note, held if either has a `~`. Two spellings of one
  piano key in a chord, such as G# and Ab, are a mistake.
- A note has at most two sharps or flats, which may also be written ♯ and ♭.
- A label is shown with one space between its words, and with U+FFFD in place of any control
  character.
- A line with no colon whose first word is `key` or `piano`, in capitals or not, is taken for a key
  line or a piano line. So `Key C`, `key C Major`, `Piano` and `piano C` are mistakes that show the
  right form.
- A chord whose whole label is `key`, in capitals or not, is a mistake, even in a piece with no key.
  Any other label may have that word in it, so `key change: G B D` is sung.
- A first key line that comes after a chord is a mistake, even after a piano line.
- Key lines after the last chord are checked for mistakes, and change nothing in the report.
- A key line between a piano line and the next chord needs its interval unless it's a return, just
  as it would above that piano line, though the piano then replaces its pitch.
- For a `~` in the first chord after a piano line, I'm told to remove the `~` or the piano line,
  even if there's no chord before, or it doesn't have that note.
- A note that's held across a key line can move the new key.
- Each pair of held notes that disagree gets its own line, in every chord where both are held and
  still disagree. The gap's ratio is left out if a term is above 2^63 - 1, and a gap that would
  round to 0.00 is shown as "less than 0.01 cents".
- A move's size is written like a conflict's gap, and "lowers" or "raises" is its exact direction.
  The total of the moves is rounded only once.
- A count of chords has commas, as in `250,000 chords`, and a line's number doesn't.
