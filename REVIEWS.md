# Reviews

## 2027-01-06, at 00d1272
**No bug found.** Every input below was run through the built program, with examples/just.ratios
unless it gives a table. A `/` between chords stands for a line break.

### What I tried
- 3,000 random pieces against a model of my own, with exact fractions and 120-digit logarithms. They
  mixed piano lines, key lines, notes held across both, conflicts, doubled notes, double sharps and
  flats, and ratios with terms of up to 16 digits. Every word and figure of each report agreed.
- Text that resembles a piano line or a key line: in labels and comments, with a colon, a no-break
  space or a byte-order mark. Labels with wide, combining and control characters.
- Miswritten, compound, repeated and oversized ratios, and an empty table.
- A folder, a missing file, pipes, the table given as the piece, closed standard streams, a full
  disk, and the report piped back in. Each mistake got its message.
- A million chords with no key, in a key, and with 250,000 piano lines: at most 3 s and 650 MB. A
  million key lines, three million notes on one line, 200,000 conflicts and a table of 400,000 lines
  took under a second each.

### For the owner to decide
These all do what README.md or NOTES.md says, but could mislead a director. The worst is first.

1. **Holding a note across a piano line counts lost pitch again.** Write `key C`, then four verses
   of `C E G / A ~C ~E / D F ~A / G B ~D / C E ~G` with `piano` between them, and begin the last
   three with `~C E G`. The choir ends 86.03 cents flat, but the report says "Held notes move the
   key in 7 chords, by -215.06 cents in all". It also says "line 20: held C lowers the key by 64.52
   cents", though that C and its chord sound just as the chord before did. So the largest move in
   the list is at a tie where the choir lost nothing. With no key, the piano line leaves the drift
   as it was, and the only sign is "held C" on the row. The ticket says that the chord is tuned from
   "the piano", and SPEC.md says that a held note keeps its pitch. This is the open question in
   NOTES.md: should such a `~` be refused?
2. **A piano line or a key line that's written with a colon is sung as a chord of one note.** The
   tickets ask for this, and the extra row is the only sign. Should such a chord be refused if its
   label has the word `piano` or `key`?
   - `C E G / A ~C ~E / piano: C / C E G`, meant as "the piano gives a C", ends 15.64 cents flat.
     With `piano`, it would end at 0.00.
   - `key C / C E G / key change: A / D F# A` stays in C, and puts D at +3.91. With `key A`, it's at
     -17.60.
3. **Two gaps that you've already settled are still there,** and need nothing unless you've changed
   your mind.
   - A lost line break hides a chord in a label, as when verses are joined from files with no final
     line end. `C E G / A ~C ~Everse 2: F A C` ends "exactly at piano tuning", and not 15.64 flat.
   - A table with its thirds swapped, `M3 = 6/5`, `m3 = 5/4` and `P5 = 3/2`, is accepted.
     `C E G / A ~C ~E` then ends 86.31 cents flat.
