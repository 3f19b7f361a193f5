# pitch-drift

Predicts how far a purely tuned choir drifts from piano tuning through a chord sequence, and flags
the chords whose held notes can't agree. Given the key, it names the held notes that move it.

    stet release -o out/pitch-drift
    out/pitch-drift examples/just.ratios examples/sinking.chords

```
line  label  root   drift    slip  tuned from
   2  I      C       0.00          the piano
   3  vi     A     -15.64          held C
   4  ii     D     -17.60          held A
   5  V      G     -19.55          held D
   6  I      C     -21.51  -21.51  held G

The last root, C, is 21.51 cents flat of piano tuning.
```

**Drift** is how far the root is from the piano, in cents. Some of that is harmless: a pure A in
C major is always 15.64 flat. **Slip** is how far the root has moved since the last chord on the
same root, so it shows the passage where pitch was really lost.

With examples/conflict.chords, one chord is marked `CONFLICT`, and the report ends:

```
Held notes conflict in 1 chord:
line 3: held D and A disagree by 21.51 cents (81/80). D puts the root at +3.91, A at -17.60.
```

## The two files
In both, `//` starts a comment. Name the piece `-` to read it from standard input.

**The ratios** have a line for each interval above a root that the piece uses. An interval is `P`,
`M`, `m`, `A` or `d` (perfect, major, minor, augmented, diminished) and its number. Spelling counts,
so `A6` and `m7` can differ.

    M3 = 5/4
    m3 = 6/5
    P5 = 3/2

**The piece** has a line for each chord: a label and a colon if you like, then **the root**, then
the other notes in any order. Notes are written as in `C`, `F#`, `Bb` or `G##`, with no octave. A
`~` marks a note that's held from the chord before, where it may have had another spelling.

    bar 1: C E G
    bar 2: A ~C ~E

Keep each chord on its own line. Everything before a line's last colon is its label, and isn't sung.

**Just one note with no `~` is a mistake,** with a label or without, so a rehearsal letter,
`piano: C` and `key change: A` are all refused. Write a unison twice, as in `C C`. A held note, such
as `~C`, may stand alone.

## How chords are tuned
In a piece with no key line:
- The first root is taken from the piano.
- A held note keeps its pitch and fixes the new root. The notes that aren't held are pure above it.
- If nothing is held, the root moves by the piano's interval, so the drift stays as it was, unless
  a piano line comes first.
- In a conflict, the first held note on the line tunes the chord. A held root counts as the first,
  wherever its `~` is, so `D F ~A ~D` is reported just as `~D F ~A` is. The other held notes keep
  their pitches, out of tune, until they're sung afresh.

## Keys
With no key, `C E G`, `A ~C ~E`, `C E G` ends 15.64 cents flat, though a real choir would find its
keynote again. To follow the key, put a **key line** before the first chord, and another wherever
the key changes. It's the word `key`, one note with no `~`, and `major` or `minor` if you like,
which changes nothing. It has no label and no colon, so `key: G` is a mistake. It gets no row, and
notes can be held across it.

    key F# minor

- The first keynote is taken from the piano, in place of the first root.
- A chord with nothing held is tuned from "the key". Its root is pure above the keynote.
- A chord with held notes is tuned as above. The keynote then moves to wherever makes that root pure
  above it. In a conflict, that's the root that the first held note demands, which the row shows.
- A key line that returns to the piano key of an earlier keynote, however it's spelled, takes that
  keynote's pitch again, changed only by the moves listed since. So from D# to Eb, the pitch stays.
  The keynotes that count are the one that the piano last gave and all those after it, even one that
  had no chord.
- Any other new keynote is pure above the old one, as it then stands. A change of key isn't a move.

So your table also needs the interval, as spelled, from the keynote up to each root, held or not,
and up to each new keynote that isn't a return. With examples/in_key.chords, the report is:

```
line  label  root   drift  slip  key  key drift  tuned from
   3  bar 1  C       0.00        C         0.00  the key
   4         A     -15.64        C         0.00  held C
   5  bar 2  C       0.00  0.00  C         0.00  the key
   6         F      -1.96        C         0.00  held C
   7  bar 3  D     -17.60        C       -21.51  held F
   8         G     -19.55        C       -21.51  held D
  10  bar 4  G     -19.55  0.00  G       -19.55  the key

The last root, G, is 19.55 cents flat of piano tuning.
The key, G, is 19.55 cents flat of piano tuning.

Held notes move the key in 1 chord, by -21.51 cents in all:
line 7: held F lowers the key by 21.51 cents (81/80).
```

**Key drift** is how far the keynote is from the piano once that chord is tuned. Each chord that
moves it, however slightly, is listed with the held note that tuned it. Any conflicts come after
that list.

**In a key, writing Ab for G# can move the key or show a slip,** since a root goes by its spelling.
With the example table, in the key of C, a root Ab is 41.06 cents above a root G#. So after `C E G`
and `~E G# B`, the chord `~Ab C Eb` lowers the key by that much, and `~G# B# D#` leaves it alone.
And `G# B# D#`, then `Ab C Eb`, shows a slip of +41.06, though the key hasn't moved.

## Piano lines
Where you give the choir its note again, put a **piano line**. It's the word `piano`, in lower case,
alone on its line but for a comment. It gets no row. A line with a colon is a chord, so
`piano: C E G` is just sung softly. With examples/verses.chords, which has one on line 7:

```
line  label    root   drift    slip  tuned from
   2  verse 1  C       0.00          the piano
   3           A     -15.64          held C
   4           D     -17.60          held A
   5           G     -19.55          held D
   6           C     -21.51  -21.51  held G
   8  verse 2  C       0.00          the piano
   9           A     -15.64          held C
  10           D     -17.60          held A
  11           G     -19.55          held D
  12           C     -21.51  -21.51  held G

The last root, C, is 21.51 cents flat of piano tuning.
```

- With no key, the next chord's root is taken from the piano.
- In a key, the keynote goes back to the piano's pitch, and the next root is pure above it. Going
  back isn't a move. The list of moves and its total still cover the whole piece.
- Either way, that chord is tuned from "the piano", and slips start afresh.
- A piano line acts as though it stood directly above the next chord, after any key lines between
  them. So `key G` and `piano`, in either order, give the piano's G.
- A piano line may come anywhere. Two in a row are as good as one, and one after the last chord
  changes nothing.

**A `~` in the first chord after a piano line is a mistake,** even where the pitches agree, since
the choir can't both hold its note and take the piano's. Remove the `~` or the piano line.

## Exit codes
The exit code is 0 for a report, with or without conflicts, 1 for a mistake in a file, 2 for a wrong
command line or a file that can't be read, and 3 if the report couldn't be written.

## What's proved, and what's tested
**Proved,** for every table and piece, however long:
- **No line is skipped.** Each line that has more than space and a comment is read, in order and
  with its own number, or else the run stops at a mistake.
- **The table is yours.** Each interval is tuned by exactly the ratio that was read for it. The
  program adds only the pure unison.
- **Only mistakes are refused.** A table whose lines can all be read is refused exactly when a ratio
  is more than a semitone out, makes a unison or an octave impure, or contradicts another. A piece
  that has chords is only refused at a line that has a mistake.
- **A chord is what you wrote after its label.** Its root is the first note, and no note is lost or
  added. A note is held exactly when it has a `~`. Just one note with no `~` is never sung.
- **A held note keeps exactly the same pitch.** A held root tunes its chord, or else the first held
  note on the line does. Each note that isn't held is exactly your table's interval above the root.
- **The drift on each row is that of the root as it's sung,** held or not.
- **With no key, only held notes and piano lines change the drift.** The first root is the piano's.
- **The piano gives exactly its own pitch,** however far the choir had drifted. At the first chord
  after a piano line, that's the pitch of the keynote, or with no key of the root, whatever key
  lines come between. That chord holds no note and lists no move.
- **In a key, each root is exactly your table's interval above the keynote on its row.** That
  keynote is the note on the latest key line.
- **Only the listed held notes move the key.** The keynote's pitch is exactly the one that the piano
  last gave, changed by your key lines and the moves since.
- **A key that comes back differs from its earlier pitch by exactly the moves in between,** until
  the piano gives the pitch again. Coming back needs no interval from your table.
- **Every move is found, however slight,** with its line, its held note and its exact size. A move
  is a chord whose root isn't pure above the keynote as it stood. The total is their exact sum.
- **Rounding never builds up.** Pitches are kept and compared exactly, so two that are equal are
  never taken as different, or the other way round.
- **A chord is flagged exactly when two of its held notes disagree,** however slightly. That's
  exactly when one of its notes is out of tune. Every such pair is found, with its exact gap, and no
  other pair is.
- **Each chord has one row,** with its own line number, root and drift, and any key and key drift.
- **A slip is measured from the latest chord whose root is on the same piano key,** and never across
  a piano line. That the row shows that slip is only tested.

The proofs cover the tuning, and not the reading before it or the printing after it. So a pitch is
proved exact, but the figure in cents that's printed for it is only tested. Nor do they cover a run
that overflows or runs out of memory. src/distance.stet says what they mean by a pitch.

**Only tested:**
- Cutting off comments and labels, refusing other line breaks, and reading names and numbers. Every
  note's name and key is tried, with every interval between two notes.
- Telling key lines and piano lines from chords, reading a key line's words, and spotting the label
  `key`.
- That the earliest mistake is the one reported, the line that's given for one in the table, and
  the words of each message.
- Turning an exact pitch into cents, and a gap into a ratio. Each figure is worked out afresh, to
  the nearest hundredth of a cent, and is tested after as many as thirty billion steps.
- The order of a conflict's held notes, after the one that tunes the chord.
- Whether a move "lowers" or "raises" the key. That's tested on distances as small as 2^-500.
- The rest of the printed report: its layout, the label, slip and "tuned from" columns, the last
  root and key, and the lists of moves and conflicts.
- That the rules for piano lines change nothing in the report of a piece that has none.
- The command line, passing the files to the proved code, and the exit codes.

Whole reports are compared with a separate model that multiplies exact fractions (src/model.tests).
It draws doubled notes, double sharps and flats, labels, comments, key lines, piano lines, terms of
up to 63 bits, and mistakes in both files. A piece of a million chords sinks 125,000 commas and
comes back to exactly 0, in about two seconds, with a key or without. Another is brought back by
100,000 piano lines, and a third leaves its key and returns 250,000 times.

**Checked as it runs:** that no number overflows. If one did, the run would stop.
