# pitch-drift

Predicts how far a purely tuned choir drifts from piano tuning through a chord sequence, and flags
the chords whose held notes can't agree.

    stet release -o out/pitch-drift
    out/pitch-drift examples/just.ratios examples/sinking.chords

```
line  label  root   drift    slip  tuned from
   2  I      C       0.00          the piano
   3  vi     A     -15.64          held C
   4  ii     D     -17.60          held A
   5  V      G     -19.55          held D
   6  I      C     -21.51  -21.51  held G

The last root, C, is 21.51 cents flat of piano tuning.
```

**Drift** is how far the root is from the piano, in cents. Some of that is harmless: a pure A in
C major is always 15.64 flat. **Slip** is how far the root has moved since the last chord on the
same root, so it shows the passage where pitch was really lost.

With examples/conflict.chords, one chord is marked `CONFLICT`, and the report ends:

```
Held notes conflict in 1 chord:
line 3: held D and A disagree by 21.51 cents (81/80). D puts the root at +3.91, A at -17.60.
```

## The two files
In both, `//` starts a comment. Name the piece `-` to read it from standard input.

**The ratios** have a line for each interval above a root that the piece uses. An interval is `P`,
`M`, `m`, `A` or `d` (perfect, major, minor, augmented, diminished) and its number. Spelling counts,
so `A6` and `m7` can differ.

    M3 = 5/4
    m3 = 6/5
    P5 = 3/2

**The piece** has a line for each chord: a label and a colon if you like, then **the root**, then
the other notes in any order. Notes are written as in `C`, `F#`, `Bb` or `G##`, with no octave. A
`~` marks a note that's held from the chord before, where it may have had another spelling.

    bar 1: C E G
    bar 2: A ~C ~E

## How chords are tuned
- The first root is taken from the piano.
- A held note keeps its pitch and fixes the new root. The notes that aren't held are pure above it.
- If nothing is held, the root moves by the piano's interval, so the drift stays as it was.
- In a conflict, the first held note on the line tunes the chord. The others keep their pitches,
  out of tune, until they're sung afresh.

The exit code is 0 for a report, with or without conflicts, 1 for a mistake in a file, 2 for a wrong
command line or a file that can't be read, and 3 if the report couldn't be written.

## What's proved, and what's tested
A pitch is kept exactly, as powers of the factors of your ratios, and is rounded only to be printed.

**Proved** of those powers, for every chord that gets tuned:
- A held note keeps exactly the same pitch, and every other note is exactly its interval above the
  root. The first held note fixes the root, and with nothing held the drift doesn't change.
- Every pair of held notes that disagree is found, with its exact gap, and no other pair is. So a
  chord has a conflict exactly when one of its notes is out of tune.
- Tuning refuses a chord only if it holds a note that the chord before doesn't have.

**Only tested:** reading the files, turning ratios into powers (so that equal pitches have equal
powers), passing each chord's tuning to the next, turning powers into cents, slips, and the printed
report. Generated pieces are compared with a separate model that multiplies exact fractions. A piece
of a million chords sinks 125,000 commas and comes back to exactly 0, in about two seconds.

**Checked as it runs:** that no power overflows, and that each ratio splits wholly into its factors.
