# pitch-drift

This program tells a choir director why an unaccompanied piece ends flat, or sharp, even when
everyone sings in tune. You give it the piece's chords and the notes that are held between them. It
shows how far each chord has drifted from the piano, and flags the chords whose held notes can't
agree. If you give it the key as well, it names the held notes that move the key.

It measures pitch in **cents**. A cent is a hundredth of a semitone on the piano.

## Why a choir that sings in tune goes flat
A choir tunes each note of a chord to the chord's **root**, or base note, by a simple ratio of
frequencies, such as 5/4 for a major third. These **pure** intervals are a little wider or narrower
than the piano's. A note that's held into the next chord keeps its pitch, so that whole chord has to
be tuned around it. The small differences are handed on from chord to chord, and they don't always
cancel. When the first chord comes round again, it can be lower than it was.

## An example
Build the program, and run it on a table of ratios and a piece. The example table has the usual
ratios of just intonation.

    stet release -o out/pitch-drift
    out/pitch-drift examples/just.ratios examples/sinking.chords

This is the piece, examples/sinking.chords. Each chord has a label, then its root, then its other
notes. A `~` marks a note that's held from the chord before.

```
// Every chord is pure, and the piece still ends flat.
I:  C E G
vi: A ~C ~E
ii: D F ~A
V:  G B ~D
I:  C E ~G
```

The program prints this report:

```
line  label  root   drift    slip  tuned from
   2  I      C       0.00          the piano
   3  vi     A     -15.64          held C
   4  ii     D     -17.60          held A
   5  V      G     -19.55          held D
   6  I      C     -21.51  -21.51  held G

The last root, C, is 21.51 cents flat of piano tuning.
```

**Drift** is how far the root is from the piano, in cents, and a minus means flat. Some drift is
harmless, since a pure A in C major is always 15.64 cents flat. **Slip** is how far the root has
moved since the last chord whose root was on the same piano key, however it was spelled. So it shows
the passage where pitch was really lost. Here the choir comes back to C at 80/81 of its first pitch,
which is about a fifth of a semitone flat.

## The two files
In both files, `//` starts a comment. Name the piece `-` to read it from standard input.

**The ratios** have a line for each interval above a root that the piece uses. An interval is `P`,
`M`, `m`, `A` or `d` (perfect, major, minor, augmented, diminished) and its number. Spelling counts,
so `A6` and `m7` can differ.

    M3 = 5/4
    m3 = 6/5
    P5 = 3/2

**The piece** has a line for each chord: a label and a colon if you like, then **the root**, then
the other notes in any order. Notes are written as in `C`, `F#`, `Bb` or `G##`, with no octave. A
`~` marks a note that's held from the chord before, where it may have had another spelling.

    bar 1: C E G
    bar 2: A ~C ~E

Keep each chord on its own line. Everything before a line's last colon is its label, and isn't sung.

**Just one note with no `~` is a mistake,** with a label or without, so a rehearsal letter,
`piano: C` and `key change: A` are all refused. Write a unison twice, as in `C C`. A held note, such
as `~C`, may stand alone.

## How chords are tuned
These rules apply in a piece with no key line.
- The first root is taken from the piano.
- A held note keeps its pitch and fixes the new root. The notes that aren't held are pure above it.
- If nothing is held, the root moves by the piano's interval, so the drift stays as it was, unless
  a piano line comes first.

Two held notes **conflict** if they need the new root at different pitches. That happens in
examples/conflict.chords:

```
// The D and A of an added-sixth-and-ninth chord are too close to be a pure fifth.
bar 1: C E G A D
bar 2: ~D F ~A
bar 3: G B ~D
bar 4: C E ~G
```

Its report marks the chord, and gives the gap between the two notes:

```
line  label  root  drift  slip  tuned from
   2  bar 1  C      0.00        the piano
   3  bar 2  D     +3.91        held D      CONFLICT
   4  bar 3  G     +1.96        held D
   5  bar 4  C      0.00  0.00  held G

The last root, C, is exactly at piano tuning.

Held notes conflict in 1 chord:
line 3: held D and A disagree by 21.51 cents (81/80). D puts the root at +3.91, A at -17.60.
```

In a conflict, the first held note on the line tunes the chord. A held root counts as the first,
wherever its `~` is, so `D F ~A ~D` is reported just as `~D F ~A` is. The other held notes keep
their pitches, out of tune, until they're sung afresh.

## Keys
With no key, `C E G`, `A ~C ~E`, `C E G` ends 15.64 cents flat, though a real choir would find its
**keynote**, the key's home note, again. To follow the key, put a **key line** before the first
chord, and another wherever the key changes. It's the word `key`, one note with no `~`, and `major`
or `minor` if you like, which changes nothing. It has no label and no colon, so `key: G` is a
mistake. It gets no row, and notes can be held across it.

    key F# minor

- The first keynote is taken from the piano, in place of the first root.
- A chord with nothing held is tuned from "the key". Its root is pure above the keynote.
- A chord with held notes is tuned as above. The keynote then moves to wherever makes that root pure
  above it. In a conflict, that's the root that the first held note demands, which the row shows.
- A key line that returns to the piano key of an earlier keynote, however it's spelled, takes that
  keynote's pitch again, changed only by the moves listed since. So from D# to Eb, the pitch stays.
  The keynotes that count are the one that the piano last gave and all those after it, even one that
  had no chord.
- Any other new keynote is pure above the old one, as it then stands. A change of key isn't a move.

So your table also needs the interval, as spelled, from the keynote up to each root, held or not,
and up to each new keynote that isn't a return. This piece is examples/in_key.chords:

```
// The choir finds its keynote again after bar 1, but the tie in bar 3 takes the key with it.
key C major
bar 1: C E G
       A ~C ~E
bar 2: C E G
       F A ~C
bar 3: D ~F ~A
       G B ~D
key G
bar 4: G B D
```

Its report has two more columns, and lists the moves:

```
line  label  root   drift  slip  key  key drift  tuned from
   3  bar 1  C       0.00        C         0.00  the key
   4         A     -15.64        C         0.00  held C
   5  bar 2  C       0.00  0.00  C         0.00  the key
   6         F      -1.96        C         0.00  held C
   7  bar 3  D     -17.60        C       -21.51  held F
   8         G     -19.55        C       -21.51  held D
  10  bar 4  G     -19.55  0.00  G       -19.55  the key

The last root, G, is 19.55 cents flat of piano tuning.
The key, G, is 19.55 cents flat of piano tuning.

Held notes move the key in 1 chord, by -21.51 cents in all:
line 7: held F lowers the key by 21.51 cents (81/80).
```

**Key drift** is how far the keynote is from the piano once that chord is tuned. Each chord that
moves it, however slightly, is listed with the held note that tuned it. Any conflicts come after
that list.

**In a key, writing Ab for G# can move the key or show a slip,** since a root goes by its spelling.
With the example table, in the key of C, a root Ab is 41.06 cents above a root G#. So after `C E G`
and `~E G# B`, the chord `~Ab C Eb` lowers the key by that much, and `~G# B# D#` leaves it alone.
And `G# B# D#`, then `Ab C Eb`, shows a slip of +41.06, though the key hasn't moved.

## Piano lines
Where you give the choir its note again, put a **piano line**. It's the word `piano`, in lower case,
alone on its line but for a comment. It gets no row. A line with a colon is a chord, so
`piano: C E G` is just sung softly. This piece is examples/verses.chords:

```
// Each verse sinks by a comma, and the piano gives the pitch again in between.
verse 1: C E G
         A ~C ~E
         D F ~A
         G B ~D
         C E ~G
piano
verse 2: C E G
         A ~C ~E
         D F ~A
         G B ~D
         C E ~G
```

In its report, the second verse starts at the piano's pitch:

```
line  label    root   drift    slip  tuned from
   2  verse 1  C       0.00          the piano
   3           A     -15.64          held C
   4           D     -17.60          held A
   5           G     -19.55          held D
   6           C     -21.51  -21.51  held G
   8  verse 2  C       0.00          the piano
   9           A     -15.64          held C
  10           D     -17.60          held A
  11           G     -19.55          held D
  12           C     -21.51  -21.51  held G

The last root, C, is 21.51 cents flat of piano tuning.
```

- With no key, the next chord's root is taken from the piano.
- In a key, the keynote goes back to the piano's pitch, and the next root is pure above it. Going
  back isn't a move. The list of moves and its total still cover the whole piece.
- Either way, that chord is tuned from "the piano", and slips start afresh.
- A piano line acts as though it stood directly above the next chord, after any key lines between
  them. So `key G` and `piano`, in either order, give the piano's G.
- A piano line may come anywhere. Two in a row are as good as one, and one after the last chord
  changes nothing.

**A `~` in the first chord after a piano line is a mistake,** even where the pitches agree, since
the choir can't both hold its note and take the piano's. Remove the `~` or the piano line.

## Exit codes
The exit code is 0 for a report, with or without conflicts, 1 for a mistake in a file, 2 for a wrong
command line or a file that can't be read, and 3 if the report couldn't be written.

## What's proved, and what's only tested
A proof is checked by the compiler, and covers every table and every piece, however long. A test
only covers the cases that it tries.

**The tuning is proved,** from the point where your notes and ratios have been read:
- A held note keeps exactly its pitch, and the first one tunes its chord. Every other note is
  exactly your table's interval above the root. Pitches are never rounded on the way.
- A chord is flagged exactly when two of its held notes disagree, however slightly, which is exactly
  when one of its notes is out of tune. Every such pair is found, with its exact gap.
- With no key, only held notes and piano lines change the drift.
- In a key, each root is exactly your table's interval above the keynote. Only your key lines, the
  piano and the moves change that keynote's pitch, and every move is found, with its exact size.
- Until the next piano line, a key that comes back differs by exactly the moves in between.
- At the first chord after a piano line, the keynote, or with no key the root, is the piano's.
- No line or note is skipped. Each chord gets one row, with the drift of its root as it's sung.
- A line of the piece is only refused if it has a mistake.

**Reading your files and writing the report are only tested.** That includes:
- reading the names of notes and intervals, and telling the three kinds of line apart
- the words of each message, and that the earliest mistake is the one that's reported
- turning an exact pitch into cents or a ratio, and saying whether it's flat or sharp
- the report's layout, its slip and "tuned from" columns, and everything below the table
- the command line and the exit codes.

The tests compare whole reports on random pieces with those of a separate, slower program that uses
exact fractions. They also sing pieces of a million chords, which take a few seconds each. The
proofs don't rule out running out of memory, or a number that grows too large. Either would stop the
run.

## For the next programmer
NOTES.md has the rules that must always hold, and the finer points of the two files. To check a
change, run `stet prove --thorough` and then `stet test --thorough --scripts`.

| To find | Look in src/ at |
|-|-|
| the command line and the exit codes | main.stet |
| how the files are read | source.stet, ratios.stet, piece.stet, chord.stet and notation.stet |
| what the choir does at each line | choir.stet, then tuning.stet, conflicts.stet and key.stet |
| the record of a piece, and the main claims | trace.stet, with specs/ for their terms and proofs/ for their lemmas |
| the report's words and its table | report.stet, row.stet and cents.stet |
| exact pitches | offset.stet, factors.stet and logs.stet, with distance.stet for what the claims mean by a pitch |
| the tests of the whole command, by subject | end_to_end/ |
| the slow model, and the comparison with it | model.tests and against_model.tests |

The scripts in test/ run the built program on the examples and on the longest pieces.

Two of the promises above rest on lemmas that nothing calls, so don't remove them. `pure_in_pitch`
shows that a note sounds at its interval above the root. `flagged_exactly_when_impure` shows that a
flag means that a note is out of tune.
