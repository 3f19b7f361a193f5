# Reviews

## 2027-01-06, at 00d1272
**No bug found.** Every input below was run through the built program, with examples/just.ratios
unless it gives a table. A `/` between chords stands for a line break.

### What I tried
- 3,000 random pieces against a model of my own, with exact fractions and 120-digit logarithms. They
  mixed piano lines, key lines, notes held across both, conflicts, doubled notes, double sharps and
  flats, and ratios with terms of up to 16 digits. Every word and figure of each report agreed.
- Text that resembles a piano line or a key line: in labels and comments, with a colon, a no-break
  space or a byte-order mark. Labels with wide, combining and control characters.
- Miswritten, compound, repeated and oversized ratios, and an empty table.
- A folder, a missing file, pipes, the table given as the piece, closed standard streams, a full
  disk, and the report piped back in. Each mistake got its message.
- A million chords with no key, in a key, and with 250,000 piano lines: at most 3 s and 650 MB. A
  million key lines, three million notes on one line, 200,000 conflicts and a table of 400,000 lines
  took under a second each.

### For the owner to decide
These all do what README.md or NOTES.md says, but could mislead a director. The worst is first.

1. **Holding a note across a piano line counts lost pitch again.** Write `key C`, then four verses
   of `C E G / A ~C ~E / D F ~A / G B ~D / C E ~G` with `piano` between them, and begin the last
   three with `~C E G`. The choir ends 86.03 cents flat, but the report says "Held notes move the
   key in 7 chords, by -215.06 cents in all". It also says "line 20: held C lowers the key by 64.52
   cents", though that C and its chord sound just as the chord before did. So the largest move in
   the list is at a tie where the choir lost nothing. With no key, the piano line leaves the drift
   as it was, and the only sign is "held C" on the row. The ticket says that the chord is tuned from
   "the piano", and SPEC.md says that a held note keeps its pitch. This is the open question in
   NOTES.md: should such a `~` be refused?
2. **A piano line or a key line that's written with a colon is sung as a chord of one note.** The
   tickets ask for this, and the extra row is the only sign. Should such a chord be refused if its
   label has the word `piano` or `key`?
   - `C E G / A ~C ~E / piano: C / C E G`, meant as "the piano gives a C", ends 15.64 cents flat.
     With `piano`, it would end at 0.00.
   - `key C / C E G / key change: A / D F# A` stays in C, and puts D at +3.91. With `key A`, it's at
     -17.60.
3. **Two gaps that you've already settled are still there,** and need nothing unless you've changed
   your mind.
   - A lost line break hides a chord in a label, as when verses are joined from files with no final
     line end. `C E G / A ~C ~Everse 2: F A C` ends "exactly at piano tuning", and not 15.64 flat.
   - A table with its thirds swapped, `M3 = 6/5`, `m3 = 5/4` and `P5 = 3/2`, is accepted.
     `C E G / A ~C ~E` then ends 86.31 cents flat.

## 2027-01-06, a second look, at 11db1f8
**No bug found.** The code hasn't changed since the review above, so I looked where it didn't.
Inputs are written as they are there. I ran both the ordinary build and the release build.

### What I tried
- About 1,500 ratios built to put a drift at the edge between two hundredths of a cent, flat and
  sharp, the nearest within 10^-35 cents. Each was rounded the right way.
- 1,384 ratios at the semitone limit, for every interval from `ddddd1` to `AAAAA15`. Each was
  accepted or refused rightly.
- 200 pieces with a known answer: a Pythagorean table in unreduced and compound ratios, all 35
  spellings, and chords of up to twelve notes. Every drift was right, nothing was flagged, the key
  never moved, and the two builds agreed. Twelve held notes, some respelled, gave the expected 52
  conflicts.
- Links, a loop of links, odd and non-UTF-8 file names, slow named pipes, non-blocking streams, a
  terminal as input and as output, and appending the report to a file.
- A table and a piece cut short at every byte, and 5,000 runs with damaged bytes. Nothing panicked,
  and no cut table gave a wrong report.
- The time for one piece in a key, under five tables. A million chords took 3 to 8 s, but 111 s with
  equal temperament in 16 digits, as in `P5 = 1498307076876682/1000000000000000`, where each move is
  tiny. I don't count that as a bug, since 10,000 chords, more than a real piece, took 1.5 s.

### For the owner to decide
These all follow the tickets, README.md or NOTES.md, but could mislead a director. The worst is
first.

1. **Changing key and coming back can gain a comma with nothing held.**
   `key C / C E G / key D / D F# A / key C / C E G` ends 21.51 cents sharp, and says "No held note
   moves the key." Nothing names the cause. Going by Bb or F# does the same. In the example table,
   `M2` and `m7` don't make an octave, and nor do `A4` and `d5`. With `m7 = 16/9` that piece ends at
   0.00, but that retunes every chord with a minor seventh too. Should the report name such a key
   line?
2. **A piano line above a verse's key line starts that verse off pitch.**
   `key C / C E G / key A minor / A C E / piano / key C / C E G` shows the last C at +15.64, tuned
   from "the piano". With `key C / piano` it's 0.00. The ticket asks for this, but it's the order
   that you get by joining verse files with `piano` between them, if each begins with its key.
3. **In a conflict, the order of the `~` notes can show a pitch that nobody sings.**
   - `C E G D A / D F ~A ~D` says "The last root, D, is 17.60 cents flat", though the only D is held
     at +3.91. Should a held root tune its chord, wherever its `~` is?
   - `key C / C E G D A / G B ~D ~A / G B ~A ~D` lists a move of 21.51 cents at the last chord,
     which only repeats the one before with its notes in another order.
4. **A root's spelling can move the key, or show a slip where no pitch was lost.**
   - `key C / C E G / ~E G# B / ~Ab C Eb / C E G` ends 41.06 cents flat. With `~G# B# D#`, which
     sounds just the same, it ends at 0.00.
   - `key C / G# B# D# / Ab C Eb` shows a slip of +41.06 while the key stays at 0.00, though
     README.md says that a slip shows "where pitch was really lost".
5. **A rehearsal letter from A to G on its own line is sung.** `C E G / A ~C ~E / C / F A ~C` ends
   17.60 cents flat, and 1.96 flat without the letter. The extra row is the only sign.
6. **A byte-order mark in mid-file gets a puzzling message.** Join two files of `C E G` that each
   begin with one. Line 2 is refused with "'C' isn't a note, such as C, …", where the mark is inside
   the quotes and can't be seen.
