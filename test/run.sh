#!/bin/sh
# Runs the built program, $PROGRAM, on the examples. It starts in an empty folder.
set -eu
examples=$(dirname "$0")/../examples

"$PROGRAM" "$examples/just.ratios" "$examples/sinking.chords" > out
grep -qxF 'The last root, C, is 21.51 cents flat of piano tuning.' out

"$PROGRAM" "$examples/just.ratios" - < "$examples/sinking.chords" > piped
diff out piped

"$PROGRAM" "$examples/just.ratios" "$examples/in_key.chords" > out
grep -qxF 'line 7: held F lowers the key by 21.51 cents (81/80).' out

"$PROGRAM" "$examples/just.ratios" "$examples/verses.chords" > out
grep -Eq '^ +8 +verse 2 +C +0\.00 +the piano$' out

code=0
"$PROGRAM" "$examples/just.ratios" "$examples/sinking.chords" > /dev/full 2> err || code=$?
[ "$code" = 3 ]
grep -qF 'the report is incomplete' err
