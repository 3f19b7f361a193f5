#!/bin/sh
# A million chords sink by 125,000 commas and climb back. No rounding may be left at either end.
set -eu
ratios=$(dirname "$0")/../examples/just.ratios

awk 'BEGIN {
  print "C E G"
  for (i = 0; i < 125000; i++) print "A ~C ~E\nD F ~A\nG B ~D\nC E ~G"
  for (i = 0; i < 125000; i++) print "~G B D\n~D F A\n~A C E\n~C ~E G"
}' > piece
"$PROGRAM" "$ratios" piece > out

# 125,000 * 1200 * log2(81/80) is 2,688,286.1996.
grep -Eq '^ *500001 +C +-2688286\.20 +-21\.51 +held G$' out

# If any chord were flagged, the conflicts would come after this line.
[ "$(tail -n 1 out)" = 'The last root, C, is exactly at piano tuning.' ]
