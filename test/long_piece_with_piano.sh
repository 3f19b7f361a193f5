#!/bin/sh
# Half a million chords sink by 125,000 commas, and then 100,000 verses each start from the piano.
# None of the drift may be left at the start of any verse, with a key or without.
set -eu
ratios=$(dirname "$0")/../examples/just.ratios

awk 'BEGIN {
  print "C E G"
  for (i = 0; i < 125000; i++) print "A ~C ~E\nD F ~A\nG B ~D\nC E ~G"
  for (i = 0; i < 100000; i++) print "piano\nverse: C E G\nA ~C ~E\nD F ~A\nG B ~D\nC E ~G"
  print "piano\nC E G"
}' > piece

"$PROGRAM" "$ratios" piece > out
[ "$(grep -Ec ' verse +C +0\.00 +the piano$' out)" = 100000 ]
[ "$(tail -n 1 out)" = 'The last root, C, is exactly at piano tuning.' ]

{ echo 'key C'; cat piece; } | "$PROGRAM" "$ratios" - > out
[ "$(grep -Ec ' verse +C +0\.00 +C +0\.00 +the piano$' out)" = 100000 ]
grep -qxF 'The key, C, is exactly at piano tuning.' out

# 225,000 * 1200 * log2(81/80) is 4,838,915.1593.
grep -qxF 'Held notes move the key in 225,000 chords, by -4838915.16 cents in all:' out
