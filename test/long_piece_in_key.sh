#!/bin/sh
# In a million chords, held notes lower the key by 125,000 commas and raise it back. In between,
# 250,000 key lines go up a fifth and back. No rounding may be left anywhere.
set -eu
ratios=$(dirname "$0")/../examples/just.ratios

awk 'BEGIN {
  print "key C\nC E G"
  for (i = 0; i < 125000; i++) print "A ~C ~E\nD F ~A\nG B ~D\nC E G"
  for (i = 0; i < 125000; i++) print "key G\nkey C"
  for (i = 0; i < 125000; i++) print "G B D\n~D F A\n~A C E\nC E G"
}' > piece
"$PROGRAM" "$ratios" piece > out

# 125,000 * 1200 * log2(81/80) is 2,688,286.1996.
grep -Eq '^ *500002 +C +-2688286\.20 +-21\.51 +C +-2688286\.20 +the key$' out
grep -qxF 'The key, C, is exactly at piano tuning.' out

grep -qxF 'Held notes move the key in 250,000 chords, by 0.00 cents in all:' out
[ "$(grep -c ': held A lowers the key by 21\.51 cents (81/80)\.$' out)" = 125000 ]
[ "$(grep -c ': held A raises the key by 21\.51 cents (81/80)\.$' out)" = 125000 ]
