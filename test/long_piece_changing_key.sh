#!/bin/sh
# A million chords go from C to D minor and back 250,000 times. In each visit, a held note lowers
# the key by a comma. C has to come back lower by just that, every time.
set -eu
ratios=$(dirname "$0")/../examples/just.ratios

awk 'BEGIN {
  print "key C\nC E G"
  for (i = 0; i < 250000; i++) print "key D minor\nD F A\nG B ~D\nE ~G ~B\nkey C\nC E G"
}' > piece
"$PROGRAM" "$ratios" piece > out

[ "$(grep -Ec ' -21\.51 +C +[-.0-9]+ +the key$' out)" = 250000 ]

# 250,000 * 1200 * log2(81/80) is 5,376,572.3992.
grep -qxF 'The key, C, is 5376572.40 cents flat of piano tuning.' out
grep -qxF 'Held notes move the key in 250,000 chords, by -5376572.40 cents in all:' out
