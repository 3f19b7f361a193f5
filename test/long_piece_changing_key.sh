#!/bin/sh
# A million chords go from C to D minor and back 250,000 times. In each visit, a held note lowers
# the key by a comma. C has to come back lower by just that, every time.
. "$(dirname "$0")/long_piece_setup"

{
  echo 'key C'
  echo 'C E G'
  repeat 250000 'key D minor' 'D F A' 'G B ~D' 'E ~G ~B' 'key C' 'C E G'
} > piece
sing piece

has_matches 250000 ' -21\.51 +C +[-.0-9]+ +the key$'

# 250,000 * 1200 * log2(81/80) is 5,376,572.3992.
has_line 'The key, C, is 5376572.40 cents flat of piano tuning.'
has_line 'Held notes move the key in 250,000 chords, by -5376572.40 cents in all:'
