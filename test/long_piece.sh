#!/bin/sh
# A million chords sink by 125,000 commas and climb back. No rounding may be left at either end.
. "$(dirname "$0")/long_piece_setup"

{
  echo 'C E G'
  repeat 125000 'A ~C ~E' 'D F ~A' 'G B ~D' 'C E ~G'
  repeat 125000 '~G B D' '~D F A' '~A C E' '~C ~E G'
} > piece
sing piece

# 125,000 * 1200 * log2(81/80) is 2,688,286.1996.
has_matches 1 '^ *500001 +C +-2688286\.20 +-21\.51 +held G$'

# If any chord were flagged, the conflicts would come after this line.
ends_with 'The last root, C, is exactly at piano tuning.'
