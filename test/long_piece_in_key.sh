#!/bin/sh
# In a million chords, held notes lower the key by 125,000 commas and raise it back. In between,
# 250,000 key lines go up a fifth and back. No rounding may be left anywhere.
. "$(dirname "$0")/long_piece_setup"

{
  echo 'key C'
  echo 'C E G'
  repeat 125000 'A ~C ~E' 'D F ~A' 'G B ~D' 'C E G'
  repeat 125000 'key G' 'key C'
  repeat 125000 'G B D' '~D F A' '~A C E' 'C E G'
} > piece
sing piece

# 125,000 * 1200 * log2(81/80) is 2,688,286.1996.
has_matches 1 '^ *500002 +C +-2688286\.20 +-21\.51 +C +-2688286\.20 +the key$'
has_line 'The key, C, is exactly at piano tuning.'

has_line 'Held notes move the key in 250,000 chords, by 0.00 cents in all:'
has_matches 125000 ': held A lowers the key by 21\.51 cents \(81/80\)\.$'
has_matches 125000 ': held A raises the key by 21\.51 cents \(81/80\)\.$'
