#!/bin/sh
# Half a million chords sink by 125,000 commas, and then 100,000 verses each start from the piano.
# None of the drift may be left at the start of any verse, with a key or without.
. "$(dirname "$0")/long_piece_setup"

{
  echo 'C E G'
  repeat 125000 'A ~C ~E' 'D F ~A' 'G B ~D' 'C E ~G'
  repeat 100000 'piano' 'verse: C E G' 'A ~C ~E' 'D F ~A' 'G B ~D' 'C E ~G'
  echo 'piano'
  echo 'C E G'
} > piece

sing piece
has_matches 100000 ' verse +C +0\.00 +the piano$'
ends_with 'The last root, C, is exactly at piano tuning.'

{ echo 'key C'; cat piece; } | sing -
has_matches 100000 ' verse +C +0\.00 +C +0\.00 +the piano$'
has_line 'The key, C, is exactly at piano tuning.'

# 225,000 * 1200 * log2(81/80) is 4,838,915.1593.
has_line 'Held notes move the key in 225,000 chords, by -4838915.16 cents in all:'
