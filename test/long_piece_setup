# What the long_piece scripts share. Each writes a piece, sings it and looks at the report.
set -eu
ratios=$(dirname "$0")/../examples/just.ratios

# repeat COUNT LINE... prints those lines that many times over.
repeat() {
  count=$1
  shift
  yes "$(printf '%s\n' "$@")" | head -n $((count * $#))
}

# sing PIECE writes its report to the file `out`.
sing() { "$PROGRAM" "$ratios" "$1" > out; }

has_line() { grep -qxF "$1" out; }
ends_with() { [ "$(tail -n 1 out)" = "$1" ]; }

# has_matches COUNT PATTERN checks that just so many lines match.
has_matches() { [ "$(grep -Ec "$2" out)" = "$1" ]; }
