// What the key lines say, worked out from the piece alone. None of this runs.
part of key

// Whether this is the keynote that the piano last gave, or one of those after it.
pub spec fn can_return_to(keynote: PianoKey, lines: [Line]) -> Bool {
  if lines.is_empty() { return false }
  keynote_after(lines)?.piano_key() == keynote
    or (not takes_piano_pitch(lines) and can_return_to(keynote, lines[..lines.size - 1]))
}

// The interval that a key line needs after these lines. The first needs none, and nor does one that
// returns to a keynote.
pub spec fn change_of_key(earlier: [Line], line: Line) -> Interval? {
  (from, to) = (try keynote_after(earlier), try keynote_on(line))
  if can_return_to(to.piano_key(), earlier) { none } else { Interval.between(from, to) }
}

// How far the key lines put a keynote from the piano when they first reached it, since the piano
// last gave the pitch. That's in powers of `factor`, and leaves out the moves.
pub spec fn place_from_key_lines(
  lines: [Line],
  keynote: PianoKey,
  ratios: RatioTable,
  factor: Factor,
) -> Int {
  last = lines.last() else return 0
  earlier = lines[..lines.size - 1]
  if takes_piano_pitch(lines) {
    0
  } else if kind_of(last) is :key
      and keynote_on(last)?.piano_key() == keynote
      and keynote_after(earlier) is some(from)
      and change_of_key(earlier, last) is some(interval)
      and ratios.offset_of(interval) is some(pure) {
    place_from_key_lines(earlier, from.piano_key(), ratios, factor) + pure.power(factor)
  } else {
    place_from_key_lines(earlier, keynote, ratios, factor)
  }
}

// The key line is miswritten, is the first but follows a chord, or needs an interval that's
// missing.
pub spec fn is_wrong_key_line(earlier: [Line], line: Line, ratios: RatioTable) -> Bool {
  keynote_on(line) is none
    or (keynote_after(earlier) is none and has_chord(earlier))
    or (change_of_key(earlier, line) is some(interval) and ratios.offset_of(interval) is none)
}

// `pitch` is exactly the table's interval from the keynote up to `note`, above the keynote.
pub spec fn Key.is_pure(self, note: Note, pitch: Offset, ratios: RatioTable) -> Bool {
  ratios.offset_of(Interval.between(@note, note)) is some(pure) and every factor: Factor {
    pitch.power(factor) == @pitch.power(factor) + pure.power(factor)
  }
}
