// Key lines, such as `key F# minor`, and the keynote that the choir tunes its roots from.
import unicode
import ./factors { Factor }
import ./notation { Interval, Note, PianoKey }
import ./offset { Offset }
import ./piano { is_piano_line, takes_piano_pitch }
import ./ratios { RatioTable }
import ./source { Line }

// `pitch` is how far the keynote is from the piano.
pub data Key { note: Note, pitch: Offset }

// The key as it stands, and the keynotes that a key line can return to. Those are the one that the
// piano last gave and all after it.
//
// Only `key` has a pitch. A move takes every keynote equally far, so the others' pitches follow
// from their places, which never change.
pub type Keynotes {
  pub readonly key: Key,
  places: Map<PianoKey, Offset>,  // how far the key lines put each from the one that the piano gave
}
  claim @places.has(@key.note.key())

pub fn Keynotes.from_piano(note: Note) -> Keynotes {
  var places = Map<PianoKey, Offset>()
  places[note.key()] = Offset.zero()
  Keynotes { key: Key { note, pitch: Offset.zero() }, places }
}

// A keynote that comes back has its earlier place. Any other is pure above the one before it.
pub fn Keynotes.change_to(edit self, line: Line, note: Note, ratios: RatioTable) {
  from = @places[@key.note.key()]
  if @places.get(note.key()) is some(place) {
    @key = Key { note, pitch: @key.pitch.plus(place.minus(from)) }
  } else {
    pure = offset_above(@key.note, line, note, ratios)
    @key = Key { note, pitch: @key.pitch.plus(pure) }
    @places[note.key()] = from.plus(pure)
  }
}

pub fn Keynotes.move_by(edit self, shift: Offset) { @key.pitch = @key.pitch.plus(shift) }

// The power of `factor` in a keynote's pitch, or none if it isn't one of these.
pub spec fn Keynotes.power(self, keynote: PianoKey, factor: Factor) -> Int? {
  (from, place) = (try @places.get(@key.note.key()), try @places.get(keynote))
  @key.pitch.power(factor) + place.power(factor) - from.power(factor)
}

pub spec fn Keynotes.has(self, keynote: PianoKey) -> Bool { @places.has(keynote) }

// Whether the line is meant as a key line, even if it's miswritten.
pub fn is_key_line(line: Line) -> Bool { line.is_meant_as("key") }

pub fn read_key_line(line: Line) -> Note {
  keynote_on(line)
    else fail line.mistake("expected key and one note with no ~, such as key G or key F# minor")
}

// Returns none if the key line is miswritten.
pub fn keynote_on(line: Line) -> Note? {
  match unicode.words(line.text) {
    ["key", name] | ["key", name, "major" | "minor"] => Note.parse(name)
    else => none
  }
}

// The pitch at which a note on this line is pure above the keynote.
pub fn Key.pure_pitch(self, line: Line, note: Note, ratios: RatioTable) -> Offset {
  @pitch.plus(offset_above(@note, line, note, ratios))
}

fn offset_above(keynote: Note, line: Line, note: Note, ratios: RatioTable) -> read Offset {
  interval = Interval.between(keynote, note)
  ratios.offset_of(interval) else fail line.mistake(
    "the table has no ratio for {interval}, from the key {keynote} up to {note}"
  )
}

// What the key lines say, worked out from the piece alone.

// The note on the last key line.
pub spec fn keynote_after(lines: [Line]) -> Note? {
  last = try lines.last()
  if is_key_line(last) { keynote_on(last) } else { keynote_after(lines[..lines.size - 1]) }
}

// Whether this is the keynote that the piano last gave, or one of those after it.
pub spec fn can_return_to(keynote: PianoKey, lines: [Line]) -> Bool {
  if lines.is_empty() { return false }
  keynote_after(lines)?.key() == keynote
    or (not takes_piano_pitch(lines) and can_return_to(keynote, lines[..lines.size - 1]))
}

// The interval that a key line needs after these lines. The first needs none, and nor does one that
// returns to a keynote.
pub spec fn change_of_key(earlier: [Line], line: Line) -> Interval? {
  (from, to) = (try keynote_after(earlier), try keynote_on(line))
  if can_return_to(to.key(), earlier) { none } else { Interval.between(from, to) }
}

// How far the key lines put a keynote from the piano when they first reached it, since the piano
// last gave the pitch. That's in powers of `factor`, and leaves out the moves.
pub spec fn changed_by(
  lines: [Line],
  keynote: PianoKey,
  ratios: RatioTable,
  factor: Factor,
) -> Int {
  last = lines.last() else return 0
  earlier = lines[..lines.size - 1]
  if takes_piano_pitch(lines) {
    0
  } else if is_key_line(last)
      and keynote_on(last)?.key() == keynote
      and keynote_after(earlier) is some(from)
      and change_of_key(earlier, last) is some(interval)
      and ratios.offset_of(interval) is some(pure) {
    changed_by(earlier, from.key(), ratios, factor) + pure.power(factor)
  } else {
    changed_by(earlier, keynote, ratios, factor)
  }
}

pub spec fn has_chord(lines: [Line]) -> Bool {
  last = lines.last() else return false
  not (is_key_line(last) or is_piano_line(last)) or has_chord(lines[..lines.size - 1])
}

// The key line is miswritten, is the first but follows a chord, or needs an interval that's
// missing.
pub spec fn is_wrong_key_line(earlier: [Line], line: Line, ratios: RatioTable) -> Bool {
  keynote_on(line) is none
    or (keynote_after(earlier) is none and has_chord(earlier))
    or (change_of_key(earlier, line) is some(interval) and ratios.offset_of(interval) is none)
}

// `pitch` is exactly the table's interval from the keynote up to `note`, above the keynote.
pub spec fn Key.is_pure(self, note: Note, pitch: Offset, ratios: RatioTable) -> Bool {
  ratios.offset_of(Interval.between(@note, note)) is some(pure) and every factor: Factor {
    pitch.power(factor) == @pitch.power(factor) + pure.power(factor)
  }
}
