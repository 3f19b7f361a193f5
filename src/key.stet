// The piece's key, whose keynote the choir tunes its roots from. A key on the piano is a PianoKey.
part specs/key

import ./factors { Factor }
import ./notation { Interval, Note, PianoKey }
import ./offset { Offset }
import ./piece { has_chord, keynote_after, keynote_on, kind_of, takes_piano_pitch }
import ./ratios { RatioTable }
import ./source { Line }

// `pitch` is how far the keynote is from the piano.
pub data Key { note: Note, pitch: Offset }

// The key as it stands, and the keynotes that a key line can return to. Those are the one that the
// piano last gave and all after it.
//
// Only `key` has a pitch. A move takes every keynote equally far, so the others' pitches follow
// from their places, which never change.
pub type Keynotes {
  pub readonly key: Key,
  places: Map<PianoKey, Offset>,  // how far the key lines put each from the one that the piano gave
}
  claim @places.has(@key.note.piano_key())

pub fn Keynotes.from_piano(note: Note) -> Keynotes {
  var places = Map<PianoKey, Offset>()
  places[note.piano_key()] = Offset.zero()
  Keynotes { key: Key { note, pitch: Offset.zero() }, places }
}

// A keynote that comes back has its earlier place. Any other is pure above the one before it.
pub fn Keynotes.change_to(edit self, line: Line, note: Note, ratios: RatioTable) {
  from = @places[@key.note.piano_key()]
  if @places.get(note.piano_key()) is some(place) {
    @key.pitch.add(place.minus(from))
  } else {
    pure = offset_above(@key.note, line, note, ratios)
    @key.pitch.add(pure)
    @places[note.piano_key()] = from.plus(pure)
  }

  @key.note = note
}

pub fn Keynotes.move_by(edit self, shift: Offset) { @key.pitch.add(shift) }

// The power of `factor` in a keynote's pitch, or none if it isn't one of these.
pub spec fn Keynotes.power(self, keynote: PianoKey, factor: Factor) -> Int? {
  (from, place) = (try @places.get(@key.note.piano_key()), try @places.get(keynote))
  @key.pitch.power(factor) + place.power(factor) - from.power(factor)
}

pub spec fn Keynotes.has(self, keynote: PianoKey) -> Bool { @places.has(keynote) }

// The pitch at which a note on this line is pure above the keynote.
pub fn Key.pure_pitch(self, line: Line, note: Note, ratios: RatioTable) -> Offset {
  @pitch.plus(offset_above(@note, line, note, ratios))
}

fn offset_above(keynote: Note, line: Line, note: Note, ratios: RatioTable) -> read Offset {
  interval = Interval.between(keynote, note)
  ratios.offset_of(interval) else fail line.mistake(
    "the table has no ratio for {interval}, from the key {keynote} up to {note}"
  )
}
