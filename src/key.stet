// Key lines, such as `key F# minor`, and the keynote that the choir tunes its roots from.
import unicode
import ./notation { Interval, Note }
import ./offset { Offset }
import ./ratios { RatioTable }
import ./source { Line }

// `pitch` is how far the keynote is from the piano.
pub data Key { note: Note, pitch: Offset }

// Whether the line is meant as a key line, even if it's miswritten. One with a colon is a chord.
pub fn is_key_line(line: Line) -> Bool {
  // Most lines are chords, and needn't be split into words here.
  line.text.first_bytes(3).equals_no_case_ascii("key")
    and not line.text.has(':')
    and unicode.words(line.text).first()?.size == 3
}

// Returns none if the key line is miswritten.
pub fn keynote_on(line: Line) -> Note? {
  match unicode.words(line.text) {
    ["key", name] | ["key", name, "major" | "minor"] => Note.parse(name)
    else => none
  }
}

// The key that a key line sets. `before` is the key as it stands, or none for the first key line.
pub fn Key.set_by(line: Line, before: Key?, ratios: RatioTable) -> Key {
  note = keynote_on(line)
    else fail line.mistake("expected key and one note with no ~, such as key G or key F# minor")

  some(key) = before else return Key { note, pitch: Offset.zero() }
  if note.key() == key.note.key() { return Key { note, pitch: key.pitch } }
  Key { note, pitch: key.pure_pitch(line, note, ratios) }
}

// The pitch at which a note on this line is pure above the keynote.
pub fn Key.pure_pitch(self, line: Line, note: Note, ratios: RatioTable) -> Offset {
  interval = Interval.between(@note, note)
  pure = ratios.offset_of(interval) else fail line.mistake(
    "the table has no ratio for {interval}, from the key {@note} up to {note}"
  )

  @pitch.plus(pure)
}
