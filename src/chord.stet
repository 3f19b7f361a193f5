// One line of a piece, such as `bar 3: D F ~A`: an optional label, the root, and the other notes.
// A ~ marks a note that's held from the chord before.
import unicode
import ./notation { Interval, Note }
import ./offset { Offset }
import ./ratios { RatioTable }
import ./source { Line }

// `pure` is how much wider the table's interval from the root to this note is than the piano's.
pub data Part { note: Note, is_held: Bool, pure: Offset }

pub type Chord { pub readonly label: Text, pub readonly root: Note, pub readonly parts: List<Part> }
  // No key is listed twice, so each has one pitch.
  claim every later in 0..@parts.size {
    every earlier in 0..later { @parts[earlier].note.key() != @parts[later].note.key() }
  }

pub fn Chord.parse(line: Line, ratios: RatioTable) -> Chord {
  (label, notes) = match line.text.cut_last(':') {
    (before, some(after)) => (before.trim(), after)
    (whole, none) => ("", whole)
  }

  first = unicode.words(notes).first() else fail line.mistake("there are no notes after the label")
  root = parse_note(line, first)
  var chord = Chord { label, root, parts: [] }
  for word in unicode.words(notes) {
    note = parse_note(line, word)
    interval = Interval.between(root, note)
    pure = ratios.offset_of(interval) else fail line.mistake(
      "the table has no ratio for {interval}, from the root {root} up to {note}"
    )

    chord.add(line, Part { note, is_held: word.starts_with("~"), pure })
  }

  chord
}

// The note that tunes the chord, if any does.
pub fn Chord.first_held(self) -> read Part? { @parts.first_where(part => part.is_held) }

fn parse_note(line: Line, word: Str) -> Note {
  Note.parse(word.trim_prefix("~"))
    else fail line.mistake("'{word}' isn't a note, such as C, F#, Bb or a held ~G, with no octave")
}

// Voices that double a note share one part, which is held if any of them holds it. Held parts stay
// in the order of their first ~, since the first of them tunes the chord.
fn Chord.add(edit self, line: Line, take part: Part) {
  if @parts.find_where(other => other.note.key() == part.note.key()) is some(at) {
    if @parts[at].note != part.note {
      fail line.mistake("{@parts[at].note} and {part.note} are one key, so spell them alike")
    }

    if @parts[at].is_held or not part.is_held { return }
    @parts.remove(at)
  }

  @parts.push(part)
}
