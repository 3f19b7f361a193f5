// One line of a piece, such as `bar 3: D F ~A`: an optional label, the root, and the other notes.
// A ~ marks a note that's held from the chord before.
import unicode
import ./factors { Factor }
import ./notation { Interval, Note }
import ./offset { Offset }
import ./ratios { RatioTable }
import ./source { Line, Mistake }

// `pure` is how much wider the table's interval from the root to this note is than the piano's.
pub data Part { note: Note, is_held: Bool, pure: Offset }

pub type Chord { pub readonly label: Text, pub readonly root: Note, pub readonly parts: List<Part> }
  claim are_distinct(@parts) and starts_with_root(@parts, @root)

// No piano key is listed twice, so each has one pitch.
spec fn are_distinct(parts: [Part]) -> Bool {
  every later in 0..parts.size {
    every earlier in 0..later {
      parts[earlier].note.piano_key() != parts[later].note.piano_key()
    }
  }
}

// The root comes first, so if it's held, it's the note that tunes the chord.
spec fn starts_with_root(parts: [Part], root: Note) -> Bool {
  parts.size > 0
    and parts[0].note == root
    and every factor: Factor { parts[0].pure.power(factor) == 0 }
}

pub fn Chord.parse(line: Line, ratios: RatioTable) -> Chord {
  spec words = unicode.words(split_label(line.text).1)
  claim succeeds == (is_chord(words, ratios) and not is_key_label(split_label(line.text).0))
  claim if succeeds { follow_table(result.parts, result.root, ratios) }
  claim if succeeds {
    result.is_written_as(words) and result.is_over(ratios.factors)
  }

  claim if fails Mistake(mistake) { mistake.line == line.number }

  (label, notes) = split_label(line.text)
  if is_key_label(label) {
    fail line.mistake("a key line has no colon, as in key G or key F# minor")
  }

  written = unicode.words(notes)
  first = written.first() else fail line.mistake("there are no notes after the label")
  root = parse_note(line, first)

  // A rehearsal letter, or a cue such as `piano: C`, would otherwise be sung.
  if written.size == 1 and not first.starts_with("~") {
    fail line.mistake("one note with no ~ isn't a chord, and a unison is written twice, as in C C")
  }

  var parts = List<Part>()
  for at, word in written {
    invariant are_distinct(parts) and follow_table(parts, root, ratios)
    invariant if at == 0 { parts.is_empty() } else { starts_with_root(parts, root) }
    invariant has_notes_of(parts, written[..at])
    invariant holds_as_marked(parts, written[..at])
    invariant holds_first_as_marked(parts, written[..at])

    note = parse_note(line, word)
    interval = Interval.between(root, note)
    pure = ratios.offset_of(interval) else fail line.mistake(
      "the table has no ratio for {interval}, from the root {root} up to {note}"
    )

    add_part(edit parts, line, Part { note, is_held: word.starts_with("~"), pure })
  }

  Chord { label: unicode.words(label).join(" "), root, parts }
}

// Each part's pure interval is the table's, from the chord's root up to that note.
spec fn follow_table(parts: [Part], root: Note, ratios: RatioTable) -> Bool {
  every part in parts {
    ratios.offset_of(Interval.between(root, part.note)) is some(listed)
      and identical(part.pure, listed)
  }
}

pub spec fn Chord.is_over(self, factors: [Factor]) -> Bool {
  every part in @parts { part.pure.is_over(factors) }
}

spec fn Chord.is_written_as(self, words: [Str]) -> Bool {
  words.size > 0
    and note_in(words[0]) == @root
    and has_notes_of(@parts, words)
    and holds_as_marked(@parts, words)
    and holds_first_as_marked(@parts, words)
}

// No note is lost, and none is added.
spec fn has_notes_of(parts: [Part], words: [Str]) -> Bool {
  (every word in words {
    any part in parts { note_in(word) == part.note }
  })
    and every part in parts {
      any word in words { note_in(word) == part.note }
    }
}

// A note is held exactly when it's written with a ~, in any of the voices that have it.
spec fn holds_as_marked(parts: [Part], words: [Str]) -> Bool {
  every part in parts {
    part.is_held == any word in words { word.starts_with("~") and note_in(word) == part.note }
  }
}

// Unless the root is held, the first held part is the note with the first ~ on the line.
spec fn holds_first_as_marked(parts: [Part], words: [Str]) -> Bool {
  if parts.first() is some(root) and root.is_held { return true }
  match words.first_where(word => word.starts_with("~")) {
    some(word) =>
      parts.first_where(part => part.is_held) is some(part) and note_in(word) == part.note
    none => every part in parts { not part.is_held }
  }
}

// Every word is a note whose interval is in the table, and no piano key is spelled in two ways. A
// note on its own has to be held.
spec fn is_chord(words: [Str], ratios: RatioTable) -> Bool {
  if words is [only] and not only.starts_with("~") { return false }
  words.size > 0 and note_in(words[0]) is some(root) and every word in words {
    note_in(word) is some(note)
      and ratios.offset_of(Interval.between(root, note)) is not none
      and every other in words {
        if note_in(other) is some(twin) and twin.piano_key() == note.piano_key() { twin == note }
      }
  }
}

// The note that tunes the chord, if any does.
pub fn Chord.first_held(self) -> read Part? { @parts.first_where(part => part.is_held) }

// Returns the label and the notes.
fn split_label(text: Str) -> (Str, Str) {
  match text.cut_last(':') {
    (before, some(after)) => (before, after)
    (whole, none) => ("", whole)
  }
}

// `key: G` is meant as a key line, and gets a message of its own.
fn is_key_label(label: Str) -> Bool { unicode.trim(label).equals_no_case_ascii("key") }

fn note_in(word: Str) -> Note? { Note.parse(word.trim_prefix("~")) }

fn parse_note(line: Line, word: Str) -> Note {
  note_in(word)
    else fail line.mistake("'{word}' isn't a note, such as C, F#, Bb or a held ~G, with no octave")
}

// Voices that double a note share one part, which is held if any of them holds it. The first held
// part tunes the chord, so the root stays first, and the other held parts go in the order of their
// first ~.
fn add_part(edit parts: List<Part>, line: Line, take part: Part) {
  if parts.find_where(other => other.note.piano_key() == part.note.piano_key()) is some(at) {
    if parts[at].note != part.note {
      fail line.mistake("{parts[at].note} and {part.note} are one key, so spell them alike")
    }

    if parts[at].is_held or not part.is_held { return }
    if at == 0 {
      parts[0].is_held = true
      return
    }

    parts.remove(at)
  }

  parts.push(part)
}
