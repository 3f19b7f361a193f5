// The three kinds of line in a piece, and how each is written. A chord's line has enough to it for
// a module of its own, chord.stet. What the choir does at each kind is in choir.stet.
import unicode
import ./notation { Note }
import ./source { Line }

pub type LineKind =
  | chord  // such as `bar 3: D F ~A`
  | key    // such as `key F# minor`
  | piano  // just `piano`

// What the line is meant as, even if it's miswritten.
pub fn kind_of(line: Line) -> LineKind {
  if is_meant_as(line, "key") { :key } else if is_meant_as(line, "piano") { :piano } else { :chord }
}

// Whether the line's first word is `keyword`, in capitals or not. One with a colon is a chord.
fn is_meant_as(line: Line, keyword: Str) -> Bool {
  // Most lines are chords, and needn't be split into words here.
  line.text.first_bytes(keyword.size).equals_no_case_ascii(keyword)
    and not line.text.has(':')
    and unicode.words(line.text).first()?.size == keyword.size
}

pub fn read_key_line(line: Line) -> Note {
  keynote_on(line)
    else fail line.mistake("expected key and one note with no ~, such as key G or key F# minor")
}

// Returns none if the key line is miswritten.
pub fn keynote_on(line: Line) -> Note? {
  match unicode.words(line.text) {
    ["key", name] | ["key", name, "major" | "minor"] => Note.parse(name)
    else => none
  }
}

pub fn check_piano_line(line: Line) {
  if line.text != "piano" {
    fail line.mistake("expected piano alone on its line, in lower case")
  }
}

// For claims: what a piece's lines say so far.

pub spec fn has_chord(lines: [Line]) -> Bool {
  last = lines.last() else return false
  kind_of(last) is :chord or has_chord(lines[..lines.size - 1])
}

// The note on the last key line.
pub spec fn keynote_after(lines: [Line]) -> Note? {
  last = try lines.last()
  if kind_of(last) is :key { keynote_on(last) } else { keynote_after(lines[..lines.size - 1]) }
}

// Whether a piano line comes after the last chord among these lines.
pub spec fn ends_after_piano(lines: [Line]) -> Bool {
  last = lines.last() else return false
  match kind_of(last) {
    :chord => false
    :key => ends_after_piano(lines[..lines.size - 1])
    :piano => true
  }
}

// Whether the last of these lines is the first chord after a piano line, which takes its pitch.
pub spec fn takes_piano_pitch(lines: [Line]) -> Bool {
  last = lines.last() else return false
  kind_of(last) is :chord and ends_after_piano(lines[..lines.size - 1])
}

test "a line with a colon or another first word isn't a key line" {
  text = each("key change: G B", "key G: G B", "bar 9: key G", "key G:", "keys C", "C key", "keé")
  expect kind_of(Line { number: 1, text }) == :chord
}

test "a line with a colon or another first word isn't a piano line" {
  text =
    each("piano: C E G", "piano:", "piano solo: C", "bar 9: piano", "pianos", "C piano", "piané")
  expect kind_of(Line { number: 1, text }) == :chord
}
