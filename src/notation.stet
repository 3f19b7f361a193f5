// The names of notes and intervals. Notes have no octave, since a pure octave is the same as the
// piano's and so can't cause drift.

pub table Letter | capital: Str | semitones_above_c: Int {
  c              | "C"          | 0
  d              | "D"          | 2
  e              | "E"          | 4
  f              | "F"          | 5
  g              | "G"          | 7
  a              | "A"          | 9
  b              | "B"          | 11
}

// Flats are negative.
pub type Sharps = Int where -2 <= it <= 2

// One of the twelve keys in an octave of the piano, counted from C.
pub type PianoKey = Int where 0 <= it < 12

pub data Note { letter: Letter, sharps: Sharps }

pub Note is Shown {
  fn text(self) -> Text {
    accidental = if @sharps < 0 { "b" } else { "#" }
    @letter.capital + accidental.repeat(@sharps.abs())
  }
}

// Reads a name such as C, F# or Bb.
pub fn Note.parse(name: Str) -> Note? {
  letter = try Letter.all.first_where(each => name.starts_with(each.capital))
  sharps: Sharps = match name[1..] {
    "bb" | "♭♭" => -2
    "b" | "♭" => -1
    "" => 0
    "#" | "♯" => 1
    "##" | "♯♯" => 2
    else => return none
  }

  Note { letter, sharps }
}

pub fn Note.piano_key(self) -> PianoKey { (@letter.semitones_above_c + @sharps).floor_mod(12) }

// An interval's number as musicians count it, from 1 for a unison to 15 for two octaves.
pub type Degree = Int where 1 <= it <= 15

// Intervals go by spelling, so an augmented sixth can have another ratio than a minor seventh.
// `widened` is how many semitones wider it is than the major or perfect interval of its degree.
pub data Interval { degree: Degree, widened: Int }

pub const unison = Interval { degree: 1, widened: 0 }

fn is_perfect(degree: Degree) -> Bool { (degree - 1) % 7 is 0 | 3 | 4 }

// The size of the major or perfect interval, which is that of the white keys above C.
fn plain_semitones(degree: Degree) -> Int {
  (degree - 1) / 7 * 12 + Letter.all[(degree - 1) % 7].semitones_above_c
}

pub Interval is Shown {
  fn text(self) -> Text {
    quality = match (@widened, is_perfect(@degree)) {
      (0, true) => "P"
      (0, false) => "M"
      (-1, false) => "m"
      (wider, _) if wider > 0 => "A".repeat(wider)
      (narrower, true) => "d".repeat(-narrower)
      (narrower, false) => "d".repeat(-narrower - 1)
    }

    "{quality}{@degree}"
  }
}

// Reads a name such as P5, M3, m7, A4 or dd7.
pub fn Interval.parse(name: Str) -> Interval? {
  digits_at = try name.bytes.find_where(byte => byte.is_digit())
  degree = try Degree.of(try name[digits_at..].parse_digits(10))
  quality = name[..digits_at]
  widened = match (quality, is_perfect(degree)) {
    ("", _) => return none
    ("P", true) | ("M", false) => 0
    ("m", false) => -1
    _ if quality.count("A") == quality.size => quality.size
    (_, true) if quality.count("d") == quality.size => -quality.size
    (_, false) if quality.count("d") == quality.size => -quality.size - 1
    else => return none
  }

  Interval { degree, widened }
}

// The interval's size on the piano.
pub fn Interval.semitones(self) -> Int {
  claim result == @on_the_piano()

  plain_semitones(@degree) + @widened
}

// The same for claims, counted along two octaves of the major scale.
pub spec fn Interval.on_the_piano(self) -> Int {
  [0, 2, 4, 5, 7, 9, 11, 12, 14, 16, 17, 19, 21, 23, 24][@degree - 1] + @widened
}

// The interval without its whole octaves, so that a ninth becomes a second.
pub fn Interval.simple(self) -> Interval {
  claim result.degree <= 7 and (@degree - result.degree) % 7 == 0
  claim @on_the_piano() == result.on_the_piano() + (@degree - result.degree) / 7 * 12

  Interval { ..self, degree: (@degree - 1) % 7 + 1 }
}

// The simple interval from `root` up to `note`.
pub fn Interval.between(root: Note, note: Note) -> Interval {
  // On the piano, that interval above the root is the note's piano key.
  claim (root.piano_key() + result.on_the_piano()).floor_mod(12) == note.piano_key()

  // It spans the letters between them, and has no octave hidden in its degree or its width.
  claim (Int(root.letter) + result.degree - 1) % 7 == Int(note.letter)
  claim result.degree <= 7 and -5 <= result.widened <= 5

  degree: Degree = (Int(note.letter) - Int(root.letter)).floor_mod(7) + 1
  white_keys = (note.letter.semitones_above_c - root.letter.semitones_above_c).floor_mod(12)
  Interval { degree, widened: white_keys + note.sharps - root.sharps - plain_semitones(degree) }
}
