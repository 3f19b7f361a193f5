import ./model

fn note(name: Str) -> Note { Note.parse(name) else panic("not a note") }

fn interval_name(root: Str, above: Str) -> Text { "{Interval.between(note(root), note(above))}" }

test interval_name {
  "C", "C"     => "P1"
  "C", "E"     => "M3"
  "A", "C"     => "m3"
  "Bb", "F"    => "P5"
  "B", "F"     => "d5"
  "F", "B"     => "A4"
  "Ab", "F#"   => "A6"
  "Ab", "Gb"   => "m7"
  "C#", "Bb"   => "d7"
  "C", "Cb"    => "d1"
  "C", "B#"    => "A7"
  "Fbb", "B##" => "AAAAA4"
}

fn semitones(name: Str) -> Int? { Interval.parse(name).map(interval => interval.semitones()) }

test semitones {
  "P1"  => 0
  "m2"  => 1
  "d3"  => 2
  "A4"  => 6
  "d5"  => 6
  "M7"  => 11
  "d8"  => 11
  "M9"  => 14
  "P15" => 24
}

test "a name that isn't an interval is refused" {
  name = each("", "3", "M", "P3", "M5", "m4", "M0", "M16", "Ad4", "M3x", "M-3", "é3")
  expect Interval.parse(name) is none
}

test "a name that isn't a note is refused" {
  expect Note.parse(each("", "H", "c", "C4", "Cm", "C#b", "C###", "♭")) is none
}

test "two spellings of one piano key" {
  (first, second) = each(("G#", "Ab"), ("B#", "C"), ("Cb", "B"), ("F♯", "G♭"), ("F##", "Abb"))
  expect note(first).piano_key() == note(second).piano_key()
}

test "names read back as they're written" (root: Note, above: Note) {
  interval = Interval.between(root, above)
  expect Note.parse("{root}") == root
  expect Interval.parse("{interval}") == interval
}

// The claims about chords rely on these names and piano keys, so every one of them is tried.
test "every note and interval agrees with the line of fifths" {
  for root in 0..=34 {
    // C is at 15.
    expect note(model.note_name(root)).piano_key() == (7 * (root - 15)).floor_mod(12)
    for above in 0..=34 {
      interval = Interval.between(note(model.note_name(root)), note(model.note_name(above)))
      expect "{interval}" == model.interval_name(above - root)
      expect Interval.parse(model.interval_name(above - root)) == interval
    }
  }
}
