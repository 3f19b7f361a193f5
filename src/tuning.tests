import ./ratios { RatioTable }
import ./source { Line }

const five_limit = "m3 = 6/5\nM3 = 5/4\nP5 = 3/2\nM6 = 5/3\nm7 = 9/5"

fn chord_of(text: Str) -> Chord {
  Chord.parse(Line { number: 1, text }, RatioTable.parse(five_limit))
}

// Sings chords that are separated by commas.
fn sing(piece: Str) -> Tuning {
  var tuning = Tuning.start()
  for text in piece.split(',') { tuning = tuning.next(chord_of(text), tuning.root) }
  tuning
}

fn final_drift(piece: Str) -> Text { sing(piece).root.cents().text() }

test final_drift {
  "C E G"                                  => "0.00"
  "C E G, A ~C ~E"                         => "-15.64"
  "C E G, F A ~C, ~C E G, ~G B D, C E ~G"  => "0.00"
  "C E G, A ~C ~E, D F ~A, G B ~D, C E ~G" => "-21.51"  // It loses a syntonic comma.
  "C E G, ~E G# B, ~Ab C Eb, ~C E G"       => "-41.06"  // Three major thirds fall short of an octave.
  "C E G, A ~C ~E, Bb D F"                 => "-15.64"
}

test "a note can only be held from the chord just before" {
  expect sing(each("~C E G", "G B D, ~C E G", "C E G, G B D, ~C E G")) fails NotSounding { .. }
}
