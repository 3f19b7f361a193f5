import ./singing { sing }

fn final_drift(piece: Str) -> Text { sing(piece).tuning.root.cents().text() }

test final_drift {
  "C E G"                                  => "0.00"
  "C E G, A ~C ~E"                         => "-15.64"
  "C E G, F A ~C, ~C E G, ~G B D, C E ~G"  => "0.00"
  "C E G, A ~C ~E, D F ~A, G B ~D, C E ~G" => "-21.51"  // It loses a syntonic comma.
  "C E G, ~E G# B, ~Ab C Eb, ~C E G"       => "-41.06"  // Three major thirds fall short of an octave.
  "C E G, A ~C ~E, Bb D F"                 => "-15.64"
}

test "a note can only be held from the chord just before" {
  expect sing(each("~C E G", "G B D, ~C E G", "C E G, G B D, ~C E G")) fails NotSounding { .. }
}
