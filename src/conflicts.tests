import ./singing { five_limit, sing }

fn last_conflicts(piece: Str, table: Str = five_limit) -> Text {
  sing(piece, table).conflicts.map(conflict => describe(conflict)).join(", ")
}

fn describe(conflict: Conflict) -> Text {
  gap = conflict.gap.size_as_ratio() else panic("too large")
  "{conflict.first.note}-{conflict.second.note} {gap}"
}

test last_conflicts {
  "C E G, A ~C ~E"    => ""
  "C E G, A ~C ~E ~G" => ""
  "G B D F, ~D ~F A"  => ""
  "C D G A, ~D F ~A"  => "D-A 81/80"
  "C D F A, ~D ~F ~A" => "D-F 81/80, D-A 81/80"
}

test "notes that disagree keep their pitches, until one is sung afresh" {
  expect last_conflicts("C D A, ~D ~A, ~D ~A") == "D-A 81/80"
  expect last_conflicts("C D A, ~D ~A, ~D A, ~D ~A") == ""
}

test "a gap that's too small for a float is still a conflict" {
  table = "P5 = 3/2\nP4 = 4000000000000000001/3000000000000000000"
  expect last_conflicts("C G, ~G ~C", table) == "G-C 4000000000000000001/4000000000000000000"
}

test "notes that agree only by cancelling large terms aren't flagged" {
  table = "M3 = 1250000001/1000000000\nm3 = 1500000000/1250000001\nP5 = 3/2"
  expect last_conflicts("C E G, ~E ~G", table) == ""
}
