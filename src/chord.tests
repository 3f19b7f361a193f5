import ./source { Mistake }

// The chord as it was understood, or the mistake in it.
fn reading(text: Str) -> Text {
  ratios = RatioTable.parse("m3 = 6/5\nM3 = 5/4\nP5 = 3/2\nA5 = 25/16\nm6 = 8/5")
  chord = Chord.parse(Line { number: 1, text }, ratios) catch Mistake(e) { return e.message }
  parts = chord.parts.map(part => if part.is_held { "~{part.note}" } else { "{part.note}" })
  "[{chord.label}] {chord.root}: {parts.join(" ")}"
}

test reading {
  "C C"               => "[] C: C"
  "~C"                => "[] C: ~C"
  "A ~C\t~E"          => "[] A: A ~C ~E"
  "bar 3:2 : ~B♭ D F" => "[bar 3:2] Bb: ~Bb D F"
  "C\u{a0}E"          => "[] C: C E"
  "C G E C"           => "[] C: C G E"
  "C E ~G ~C G ~G"    => "[] C: ~C E ~G"
  "C E ~G ~E ~C"      => "[] C: ~C ~G ~E"
  "C E ~G ~E"         => "[] C: C ~G ~E"
  "bar 3:"            => "there are no notes after the label"
  "bar 3: C"          => "one note with no ~ isn't a chord, and a unison is written twice, as in C C"
  "C E Bb"            => "the table has no ratio for m7, from the root C up to Bb"
  "C G# Ab"           => "G# and Ab are one key, so spell them alike"
}

test "a chord whose whole label is key is a mistake" {
  line = each("key: G", "Key: G B D", "KEY\u{a0}: G minor", "kEy :G", "key:")
  expect reading(line) == "a key line has no colon, as in key G or key F# minor"
}

test "any other label may have that word in it" {
  label = each("key change", "key G", "new key", "keys", "bar 1: key", "key: G", "key:")
  expect reading("{label}: G G") == "[{label}] G: G"
}

test "a word that isn't a note is named" {
  word = each("H", "E4", "E~", "~~E", "~", "#")
  expect reading("C {word}").starts_with("'{word}' isn't a note")
}
