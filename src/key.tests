import ./choir { Choir }
import ./source { Mistake }

const miswritten = "expected key and one note with no ~, such as key G or key F# minor"

// The key after lines that are separated by commas, or what's wrong with one of them.
fn final_key(lines: Str) -> Text {
  ratios = RatioTable.parse("M2 = 9/8\nd2 = 128/125\nM3 = 5/4\nP4 = 4/3\nP5 = 3/2")
  var choir = Choir.new()
  for text in lines.split_text(", ") {
    line = Line { number: 1, text }
    choir.change_key(line, ratios) catch Mistake(e) { return e.message }
  }

  choir.key().map(last => "{last.note} {last.pitch.cents()}") else panic("there's always a line")
}

test final_key {
  "key C"                              => "C 0.00"
  "key\tF♯\u{a0} minor"                => "F# 0.00"
  "key C major, key C minor"           => "C 0.00"
  "key C, key G, key D"                => "D 3.91"
  "key C, key G, key C"                => "C 0.00"
  "key C, key E, key G#, key Ab"       => "Ab -27.37"  // The table's d2 isn't used,
  "key C, key F, key Bb, key A#"       => "A# -3.91"   // and no A7 is needed.
  "key C, key E, key G#, key B#"       => "B# 0.00"
  "key C, key D, key C"                => "C 0.00"  // Coming back needs no m7.
  "key C, key D, key E, key C, key Fb" => "Fb 7.82"
  "key C, key A"                       => "the table has no ratio for M6, from the key C up to A"
  "key C, key Fb"                      => "the table has no ratio for d4, from the key C up to Fb"
}

test "a key line of any other form is a mistake" {
  line = each(
    "key",
    "key minor",
    "key ~C",
    "key c",
    "key H",
    "key Am",
    "key C E",
    "key C dorian",
    "key C Major",
    "key C major minor",
    "key minor C",
    "Key C",
    "KEY C",
  )

  expect final_key(line) == miswritten
}
