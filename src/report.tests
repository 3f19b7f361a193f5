// Compares whole reports with a slow model, which multiplies fractions of any size. It shares no
// code with the program, and finds its notes and intervals on the line of fifths.
import big { Nat }

const note_names = ["Ab", "Eb", "Bb", "F", "C", "G", "D", "A", "E", "B", "F#", "C#", "G#"]

// From twelve fifths down to twelve fifths up.
const interval_names = [
  "d2", "d6", "d3", "d7", "d4", "d8", "d5", "m2", "m6", "m3", "m7", "P4", "P1",
  "P5", "M2", "M6", "M3", "M7", "A4", "A1", "A5", "A2", "A6", "A3", "A7",
]

type Fifths = Int where 0 <= it <= 12  // A note's position in `note_names`.
type Commas = Int where -1 <= it <= 1

// How an interval is bent from its chain of pure fifths, by 81/80 and by 64/63.
data Bend { syntonic: Commas, septimal: Commas }

// A note that isn't sounding is never held, whatever `holds` says.
data Voice { note: Fifths, holds: Bool }
data ModelChord { root: Voice, others: List<Voice> }
type ModelPiece = List<ModelChord> where 1 <= it.size <= 12

// A frequency as a fraction, and how many semitones the piano has in its place.
data Sound { top: Nat, bottom: Nat, semitones: Int }

fn sound(top: u64, bottom: u64, semitones: Int) -> Sound {
  Sound { top: Nat.from_u64(top), bottom: Nat.from_u64(bottom), semitones }
}

fn Sound.times(self, step: Sound, count: Int = 1) -> Sound {
  (up, down) = if count < 0 { (step.bottom, step.top) } else { (step.top, step.bottom) }
  (top, bottom) = (@top.mul(up.pow(count.abs())), @bottom.mul(down.pow(count.abs())))
  common = top.gcd(bottom)
  Sound {
    top: top.div_rem(common)?.quotient else panic("no term is 0"),
    bottom: bottom.div_rem(common)?.quotient else panic("no term is 0"),
    semitones: @semitones + step.semitones * count,
  }
}

fn Sound.in_first_octave(self) -> Sound { @times(sound(2, 1, 12), -@semitones.floor_div(12)) }

fn Sound.over(self, other: Sound) -> Sound { @times(other, -1).in_first_octave() }

fn Sound.cents(self) -> F64 {
  ratio = @top.to_integer().divide_to_float(@bottom.to_integer()) else panic("it's near 1")
  1200.0 * ratio.log2() - 100.0 * F64(@semitones)
}

fn Sound.drift(self) -> Text {
  text = @cents().to_fixed(2)
  if text.trim_prefix("-") == "0.00" { "0.00" } else if @cents() > 0.0 { "+{text}" } else { text }
}

fn model_interval(bends: [Bend], fifths: Int) -> Sound {
  if fifths == 0 { return sound(1, 1, 0) }
  bend = bends[fifths + 12]
  chain = sound(1, 1, 0).times(sound(3, 2, 7), fifths).in_first_octave()
  pure = chain.times(sound(81, 80, 0), bend.syntonic).times(sound(64, 63, 0), bend.septimal)
  if fifths == 12 { pure.times(sound(2, 1, 12)) } else { pure }  // An A7 spans a whole octave.
}

fn gap_text(first: Sound, second: Sound) -> Text {
  gap = if first.cents() > second.cents() { first.over(second) } else { second.over(first) }
  ratio = if gap.top.bit_length() < 64 { " ({gap.top}/{gap.bottom})" } else { "" }
  "{gap.cents().to_fixed(2)} cents{ratio}"
}

// Returns the piece as it's written, and its report.
fn model_report(bends: [Bend], chords: [ModelChord]) -> (Text, Text) {
  var piece = "", rows = "line label root drift slip tuned from\n", conflicts = "", flagged = 0
  var root = sound(1, 1, 0), sounding = Map<Int, Sound>(), roots = Map<Int, Sound>()
  for index, chord in chords {
    var voices = List<Voice>()
    for voice in [chord.root] + chord.others {
      if voices.any(other => other.note % 12 == voice.note % 12) { continue }
      voices.push(Voice { ..voice, holds: voice.holds and sounding.has(voice.note % 12) })
    }

    piece += voices.map(v => "{if v.holds { "~" } else { "" }}{note_names[v.note]}").join(" ")
      + "\n"
    demands = voices
      .filter(voice => voice.holds)
      .map(
        voice => (
          note_names[voice.note],
          sounding[voice.note % 12].over(model_interval(bends, voice.note - chord.root.note)),
        )
      )

    var source = if index == 0 { "the piano" } else { "nothing held" }, flag = ""
    if demands.first() is some((name, demanded)) {
      root = demanded
      source = "held {name}"
    }

    for at, (second_name, second) in demands {
      for (first_name, first) in demands[..at] {
        if first == second { continue }
        flag = "CONFLICT"
        conflicts += "line {index + 1}: held {first_name} and {second_name} disagree by "
          + "{gap_text(first, second)}. {first_name} puts the root at {first.drift()}, "
          + "{second_name} at {second.drift()}.\n"
      }
    }

    slip = roots.get(chord.root.note % 12).map(earlier => root.over(earlier).drift()) else ""
    rows += "{index + 1} {note_names[chord.root.note]} {root.drift()} {slip} {source} {flag}\n"
    if flag != "" { flagged += 1 }
    roots[chord.root.note % 12] = root
    sounding = Map.of(
      voices,
      voice => (
        voice.note % 12,
        if voice.holds {
          sounding[voice.note % 12]
        } else {
          root.times(model_interval(bends, voice.note - chord.root.note))
        },
      ),
    )
  }

  ending = if root.top == root.bottom and root.semitones == 0 {
    "exactly at"
  } else if root.drift() == "0.00" {
    "less than 0.01 cents from"
  } else {
    "{root.drift()[1..]} cents {if root.cents() < 0.0 { "flat" } else { "sharp" }} of"
  }

  rows += "\nThe last root, {note_names[chords[chords.size - 1].root.note]}, is {ending} piano tuning.\n"
  if flagged > 0 {
    rows += "\nHeld notes conflict in {flagged} chord{if flagged > 1 { "s" } else { "" }}:\n{conflicts}"
  }

  (piece, rows)
}

fn without_padding(report: Str) -> List<Text> {
  report.lines().map(line => line.words().list().join(" "))
}

test "the report matches a model with exact fractions" (bends: [Bend; 25], chords: ModelPiece) {
  var table = ""
  for at, name in interval_names {
    interval = model_interval(bends, at - 12)
    table += "{name} = {interval.top}/{interval.bottom}\n"
  }

  (piece, expected) = model_report(bends, chords)
  expect without_padding(trace_piece(piece, RatioTable.parse(table))) == without_padding(expected)
}
