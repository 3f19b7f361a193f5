// Follows a piece from chord to chord, and writes what the director reads.
import unicode
import ./cents
import ./chord { Chord }
import ./conflicts { Conflict, find_conflicts }
import ./notation { Note, PianoKey }
import ./offset { Offset }
import ./ratios { RatioTable }
import ./source { Line, Source }
import ./tuning { NotSounding, Tuning }

pub data NoChords {}

type Trace {
  tuning: Tuning,
  last_root: Note? = none,
  latest_drifts: Map<PianoKey, Offset> = Map(),  // of each root so far
  rows: List<List<Text>>,
  flagged_chords: Int = 0,
  conflict_lines: Text = "",
}

pub fn trace_piece(piece: [u8], ratios: RatioTable) -> Text {
  var trace = Trace {
    tuning: Tuning.start(),
    rows: [["line", "label", "root", "drift", "slip", "tuned from"]],
  }

  source = Source.of(piece)
  for line in source.lines {
    trace.sing(line, Chord.parse(line, ratios)) catch NotSounding { note } {
      fail line.mistake(
        if trace.last_root is none {
          "{note} can't be held into the first chord"
        } else {
          "{note} is held, but the chord before doesn't have it"
        }
      )
    }
  }

  if source.unreadable is some(mistake) { fail mistake }
  trace.report()
}

fn Trace.sing(edit self, line: Line, chord: Chord) {
  conflicts = find_conflicts(@tuning, chord)
  @tuning = @tuning.next(chord)

  source = match chord.first_held() {
    some(part) => "held {part.note}"
    none => if @last_root is none { "the piano" } else { "nothing held" }
  }

  var row: List<Text> = [
    "{line.number}",
    chord.label,
    "{chord.root}",
    cents.signed(@tuning.root),
    @slip(chord.root).map(slip => cents.signed(slip)) else "",
    source,
  ]
  if not conflicts.is_empty() {
    row.push("CONFLICT")
    @flagged_chords += 1
  }

  for conflict in conflicts {
    @conflict_lines.add("line {line.number}: {describe(conflict, chord)}\n")
  }

  @rows.push(row)
  @last_root = chord.root
  @latest_drifts[chord.root.key()] = @tuning.root
}

// How far the root has moved since the last chord on it. Part of a drift is just that pure
// intervals aren't the piano's, and comes back by itself. A slip is pitch that was lost or gained.
fn Trace.slip(self, root: Note) -> Offset? {
  @tuning.root.minus(try @latest_drifts.get(root.key()))
}

fn describe(conflict: Conflict, chord: Chord) -> Text {
  (first, second) = (chord.parts[conflict.first.at].note, chord.parts[conflict.second.at].note)
  "held {first} and {second} disagree by {cents.gap(conflict.gap)}. "
    + "{first} puts the root at {cents.signed(conflict.first.root)}, "
    + "{second} at {cents.signed(conflict.second.root)}."
}

fn Trace.report(self) -> Text {
  last_root = @last_root else fail NoChords {}
  var report = unicode.format_table(@rows, [:right, :left, :left, :right, :right])
  report.add("\nThe last root, {last_root}, is {cents.against_piano(@tuning.root)}.\n")
  if @flagged_chords > 0 {
    report.add("\nHeld notes conflict in {@flagged_chords.with_noun("chord", "chords")}:\n")
    report.add(@conflict_lines)
  }

  report
}
