// Follows a piece from chord to chord, and writes what the director reads.
import unicode
import ./cents
import ./chord { Chord }
import ./notation { Note }
import ./ratios { RatioTable }
import ./source { Line, content_lines }
import ./tuning { NotSounding, Tuning }

pub data NoChords {}

type Trace { tuning: Tuning, last_root: Note? = none, rows: List<List<Text>> }

pub fn trace_piece(piece: [u8], ratios: RatioTable) -> Text {
  var trace = Trace {
    tuning: Tuning.start(),
    rows: [["line", "label", "root", "drift", "tuned from"]],
  }

  for line in content_lines(piece) { trace.sing(line, Chord.parse(line, ratios)) }
  trace.report()
}

fn Trace.sing(edit self, line: Line, chord: Chord) {
  @tuning = @tuning.next(chord) catch NotSounding { note } {
    fail line.mistake(
      if @last_root is none {
        "{note} can't be held into the first chord"
      } else {
        "{note} is held, but the chord before doesn't have it"
      }
    )
  }

  source = match chord.first_held() {
    some(part) => "held {part.note}"
    none => if @last_root is none { "the piano" } else { "nothing held" }
  }

  @rows.push(["{line.number}", chord.label, "{chord.root}", cents.signed(@tuning.root), source])
  @last_root = chord.root
}

fn Trace.report(self) -> Text {
  last_root = @last_root else fail NoChords {}
  var report = unicode.format_table(@rows, [:right, :left, :left, :right])
  report.add("\nThe last root, {last_root}, is {cents.against_piano(@tuning.root)}.\n")
  report
}
