// Words what the director reads: the table, where the piece ends, the moves and the conflicts.
import ./cents
import ./choir { Move }
import ./conflicts { Conflict }
import ./factors { Factor }
import ./offset { Offset }
import ./ratios { RatioTable }
import ./source { Source }
import ./trace { FlaggedChord, Trace }

pub data NoChords {}

pub fn report_on(piece: [u8], ratios: RatioTable) -> Text {
  describe(Trace.of(Source.of(piece), ratios))
}

fn describe(trace: Trace) -> Text {
  claim fails == trace.steps.is_empty()

  root = trace.last_root else fail NoChords {}
  var report = trace.table.text()
  report.add("\nThe last root, {root}, is {cents.against_piano(trace.choir.tuning.root)}.\n")
  if trace.last_key is some(key) {
    report.add("The key, {key.note}, is {cents.against_piano(key.pitch)}.\n")
    list_moves(edit report, trace.moves)
  }

  if not trace.flagged.is_empty() { list_conflicts(edit report, trace.flagged) }
  report
}

fn list_moves(edit report: Text, moves: [Move]) {
  if moves.is_empty() {
    report.add("\nNo held note moves the key.\n")
    return
  }

  report.add("\nHeld notes move the key in {moves.size.with_noun("chord", "chords")}, ")
  report.add("by {cents.signed(total_of(moves))} cents in all:\n")
  for Move { line, note, shift } in moves {
    verb = if shift.is_flat() { "lowers" } else { "raises" }
    report.add("line {line}: held {note} {verb} the key by {cents.gap(shift)}.\n")
  }
}

fn total_of(moves: [Move]) -> Offset {
  claim every factor: Factor { result.power(factor) == total_shift(moves, factor) }

  var total = Offset.zero()
  for move in moves { total.add(move.shift) }

  total
}

spec fn total_shift(moves: [Move], factor: Factor) -> Int {
  last = moves.last() else return 0
  total_shift(moves[..moves.size - 1], factor) + last.shift.power(factor)
}

fn list_conflicts(edit report: Text, flagged: [FlaggedChord]) {
  report.add("\nHeld notes conflict in {flagged.size.with_noun("chord", "chords")}:\n")
  for FlaggedChord { line, conflicts } in flagged {
    for Conflict { first, second, gap } in conflicts {
      report.add("line {line}: held {first.note} and {second.note} disagree by {cents.gap(gap)}. ")
      report.add("{first.note} puts the root at {cents.signed(first.root)}, ")
      report.add("{second.note} at {cents.signed(second.root)}.\n")
    }
  }
}
