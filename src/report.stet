// Follows a piece from chord to chord, and writes what the director reads.
part proofs/report

import ./cents
import ./choir { Choir, Move }
import ./chord { Chord }
import ./conflicts {
  Conflict, are_true_to_pitch, find_conflicts, flagged_exactly_when_pitches_disagree,
}
import ./factors { Factor }
import ./key {
  Key, Keynotes, can_return_to, change_of_key, keynote_on, changed_by, has_chord, is_key_line,
  is_wrong_key_line, keynote_after,
}
import ./notation { Interval, Note, PianoKey }
import ./offset { Offset, same_exactly_when_equal }
import ./piano { ends_after_piano, is_piano_line }
import ./ratios { RatioTable }
import ./row { Row, format_rows }
import ./source { Line, Mistake, Source }
import ./tuning { NotSounding, Tuning, next_keeps_factors }

pub data NoChords {}

// One chord as it was sung. Only the claims keep these.
spec data Step {
  line: Int,
  chord: Chord,
  is_after_piano: Bool,
  before: Tuning,
  free_root: Offset,
  after: Tuning,
  slip: Offset?,
  conflicts: List<Conflict>,
  key: Key?,  // once the chord is tuned
  move: Move?,
}

// A chord whose held notes disagree, with each pair that does.
data FlaggedChord { line: Int, conflicts: List<Conflict> }

type Trace {
  choir: Choir,
  rows: List<List<Text>> = [],
  last_root: Note? = none,
  last_key: Key? = none,  // as the last chord left it, before any later key lines
  moves: List<Move> = [],
  flagged: List<FlaggedChord> = [],
  steps: ProofOnly<List<Step>> = proof_only([]),
}
  // Each chord is tuned from the one just before it, and the first from the piano.
  claim every at, step in @steps { step.is_tuned() and ends_at(@steps[..at], step.before) }
  claim ends_at(@steps, @choir.tuning)
  claim @last_root == @steps.last()?.chord.root
  claim match @steps.last() {
    some(last) => identical(@last_key, last.key)
    none => @last_key is none
  }

  // Each step's move and conflicts are listed, in order, and there are no others.
  claim identical(@moves, moves_in(@steps))
  claim are_flagged(@flagged, @steps)
  claim @flagged.size == @steps.count(step => not step.conflicts.is_empty())

  // Whatever came before a piano line, no drift outlives it, and no lost pitch counts again.
  claim every step in @steps { step.heeds_piano() }

  // Changing key and coming back neither gains nor loses pitch.
  claim keys_come_back(@steps)
  claim @remembers_keys()

  // Each step has its own row, which is flagged exactly when that step found a conflict.
  claim @rows.size == @steps.size and every at, step in @steps { step.is_shown_by(@rows[at]) }

  // Slips are measured from the latest chord on each key, but never across a piano line.
  claim every at, step in @steps { step.has_slip_since(@steps[..at]) }
  claim every key: PianoKey {
    if @choir.is_after_piano {
      not @choir.latest_drifts.has(key)
    } else {
      identical(@choir.latest_drifts.get(key), latest_drift(@steps, key))
    }
  }

spec fn ends_at(steps: [Step], tuning: Tuning) -> Bool {
  match steps.last() {
    some(last) => identical(tuning, last.after)
    none => tuning.pitches.is_empty() and every factor: Factor { tuning.root.power(factor) == 0 }
  }
}

spec fn latest_drift(steps: [Step], key: PianoKey) -> Offset? {
  last = try steps.last()
  if last.chord.root.key() == key {
    last.after.root
  } else if last.is_after_piano {
    none
  } else {
    latest_drift(steps[..steps.size - 1], key)
  }
}

// The slip is how far the root is from its latest drift in the earlier steps, if it has one.
spec fn Step.has_slip_since(self, earlier: [Step]) -> Bool {
  match latest_drift(earlier, @chord.root.key()) {
    some(drift) if not @is_after_piano => @slip is some(slip) and every factor: Factor {
      slip.power(factor) == @after.root.power(factor) - drift.power(factor)
    }
    else => @slip is none
  }
}

spec fn moves_in(steps: [Step]) -> [Move] {
  last = steps.last() else return []
  earlier = moves_in(steps[..steps.size - 1])
  if last.move is some(move) { earlier + [move] } else { earlier }
}

// The flagged chords are just the steps that have conflicts, in order.
spec fn are_flagged(flagged: [FlaggedChord], steps: [Step]) -> Bool {
  step = steps.last() else return flagged.is_empty()
  earlier = steps[..steps.size - 1]
  if step.conflicts.is_empty() { return are_flagged(flagged, earlier) }
  flagged.last() is some(chord)
    and chord.line == step.line
    and identical(chord.conflicts, step.conflicts)
    and are_flagged(flagged[..flagged.size - 1], earlier)
}

// How far these steps' moves take the keynote, from the latest that's after a piano line.
spec fn moved_since_piano(steps: [Step], factor: Factor) -> Int {
  last = steps.last() else return 0
  earlier = if last.is_after_piano { 0 } else { moved_since_piano(steps[..steps.size - 1], factor) }
  earlier + (last.move?.shift.power(factor) else 0)
}

// Until the piano gives the pitch again, a key differs from its earlier pitch by exactly the moves
// in between.
spec fn keys_come_back(steps: [Step]) -> Bool {
  last = steps.last() else return true
  earlier = steps[..steps.size - 1]
  keys_come_back(earlier) and every factor: Factor {
    if not last.is_after_piano
        and last.key is some(key)
        and pitch_with_moves(earlier, key.note.key(), factor) is some(power) {
      key.pitch.power(factor) == power + (last.move?.shift.power(factor) else 0)
    }
  }
}

// The pitch of this keynote at its latest chord since the piano, changed by the moves after that.
spec fn pitch_with_moves(steps: [Step], keynote: PianoKey, factor: Factor) -> Int? {
  last = try steps.last()
  if last.key is some(key) and key.note.key() == keynote { return key.pitch.power(factor) }
  if last.is_after_piano { return none }
  earlier = try pitch_with_moves(steps[..steps.size - 1], keynote, factor)
  earlier + (last.move?.shift.power(factor) else 0)
}

spec fn moved_by(moves: [Move], factor: Factor) -> Int {
  last = moves.last() else return 0
  moved_by(moves[..moves.size - 1], factor) + last.shift.power(factor)
}

spec fn Step.is_tuned(self) -> Bool {
  opaque
  @before.next(@chord, @free_root) returns after
    and identical(@after, after)
    and find_conflicts(@before, @chord) returns conflicts
    and identical(@conflicts, conflicts)
    and (@key is not none
      or if @is_after_piano {
        every factor: Factor { @free_root.power(factor) == 0 }
      } else {
        identical(@free_root, @before.root)
      })
    and if @move is some(move) { @is_moved_by(move) } else { true }
}

// The move names the note that tuned the chord, and how far that took the root from its place.
spec fn Step.is_moved_by(self, move: Move) -> Bool {
  move.line == @line
    and @chord.first_held() is some(part)
    and move.note == part.note
    and every factor: Factor {
      move.shift.power(factor) == @after.root.power(factor) - @free_root.power(factor)
    }
}

// After a piano line nothing is held, and the keynote, or with no key the root, is the piano's.
spec fn Step.heeds_piano(self) -> Bool {
  if not @is_after_piano { return true }
  @move is none
    and (every part in @chord.parts { not part.is_held })
    and every factor: Factor { (@key?.pitch else @after.root).power(factor) == 0 }
}

spec fn Step.is_shown_by(self, row: [Text]) -> Bool {
  opaque
  row.size == (if @key is none { 7 } else { 9 })
    and row[0] == signed_decimal(@line)
    and row[1] == @chord.label
    and row[2] == @chord.root.text()
    and row[3] == cents.signed(@after.root)
    and @after.sounds_root_of(@chord)
    and (if @key is some(key) {
      row[5] == key.note.text() and row[6] == cents.signed(key.pitch)
    } else {
      true
    })
    and row[row.size - 1] == if @conflicts.is_empty() { "" } else { "CONFLICT" }
}

// The step is that of the chord on this line, and its conflicts are those that a listener hears.
spec fn Step.sings(self, line: Line, ratios: RatioTable) -> Bool {
  opaque
  @line == line.number
    and Chord.parse(line, ratios) returns chord
    and identical(@chord, chord)
    and are_true_to_pitch(@conflicts, @before, @chord, ratios.factors)
}

// The root is pure above the keynote, and there's a move exactly when a listener would hear one.
spec fn Step.keeps_to_key(self, ratios: RatioTable) -> Bool {
  opaque
  key = @key else return @move is none
  key.is_pure(@chord.root, @after.root, ratios)
    and (@move is none)
      == @after.root.distance(ratios.factors).is_same(@free_root.distance(ratios.factors))
}

// The keynote is exactly the one that the piano last gave, changed by the key lines and moves
// since.
spec fn is_key_after(key: Key?, lines: [Line], steps: [Step], ratios: RatioTable) -> Bool {
  Key { note, pitch } = key else return keynote_after(lines) is none
  keynote_after(lines) == note and every factor: Factor {
    pitch.power(factor)
      == changed_by(lines, note.key(), ratios, factor) + moved_since_piano(steps, factor)
  }
}

// Each line is a sound key line or piano line, or else has the next step, which is in the key as it
// then stands.
spec fn are_sung(lines: [Line], steps: [Step], ratios: RatioTable) -> Bool {
  line = lines.last() else return steps.is_empty()
  earlier = lines[..lines.size - 1]
  if is_key_line(line) {
    return not is_wrong_key_line(earlier, line, ratios) and are_sung(earlier, steps, ratios)
  }

  if is_piano_line(line) {
    return line.text == "piano" and are_sung(earlier, steps, ratios)
  }

  steps.last() is some(step)
    and step.sings(line, ratios)
    and step.is_after_piano == ends_after_piano(earlier)
    and step.keeps_to_key(ratios)
    and is_key_after(step.key, lines, steps, ratios)
    and are_sung(earlier, steps[..steps.size - 1], ratios)
}

pub fn trace_piece(piece: [u8], ratios: RatioTable) -> Text {
  Trace.of(Source.of(piece), ratios).report()
}

fn Trace.of(source: Source, ratios: RatioTable) -> Trace {
  // Every chord is sung and every key line and piano line is applied, once and in order.
  claim if succeeds {
    source.unreadable is none and are_sung(source.lines, result.steps, ratios)
  }

  // A piece is only refused for a mistake, which is given with its line.
  claim if fails Mistake(mistake) {
    source.unreadable == mistake or has_mistake_on(mistake.line, source.lines, ratios)
  }

  var trace = Trace { choir: Choir.new() }
  for at, line in source.lines {
    invariant trace.has_followed(source.lines[..at], ratios)

    spec earlier = source.lines[..at]
    spec before = trace
    prove source.lines[..at + 1] == earlier + [line]
    proof refusal_is_a_mistake(before, earlier, line, ratios)
    prove if has_mistake(earlier, line, ratios) {
      has_mistake_on(line.number, source.lines, ratios)
    }

    if is_key_line(line) {
      trace.change_key(line, ratios)
      proof key_line_is_followed(before, trace, earlier, line, ratios)
      continue
    }

    if is_piano_line(line) {
      trace.hear_piano(line)
      proof piano_line_is_followed(before, trace, earlier, line, ratios)
      continue
    }

    chord = Chord.parse(line, ratios)
    trace.sing(line, chord, ratios) catch NotSounding { note } {
      fail line.mistake(
        if trace.last_root is none {
          "{note} can't be held into the first chord"
        } else {
          "{note} is held, but the chord before doesn't have it"
        }
      )
    }

    proof chord_is_followed(before, trace, earlier, line, chord, ratios)
  }

  if source.unreadable is some(mistake) { fail mistake }
  trace
}

// The last chord among these lines has a note on this key.
spec fn is_sounding(key: PianoKey, lines: [Line], ratios: RatioTable) -> Bool {
  last = lines.last() else return false
  if is_key_line(last) or is_piano_line(last) {
    return is_sounding(key, lines[..lines.size - 1], ratios)
  }

  Chord.parse(last, ratios) returns chord and any part in chord.parts { part.note.key() == key }
}

spec fn has_mistake_on(number: Int, lines: [Line], ratios: RatioTable) -> Bool {
  opaque
  any at, line in lines {
    line.number == number and has_mistake(lines[..at], line, ratios)
  }
}

// The line is a wrong key line or piano line or isn't a chord, the table can't place its root in
// the key, or it holds a note across a piano line or that the chord before doesn't have.
spec fn has_mistake(earlier: [Line], line: Line, ratios: RatioTable) -> Bool {
  if is_key_line(line) { return is_wrong_key_line(earlier, line, ratios) }
  if is_piano_line(line) { return line.text != "piano" }
  if Chord.parse(line, ratios) returns chord {
    (keynote_after(earlier) is some(keynote)
        and ratios.offset_of(Interval.between(keynote, chord.root)) is none)
      or any part in chord.parts {
        part.is_held
          and (ends_after_piano(earlier) or not is_sounding(part.note.key(), earlier, ratios))
      }
  } else {
    true
  }
}

fn Trace.change_key(edit self, line: Line, ratios: RatioTable) {
  claim succeeds == (old self).can_change_key(line, ratios)
  claim if succeeds { @has_changed_key(old self, line, ratios) }
  claim if fails Mistake(mistake) { mistake.line == line.number }

  @choir.change_key(line, ratios)
}

fn Trace.hear_piano(edit self, line: Line) {
  claim succeeds == (line.text == "piano")
  claim if succeeds { @has_heard_piano(old self) }
  claim if fails Mistake(mistake) { mistake.line == line.number }

  if line.text != "piano" {
    fail line.mistake("expected piano alone on its line, in lower case")
  }

  @choir.hear_piano()
}

fn Trace.sing(edit self, line: Line, chord: Chord, ratios: RatioTable) {
  proved require @is_over(ratios.factors), chord.is_over(ratios.factors)
  claim succeeds == (old self).can_sing(chord, ratios)
  claim if succeeds { @has_sung(old self, line, chord, ratios) }
  claim if fails Mistake(mistake) { mistake.line == line.number }

  spec before = @choir
  outcome = @choir.sing(line, chord, ratios)
  spec step = Step {
    line: line.number,
    chord,
    is_after_piano: before.is_after_piano,
    before: before.tuning,
    free_root: outcome.free_root,
    after: @choir.tuning,
    slip: outcome.slip,
    conflicts: outcome.conflicts,
    key: @choir.key,
    move: outcome.move,
  }

  prove step.free_root.is_over(ratios.factors)
  proof next_keeps_factors(step.before, chord, step.free_root, step.after, ratios.factors)
  proof flagged_exactly_when_pitches_disagree(step.before, chord, step.conflicts, ratios.factors)

  row = Row {
    line: line.number,
    label: chord.label,
    root: chord.root,
    drift: @choir.tuning.root,
    slip: outcome.slip,
    key: @choir.key,
    tuned_from: outcome.tuned_from,
    is_flagged: not outcome.conflicts.is_empty(),
  }

  @rows.push(row.cells())
  if row.is_flagged {
    @flagged.push(FlaggedChord { line: line.number, conflicts: take outcome.conflicts })
  }

  if take outcome.move is some(move) { @moves.push(move) }
  @last_root = chord.root
  @last_key = @choir.key
  @steps = proof_only(@steps + [step])
}

fn list_conflicts(edit report: Text, flagged: [FlaggedChord]) {
  report.add("\nHeld notes conflict in {flagged.size.with_noun("chord", "chords")}:\n")
  for FlaggedChord { line, conflicts } in flagged {
    for Conflict { first, second, gap } in conflicts {
      report.add("line {line}: held {first.note} and {second.note} disagree by {cents.gap(gap)}. ")
      report.add("{first.note} puts the root at {cents.signed(first.root)}, ")
      report.add("{second.note} at {cents.signed(second.root)}.\n")
    }
  }
}

fn total_of(moves: [Move]) -> Offset {
  claim every factor: Factor { result.power(factor) == moved_by(moves, factor) }

  var total = Offset.zero()
  for move in moves { total = total.plus(move.shift) }

  total
}

fn list_moves(moves: [Move]) -> Text {
  if moves.is_empty() { return "No held note moves the key.\n" }

  var list = "Held notes move the key in {moves.size.with_noun("chord", "chords")}, "
    + "by {cents.signed(total_of(moves))} cents in all:\n"
  for Move { line, note, shift } in moves {
    verb = if shift.is_flat() { "lowers" } else { "raises" }
    list.add("line {line}: held {note} {verb} the key by {cents.gap(shift)}.\n")
  }

  list
}

fn Trace.report(take self) -> Text {
  claim fails == (old self).steps.is_empty()

  last_root = @last_root else fail NoChords {}
  var report = format_rows(take @rows, is_in_key: @last_key is not none)
  report.add("\nThe last root, {last_root}, is {cents.against_piano(@choir.tuning.root)}.\n")
  if @last_key is some(key) {
    report.add("The key, {key.note}, is {cents.against_piano(key.pitch)}.\n\n")
    report.add(list_moves(@moves))
  }

  if not @flagged.is_empty() { list_conflicts(edit report, @flagged) }
  report
}
