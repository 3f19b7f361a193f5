// Follows a piece from chord to chord, and writes what the director reads.
import unicode
import ./cents
import ./chord { Chord }
import ./conflicts {
  Conflict, are_true_to_pitch, find_conflicts, flagged_exactly_when_pitches_disagree,
}
import ./factors { Factor }
import ./key { Key, is_key_line }
import ./notation { Note, PianoKey }
import ./offset { Offset }
import ./ratios { RatioTable }
import ./source { Line, Mistake, Source }
import ./tuning { NotSounding, Tuning, next_keeps_factors }

pub data NoChords {}

// One chord as it was sung. Only the claims keep these.
spec data Step {
  line: Int,
  chord: Chord,
  before: Tuning,
  free_root: Offset,
  after: Tuning,
  conflicts: List<Conflict>,
}

// A held note that moved the keynote, as it tuned the chord on this line.
data Move { line: Int, note: Note, shift: Offset }

type Trace {
  tuning: Tuning,
  key: Key? = none,       // as it now stands
  last_key: Key? = none,  // as the last chord left it, before any later key lines
  last_root: Note? = none,
  latest_drifts: Map<PianoKey, Offset> = Map(),  // of each root so far
  rows: List<List<Text>>,
  moves: List<Move> = [],
  flagged_chords: Int = 0,
  conflict_lines: Text = "",
  steps: ProofOnly<List<Step>> = proof_only([]),
}
  // Each chord is tuned from the one just before it, and the first from the piano.
  claim every at, step in @steps { step.is_tuned() and ends_at(@steps[..at], step.before) }
  claim ends_at(@steps, @tuning)
  claim @last_root == @steps.last()?.chord.root

  // Each has its own row, which is flagged exactly when that step found a conflict.
  claim @rows.size == @steps.size + 1
    and every at, step in @steps { step.is_shown_by(@rows[at + 1]) }
  claim @flagged_chords == @steps.count(step => not step.conflicts.is_empty())

  // Slips are measured from the latest chord on each key.
  claim every key: PianoKey {
    identical(@latest_drifts.get(key), latest_drift(@steps, key))
  }

spec fn ends_at(steps: [Step], tuning: Tuning) -> Bool {
  match steps.last() {
    some(last) => identical(tuning, last.after)
    none => tuning.pitches.is_empty() and every factor: Factor { tuning.root.power(factor) == 0 }
  }
}

spec fn latest_drift(steps: [Step], key: PianoKey) -> Offset? {
  last = try steps.last()
  if last.chord.root.key() == key {
    last.after.root
  } else {
    latest_drift(steps[..steps.size - 1], key)
  }
}

spec fn Step.is_tuned(self) -> Bool {
  opaque
  @before.next(@chord, @free_root) returns after
    and identical(@after, after)
    and find_conflicts(@before, @chord) returns conflicts
    and identical(@conflicts, conflicts)
}

spec fn Step.is_shown_by(self, row: [Text]) -> Bool {
  opaque
  row.size >= 6
    and row[0] == signed_decimal(@line)
    and row[1] == @chord.label
    and row[2] == @chord.root.text()
    and row[3] == cents.signed(@after.root)
    and if @conflicts.is_empty() { row.size == 6 } else { row.size == 7 and row[6] == "CONFLICT" }
}

// The step is that of the chord on this line, and its conflicts are those that a listener hears.
spec fn Step.sings(self, line: Line, ratios: RatioTable) -> Bool {
  opaque
  @line == line.number
    and Chord.parse(line, ratios) returns chord
    and identical(@chord, chord)
    and are_true_to_pitch(@conflicts, @before, @chord, ratios.factors)
}

pub fn trace_piece(piece: [u8], ratios: RatioTable) -> Text {
  Trace.of(Source.of(piece), ratios).report()
}

fn Trace.of(source: Source, ratios: RatioTable) -> Trace {
  // Every line is sung, once and in order.
  claim if succeeds {
    source.unreadable is none
      and result.steps.size == source.lines.size
      and every at, step in result.steps { step.sings(source.lines[at], ratios) }
  }

  // A piece is only refused for a mistake, which is given with its line.
  claim if fails Mistake(mistake) {
    source.unreadable == mistake or any at, line in source.lines {
      line.number == mistake.line and has_mistake(source.lines, at, ratios)
    }
  }

  var trace = Trace { tuning: Tuning.start(), rows: [headings(is_in_key: false)] }
  for at, line in source.lines {
    invariant trace.steps.size == at and trace.tuning.is_over(ratios.factors)
    invariant every done, step in trace.steps { step.sings(source.lines[done], ratios) }
    invariant at == 0
      or (Chord.parse(source.lines[at - 1], ratios) returns last
        and every part in last.parts { trace.tuning.pitches.has(part.note.key()) })

    if is_key_line(line) {
      trace.change_key(line, ratios)
      continue
    }

    chord = Chord.parse(line, ratios)
    trace.sing(line, chord, ratios) catch NotSounding { note } {
      fail line.mistake(
        if trace.last_root is none {
          "{note} can't be held into the first chord"
        } else {
          "{note} is held, but the chord before doesn't have it"
        }
      )
    }

    // The new step is tuned from the one before, so the lemmas about one chord apply to it.
    spec step = trace.steps[at]
    prove step.is_tuned() and step.before.can_hold(chord)
    prove identical(step.after, step.before.next(chord, step.free_root)) by {
      unfold step.is_tuned()
    }

    proof next_keeps_factors(step.before, chord, step.free_root, step.after, ratios.factors)
    proof flagged_exactly_when_pitches_disagree(step.before, chord, step.conflicts, ratios.factors)
  }

  if source.unreadable is some(mistake) { fail mistake }
  trace
}

// The line isn't a chord, or it holds a note that the line before doesn't have.
spec fn has_mistake(lines: [Line], at: Int, ratios: RatioTable) -> Bool {
  require 0 <= at < lines.size

  if Chord.parse(lines[at], ratios) returns chord {
    any part in chord.parts {
      part.is_held
        and (at == 0
          or (Chord.parse(lines[at - 1], ratios) returns last
            and every other in last.parts { other.note.key() != part.note.key() }))
    }
  } else {
    true
  }
}

fn headings(is_in_key: Bool) -> List<Text> {
  if is_in_key {
    ["line", "label", "root", "drift", "slip", "key", "key drift", "tuned from"]
  } else {
    ["line", "label", "root", "drift", "slip", "tuned from"]
  }
}

fn Trace.change_key(edit self, line: Line, ratios: RatioTable) {
  key = Key.set_by(line, @key, ratios)
  if @key is none {
    if @last_root is not none {
      fail line.mistake("the first key line has to come before the first chord")
    }

    @rows[0] = headings(is_in_key: true)
  }

  @key = key
}

fn Trace.sing(edit self, line: Line, chord: Chord, ratios: RatioTable) {
  claim succeeds == (old @tuning).can_hold(chord)
  claim if succeeds {
    @steps.last() is some(step)
      and identical(@steps, old @steps + [step])
      and step.line == line.number
      and identical(step.chord, chord)
      and identical(step.before, old @tuning)
  }

  // With nothing held, the root is pure above the keynote. With no key, the drift stays as it was.
  free_root = if @key is some(key) {
    key.pure_pitch(line, chord.root, ratios)
  } else {
    copy @tuning.root
  }

  conflicts = find_conflicts(@tuning, chord)
  tuning = @tuning.next(chord, free_root)

  // If a held note puts the root anywhere else, the keynote moves with it.
  if edit @key is some(key)
      and chord.first_held() is some(part)
      and not tuning.root.is_same(free_root) {
    shift = tuning.root.minus(free_root)
    key.pitch = key.pitch.plus(shift)
    @moves.push(Move { line: line.number, note: part.note, shift })
  }

  source = match chord.first_held() {
    some(part) => "held {part.note}"
    none if @key is not none => "the key"
    none => if @last_root is none { "the piano" } else { "nothing held" }
  }

  var row: List<Text> = [
    "{line.number}",
    chord.label,
    chord.root.text(),
    cents.signed(tuning.root),
    @slip(chord.root, tuning.root).map(slip => cents.signed(slip)) else "",
    source,
  ]
  if @key is some(key) {
    row.insert(5, key.note.text())
    row.insert(6, cents.signed(key.pitch))
  }

  if not conflicts.is_empty() {
    row.push("CONFLICT")
    @flagged_chords += 1
  }

  for conflict in conflicts {
    @conflict_lines.add("line {line.number}: {describe(conflict, chord)}\n")
  }

  @steps = proof_only(
    @steps
      + [Step { line: line.number, chord, before: @tuning, free_root, after: tuning, conflicts }]
  )
  @rows.push(row)
  @last_key = @key
  @last_root = chord.root
  @latest_drifts[chord.root.key()] = tuning.root
  @tuning = tuning
}

// How far the root has moved since the last chord on it. Part of a drift is just that pure
// intervals aren't the piano's, and comes back by itself. A slip is pitch that was lost or gained.
fn Trace.slip(self, root: Note, drift: Offset) -> Offset? {
  claim match latest_drift(@steps, root.key()) {
    some(earlier) => result is some(slip) and every factor: Factor {
      slip.power(factor) == drift.power(factor) - earlier.power(factor)
    }
    none => result is none
  }

  drift.minus(try @latest_drifts.get(root.key()))
}

fn describe(conflict: Conflict, chord: Chord) -> Text {
  (first, second) = (chord.parts[conflict.first.at].note, chord.parts[conflict.second.at].note)
  "held {first} and {second} disagree by {cents.gap(conflict.gap)}. "
    + "{first} puts the root at {cents.signed(conflict.first.root)}, "
    + "{second} at {cents.signed(conflict.second.root)}."
}

fn total_of(moves: [Move]) -> Offset {
  var total = Offset.zero()
  for move in moves { total = total.plus(move.shift) }
  total
}

fn list_moves(moves: [Move]) -> Text {
  if moves.is_empty() { return "No held note moves the key.\n" }

  var list = "Held notes move the key in {moves.size.with_noun("chord", "chords")}, "
    + "by {cents.signed(total_of(moves))} cents in all:\n"
  for Move { line, note, shift } in moves {
    verb = if shift.is_flat() { "lowers" } else { "raises" }
    list.add("line {line}: held {note} {verb} the key by {cents.gap(shift)}.\n")
  }

  list
}

fn Trace.report(self) -> Text {
  claim fails == @steps.is_empty()

  last_root = @last_root else fail NoChords {}
  var alignments: List<unicode.Align> = [:right, :left, :left, :right, :right]
  if @last_key is not none { alignments += [:left, :right] }
  var report = unicode.format_table(@rows, alignments)
  report.add("\nThe last root, {last_root}, is {cents.against_piano(@tuning.root)}.\n")
  if @last_key is some(key) {
    report.add("The key, {key.note}, is {cents.against_piano(key.pitch)}.\n\n")
    report.add(list_moves(@moves))
  }

  if @flagged_chords > 0 {
    report.add("\nHeld notes conflict in {@flagged_chords.with_noun("chord", "chords")}:\n")
    report.add(@conflict_lines)
  }

  report
}
