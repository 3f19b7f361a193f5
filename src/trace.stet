// Takes the choir through a piece, a line at a time, and keeps the record that the report is made
// from. The claims here are the program's main promises, and specs/trace defines their words.
part specs/trace, proofs/trace

import ./cents
import ./choir { Choir, Move }
import ./chord { Chord }
import ./conflicts {
  Conflict, are_true_to_pitch, find_conflicts, flagged_exactly_when_pitches_disagree,
}
import ./factors { Factor }
import ./key { Key, can_return_to, place_from_key_lines, is_wrong_key_line }
import ./notation { Interval, Note, PianoKey }
import ./offset { Offset, same_exactly_when_equal }
import ./piece { ends_after_piano, has_chord, keynote_after, keynote_on, kind_of }
import ./ratios { RatioTable }
import ./row { Row, Table }
import ./source { Line, Mistake, Source }
import ./tuning { NotSounding, Tuning, next_keeps_factors }

pub fn Trace.of(source: Source, ratios: RatioTable) -> Trace {
  // Every chord is sung and every key line and piano line is applied, once and in order.
  claim if succeeds {
    source.unreadable is none and are_sung(source.lines, result.steps, ratios)
  }

  // A piece is only refused for a mistake, which is given with its line.
  claim if fails Mistake(mistake) {
    source.unreadable == mistake or has_mistake_on(mistake.line, source.lines, ratios)
  }

  var trace = Trace { choir: Choir.new(), table: Table.new() }
  for at, line in source.lines {
    invariant trace.has_followed(source.lines[..at], ratios)

    spec earlier = source.lines[..at]
    spec before = trace
    prove source.lines[..at + 1] == earlier + [line]
    proof refusal_is_a_mistake(before, earlier, line, ratios)
    prove if has_mistake(earlier, line, ratios) {
      has_mistake_on(line.number, source.lines, ratios)
    }

    match kind_of(line) {
      :chord => {
        chord = Chord.parse(line, ratios)
        trace.sing(line, chord, ratios)
        proof chord_is_followed(before, trace, earlier, line, chord, ratios)
      }
      :key => {
        trace.change_key(line, ratios)
        proof key_line_is_followed(before, trace, earlier, line, ratios)
      }
      :piano => {
        trace.hear_piano(line)
        proof piano_line_is_followed(before, trace, earlier, line, ratios)
      }
    }
  }

  if source.unreadable is some(mistake) { fail mistake }
  trace
}

pub type Trace {
  pub readonly choir: Choir,
  pub readonly table: Table,
  pub readonly last_root: Note? = none,
  pub readonly last_key: Key? = none,  // as the last chord left it, before any later key lines
  pub readonly moves: List<Move> = [],
  pub readonly flagged: List<FlaggedChord> = [],
  pub readonly steps: ProofOnly<List<Step>> = proof_only([]),
}
  // Each chord is tuned from the one just before it, and the first from the piano.
  claim every at, step in @steps { step.is_tuned() and ends_at(@steps[..at], step.before) }
  claim ends_at(@steps, @choir.tuning)
  claim @last_root == @steps.last()?.chord.root
  claim match @steps.last() {
    some(last) => identical(@last_key, last.key)
    none => @last_key is none
  }

  // Each step's move and conflicts are listed, in order, and there are no others.
  claim identical(@moves, moves_in(@steps))
  claim are_flagged(@flagged, @steps)
  claim @flagged.size == @steps.count(step => not step.conflicts.is_empty())

  // Whatever came before a piano line, no drift outlives it, and no lost pitch counts again.
  claim every step in @steps { step.heeds_piano() }

  // Changing key and coming back neither gains nor loses pitch.
  claim keys_come_back(@steps)
  claim remembers_keys(@choir, @steps)

  // Each step has its own row, which is flagged exactly when that step found a conflict.
  claim @table.rows().size == @steps.size
    and every at, step in @steps { step.is_shown_by(@table.rows()[at]) }

  // Slips are measured from the latest root on each piano key, but never across a piano line.
  claim every at, step in @steps { step.has_slip_since(@steps[..at]) }
  claim every piano_key: PianoKey {
    if @choir.is_after_piano {
      not @choir.latest_drifts.has(piano_key)
    } else {
      identical(@choir.latest_drifts.get(piano_key), latest_drift(@steps, piano_key))
    }
  }

// A chord whose held notes disagree, with each pair that does.
pub data FlaggedChord { line: Int, conflicts: List<Conflict> }

fn Trace.change_key(edit self, line: Line, ratios: RatioTable) {
  claim succeeds == (old self).can_change_key(line, ratios)
  claim if succeeds { @has_changed_key(old self, line, ratios) }
  claim if fails Mistake(mistake) { mistake.line == line.number }

  @choir.change_key(line, ratios)
}

fn Trace.hear_piano(edit self, line: Line) {
  claim succeeds == (line.text == "piano")
  claim if succeeds { @has_heard_piano(old self) }
  claim if fails Mistake(mistake) { mistake.line == line.number }

  @choir.hear_piano(line)
}

fn Trace.sing(edit self, line: Line, chord: Chord, ratios: RatioTable) {
  proved require @is_over(ratios.factors), chord.is_over(ratios.factors)
  claim succeeds == (old self).can_sing(chord, ratios)
  claim if succeeds { @has_sung(old self, line, chord, ratios) }
  claim if fails Mistake(mistake) { mistake.line == line.number }

  spec before = @choir
  outcome = @choir.sing(line, chord, ratios)
  spec step = Step {
    line: line.number,
    chord,
    is_after_piano: before.is_after_piano,
    before: before.tuning,
    free_root: outcome.free_root,
    after: @choir.tuning,
    slip: outcome.slip,
    conflicts: outcome.conflicts,
    key: @choir.key(),
    move: outcome.move,
  }

  prove step.free_root.is_over(ratios.factors)
  proof next_keeps_factors(step.before, chord, step.free_root, step.after, ratios.factors)
  proof flagged_exactly_when_pitches_disagree(step.before, chord, step.conflicts, ratios.factors)
  prove step.follows_key(before.key(), ratios)
  prove step.carries(before, @choir)
  proof keys_still_come_back(step, before, @choir, @steps)

  row = Row {
    line: line.number,
    label: chord.label,
    root: chord.root,
    drift: @choir.tuning.root,
    slip: outcome.slip,
    key: @choir.key(),
    tuned_from: outcome.tuned_from,
    is_flagged: not outcome.conflicts.is_empty(),
  }

  @table.add(row)
  if row.is_flagged {
    @flagged.push(FlaggedChord { line: line.number, conflicts: take outcome.conflicts })
  }

  if take outcome.move is some(move) { @moves.push(move) }
  @last_root = chord.root
  @last_key = @choir.key()
  @steps = proof_only(@steps + [step])
}
