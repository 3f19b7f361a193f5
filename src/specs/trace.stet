// The words that the claims in trace.stet use. None of this runs.
part of trace

// One chord.

// One chord as it was sung. Only the claims keep these.
pub spec data Step {
  line: Int,
  chord: Chord,
  is_after_piano: Bool,
  before: Tuning,
  free_root: Offset,
  after: Tuning,
  slip: Offset?,
  conflicts: List<Conflict>,
  key: Key?,  // once the chord is tuned
  move: Move?,
}

spec fn Step.is_tuned(self) -> Bool {
  opaque
  @before.next(@chord, @free_root) returns after
    and identical(@after, after)
    and find_conflicts(@before, @chord) returns conflicts
    and identical(@conflicts, conflicts)
    and (@key is not none
      or if @is_after_piano {
        every factor: Factor { @free_root.power(factor) == 0 }
      } else {
        identical(@free_root, @before.root)
      })
    and if @move is some(move) { @accounts_for(move) } else { true }
}

// The move names the note that tuned the chord, and how far that took the root from its place.
spec fn Step.accounts_for(self, move: Move) -> Bool {
  move.line == @line
    and @chord.first_held() is some(part)
    and move.note == part.note
    and every factor: Factor {
      move.shift.power(factor) == @after.root.power(factor) - @free_root.power(factor)
    }
}

// After a piano line nothing is held, and the keynote, or with no key the root, is the piano's.
spec fn Step.heeds_piano(self) -> Bool {
  if not @is_after_piano { return true }
  @move is none
    and (every part in @chord.parts { not part.is_held })
    and every factor: Factor { (@key?.pitch else @after.root).power(factor) == 0 }
}

spec fn Step.is_shown_by(self, row: [Text]) -> Bool {
  opaque
  width = if @key is none { 6 } else { 8 }
  row.size >= width
    and row[0] == signed_decimal(@line)
    and row[1] == @chord.label
    and row[2] == @chord.root.text()
    and row[3] == cents.signed(@after.root)
    and @after.sounds_root_of(@chord)
    and (if @key is some(key) {
      row[5] == key.note.text() and row[6] == cents.signed(key.pitch)
    } else {
      true
    })
    and if @conflicts.is_empty() {
      row.size == width
    } else {
      row.size == width + 1 and row[width] == "CONFLICT"
    }
}

// The step is that of the chord on this line, and its conflicts are those that a listener hears.
spec fn Step.sings(self, line: Line, ratios: RatioTable) -> Bool {
  opaque
  @line == line.number
    and Chord.parse(line, ratios) returns chord
    and identical(@chord, chord)
    and are_true_to_pitch(@conflicts, @before, @chord, ratios.factors)
}

// The root is pure above the keynote, and there's a move exactly when a listener would hear one.
spec fn Step.keeps_to_key(self, ratios: RatioTable) -> Bool {
  opaque
  key = @key else return @move is none
  key.is_pure(@chord.root, @after.root, ratios)
    and (@move is none)
      == @after.root.distance(ratios.factors).is_same(@free_root.distance(ratios.factors))
}

// The chords so far.

spec fn ends_at(steps: [Step], tuning: Tuning) -> Bool {
  match steps.last() {
    some(last) => identical(tuning, last.after)
    none => tuning.pitches.is_empty() and every factor: Factor { tuning.root.power(factor) == 0 }
  }
}

spec fn latest_drift(steps: [Step], piano_key: PianoKey) -> Offset? {
  last = try steps.last()
  if last.chord.root.piano_key() == piano_key {
    last.after.root
  } else if last.is_after_piano {
    none
  } else {
    latest_drift(steps[..steps.size - 1], piano_key)
  }
}

// The slip is how far the root is from its latest drift in the earlier steps, if it has one.
spec fn Step.has_slip_since(self, earlier: [Step]) -> Bool {
  match latest_drift(earlier, @chord.root.piano_key()) {
    some(drift) if not @is_after_piano => @slip is some(slip) and every factor: Factor {
      slip.power(factor) == @after.root.power(factor) - drift.power(factor)
    }
    else => @slip is none
  }
}

spec fn moves_in(steps: [Step]) -> [Move] {
  last = steps.last() else return []
  earlier = moves_in(steps[..steps.size - 1])
  if last.move is some(move) { earlier + [move] } else { earlier }
}

// The flagged chords are just the steps that have conflicts, in order.
spec fn are_flagged(flagged: [FlaggedChord], steps: [Step]) -> Bool {
  step = steps.last() else return flagged.is_empty()
  earlier = steps[..steps.size - 1]
  if step.conflicts.is_empty() { return are_flagged(flagged, earlier) }
  flagged.last() is some(chord)
    and chord.line == step.line
    and identical(chord.conflicts, step.conflicts)
    and are_flagged(flagged[..flagged.size - 1], earlier)
}

// How far these steps' moves take the keynote, from the latest that's after a piano line.
spec fn shift_since_piano(steps: [Step], factor: Factor) -> Int {
  last = steps.last() else return 0
  earlier = if last.is_after_piano { 0 } else { shift_since_piano(steps[..steps.size - 1], factor) }
  earlier + (last.move?.shift.power(factor) else 0)
}

// Until the piano gives the pitch again, a key differs from its earlier pitch by exactly the moves
// in between.
spec fn keys_come_back(steps: [Step]) -> Bool {
  last = steps.last() else return true
  earlier = steps[..steps.size - 1]
  keys_come_back(earlier) and every factor: Factor {
    if not last.is_after_piano
        and last.key is some(key)
        and pitch_on_return(earlier, key.note.piano_key(), factor) is some(power) {
      key.pitch.power(factor) == power + (last.move?.shift.power(factor) else 0)
    }
  }
}

// The pitch of this keynote at its latest chord since the piano, changed by the moves after that.
spec fn pitch_on_return(steps: [Step], keynote: PianoKey, factor: Factor) -> Int? {
  last = try steps.last()
  if last.key is some(key) and key.note.piano_key() == keynote { return key.pitch.power(factor) }
  if last.is_after_piano { return none }
  earlier = try pitch_on_return(steps[..steps.size - 1], keynote, factor)
  earlier + (last.move?.shift.power(factor) else 0)
}

// The chords against the lines of the piece.

// The keynote is exactly the one that the piano last gave, changed by the key lines and moves
// since.
spec fn is_key_after(key: Key?, lines: [Line], steps: [Step], ratios: RatioTable) -> Bool {
  Key { note, pitch } = key else return keynote_after(lines) is none
  keynote_after(lines) == note and every factor: Factor {
    pitch.power(factor)
      == place_from_key_lines(lines, note.piano_key(), ratios, factor)
        + shift_since_piano(steps, factor)
  }
}

// Each line is a sound key line or piano line, or else has the next step, which is in the key as it
// then stands.
spec fn are_sung(lines: [Line], steps: [Step], ratios: RatioTable) -> Bool {
  line = lines.last() else return steps.is_empty()
  earlier = lines[..lines.size - 1]
  match kind_of(line) {
    :chord => steps.last() is some(step)
      and step.sings(line, ratios)
      and step.is_after_piano == ends_after_piano(earlier)
      and step.keeps_to_key(ratios)
      and is_key_after(step.key, lines, steps, ratios)
      and are_sung(earlier, steps[..steps.size - 1], ratios)
    :key => not is_wrong_key_line(earlier, line, ratios) and are_sung(earlier, steps, ratios)
    :piano => line.text == "piano" and are_sung(earlier, steps, ratios)
  }
}

// Mistakes.

// The last chord among these lines has a note on this piano key.
spec fn is_sounding(piano_key: PianoKey, lines: [Line], ratios: RatioTable) -> Bool {
  last = lines.last() else return false
  if kind_of(last) is not :chord {
    return is_sounding(piano_key, lines[..lines.size - 1], ratios)
  }

  Chord.parse(last, ratios) returns chord
    and any part in chord.parts { part.note.piano_key() == piano_key }
}

spec fn has_mistake_on(number: Int, lines: [Line], ratios: RatioTable) -> Bool {
  opaque
  any at, line in lines {
    line.number == number and has_mistake(lines[..at], line, ratios)
  }
}

spec fn has_mistake(earlier: [Line], line: Line, ratios: RatioTable) -> Bool {
  match kind_of(line) {
    :chord => is_wrong_chord(earlier, line, ratios)
    :key => is_wrong_key_line(earlier, line, ratios)
    :piano => line.text != "piano"
  }
}

// The chord is miswritten, the table can't place its root in the key, or it holds a note across a
// piano line or that the chord before doesn't have.
spec fn is_wrong_chord(earlier: [Line], line: Line, ratios: RatioTable) -> Bool {
  if Chord.parse(line, ratios) returns chord {
    (keynote_after(earlier) is some(keynote)
        and ratios.offset_of(Interval.between(keynote, chord.root)) is none)
      or any part in chord.parts {
        part.is_held
          and (ends_after_piano(earlier) or not is_sounding(part.note.piano_key(), earlier, ratios))
      }
  } else {
    true
  }
}
