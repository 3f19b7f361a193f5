// Why following a piece one line at a time gives what Trace.of claims of the whole piece.
part of trace

// All that has to be known about the lines so far, to go on to the next.
spec fn Trace.has_followed(self, lines: [Line], ratios: RatioTable) -> Bool {
  opaque
  are_sung(lines, @steps, ratios)
    and is_key_after(@choir.key(), lines, @steps, ratios)
    and are_keynotes_after(@choir, lines, @steps, ratios)
    and @steps.is_empty() != has_chord(lines)
    and @choir.is_after_piano == ends_after_piano(lines)
    and @is_over(ratios.factors)
    and every piano_key: PianoKey {
      if is_sounding(piano_key, lines, ratios) { @choir.tuning.pitches.has(piano_key) }
    }
}

// The keynotes are those that a key line can return to, each at the pitch that it would then have.
spec fn are_keynotes_after(choir: Choir, lines: [Line], steps: [Step], ratios: RatioTable) -> Bool {
  every keynote: PianoKey {
    choir.knows(keynote) == can_return_to(keynote, lines)
      and (keynote_after(lines) is not none or not choir.knows(keynote))
      and every factor: Factor {
        power =
          place_from_key_lines(lines, keynote, ratios, factor) + shift_since_piano(steps, factor)
        (if choir.knows(keynote) { choir.keynote_power(keynote, factor) == power })
          and (power == 0 or (ratios.factors.has(factor) and keynote_after(lines) is not none))
      }
  }
}

spec fn Trace.is_over(self, factors: [Factor]) -> Bool {
  @choir.tuning.is_over(factors)
    and if @choir.key() is some(key) { key.pitch.is_over(factors) } else { true }
}

// The choir has each key that it has sung in since the latest piano line, changed by the moves
// after it.
spec fn remembers_keys(choir: Choir, steps: [Step]) -> Bool {
  if choir.key() is none {
    return every step in steps { step.key is none }
  }

  every keynote: PianoKey, factor: Factor {
    if not choir.is_after_piano and pitch_on_return(steps, keynote, factor) is some(power) {
      choir.keynote_power(keynote, factor) == power
    }
  }
}

// Key lines.

spec fn Trace.can_change_key(self, line: Line, ratios: RatioTable) -> Bool {
  note = keynote_on(line) else return false
  key = @choir.key() else return @steps.is_empty()
  @choir.knows(note.piano_key()) or ratios.offset_of(Interval.between(key.note, note)) is not none
}

spec fn Trace.has_changed_key(self, before: Trace, line: Line, ratios: RatioTable) -> Bool {
  identical(@steps, before.steps)
    and identical(@choir.tuning, before.choir.tuning)
    and @choir.is_after_piano == before.choir.is_after_piano
    and @choir.key() is some(to)
    and keynote_on(line) == to.note
    and (every keynote: PianoKey {
      @choir.knows(keynote) == (keynote == to.note.piano_key() or before.choir.knows(keynote))
        and every factor: Factor {
          @choir.keynote_power(keynote, factor)
            == if keynote == to.note.piano_key() {
              to.pitch.power(factor)
            } else {
              before.choir.keynote_power(keynote, factor)
            }
        }
    })
    and match before.choir.key() {
      some(_) if before.choir.knows(to.note.piano_key()) => every factor: Factor {
        before.choir.keynote_power(to.note.piano_key(), factor) == to.pitch.power(factor)
      }
      some(from) => from.is_pure(to.note, to.pitch, ratios)
      none => every factor: Factor { to.pitch.power(factor) == 0 }
    }
}

proof fn key_line_is_followed(
  before: Trace,
  after: Trace,
  earlier: [Line],
  line: Line,
  ratios: RatioTable,
) {
  require before.has_followed(earlier, ratios), kind_of(line) is :key
  require before.can_change_key(line, ratios), after.has_changed_key(before, line, ratios)
  claim after.has_followed(earlier + [line], ratios)

  lines = earlier + [line]
  prove lines[..lines.size - 1] == earlier
  prove before.choir.key()?.note == keynote_after(earlier)
  prove not is_wrong_key_line(earlier, line, ratios)
  prove are_sung(lines, after.steps, ratios)
  prove is_key_after(after.choir.key(), lines, after.steps, ratios)
  prove every piano_key: PianoKey {
    is_sounding(piano_key, lines, ratios) == is_sounding(piano_key, earlier, ratios)
  }
}

// Piano lines.

spec fn Trace.has_heard_piano(self, before: Trace) -> Bool {
  identical(@steps, before.steps)
    and identical(@choir.tuning, before.choir.tuning)
    and @choir.is_after_piano
    and identical(@choir.key(), before.choir.key())
    and identical(@choir.keynotes, before.choir.keynotes)
}

// The prover can do without this, but it shows a reader the third way that the loop goes on.
proof fn piano_line_is_followed(
  before: Trace,
  after: Trace,
  earlier: [Line],
  line: Line,
  ratios: RatioTable,
) {
  require before.has_followed(earlier, ratios), kind_of(line) is :piano
  require line.text == "piano", after.has_heard_piano(before)
  claim after.has_followed(earlier + [line], ratios)
}

// Chords.

spec fn Trace.can_sing(self, chord: Chord, ratios: RatioTable) -> Bool {
  if @choir.is_after_piano and chord.first_held() is not none { return false }
  @choir.tuning.can_hold(chord) and match @choir.key() {
    some(key) => ratios.offset_of(Interval.between(key.note, chord.root)) is not none
    none => true
  }
}

spec fn Trace.has_sung(self, before: Trace, line: Line, chord: Chord, ratios: RatioTable) -> Bool {
  @steps.last() is some(step)
    and identical(@steps, before.steps + [step])
    and step.line == line.number
    and identical(step.chord, chord)
    and step.is_after_piano == before.choir.is_after_piano
    and not @choir.is_after_piano
    and identical(step.before, before.choir.tuning)
    and identical(step.key, @choir.key())
    and step.follows_key(before.choir.key(), ratios)
    and step.carries(before.choir, @choir)
    and step.after.is_over(ratios.factors)
    and step.free_root.is_over(ratios.factors)
    and are_true_to_pitch(step.conflicts, step.before, step.chord, ratios.factors)
    and every part in chord.parts { step.after.pitches.has(part.note.piano_key()) }
}

// The root is pure above the key. That's the key `before`, or the piano's, moved as far as the
// root.
spec fn Step.follows_key(self, before: Key?, ratios: RatioTable) -> Bool {
  from = before else return @key is none and @move is none
  @key is some(to)
    and to.is_pure(@chord.root, @after.root, ratios)
    and to.note == from.note
    and (@move is none)
      == (every factor: Factor { @after.root.power(factor) == @free_root.power(factor) })
    and every factor: Factor {
      to.pitch.power(factor) - (if @is_after_piano { 0 } else { from.pitch.power(factor) })
        == @after.root.power(factor) - @free_root.power(factor)
    }
}

// The step's move takes every keynote with it. After a piano line, only the step's own is left.
spec fn Step.carries(self, before: Choir, after: Choir) -> Bool {
  every keynote: PianoKey {
    if @is_after_piano and @key is some(key) {
      after.knows(keynote) == (keynote == key.note.piano_key())
        and every factor: Factor { (after.keynote_power(keynote, factor) else 0) == 0 }
    } else {
      after.knows(keynote) == before.knows(keynote) and every factor: Factor {
        if before.keynote_power(keynote, factor) is some(power) {
          after.keynote_power(keynote, factor) == power + (@move?.shift.power(factor) else 0)
        }
      }
    }
  }
}

// A choir that remembers its keys, and moves them all alike, comes back to each as it should.
proof fn keys_still_come_back(step: Step, before: Choir, after: Choir, steps: [Step]) {
  require keys_come_back(steps), remembers_keys(before, steps), step.carries(before, after)
  require step.is_after_piano == before.is_after_piano, identical(step.key, after.key())
  require (step.key is none) == (before.key() is none)
  claim keys_come_back(steps + [step]) and remembers_keys(after, steps + [step])
}

proof fn chord_is_followed(
  before: Trace,
  after: Trace,
  earlier: [Line],
  line: Line,
  chord: Chord,
  ratios: RatioTable,
) {
  require before.has_followed(earlier, ratios), kind_of(line) is :chord
  require Chord.parse(line, ratios) returns parsed and identical(chord, parsed)
  require before.can_sing(chord, ratios), after.has_sung(before, line, chord, ratios)
  claim after.has_followed(earlier + [line], ratios)

  (lines, step) = (earlier + [line], after.steps[before.steps.size])
  step_is_sung(step, before.choir.key(), line, ratios)
  key_is_moved(step, before.choir.key(), before.steps, earlier, line, ratios)
  keynotes_are_moved(step, before.choir, after.choir, before.steps, earlier, line, ratios)
}

// Comparing the two roots' powers is as good as comparing their pitches.
proof fn step_is_sung(step: Step, before: Key?, line: Line, ratios: RatioTable) {
  require step.is_tuned(), step.follows_key(before, ratios), step.line == line.number
  require Chord.parse(line, ratios) returns chord and identical(step.chord, chord)
  require step.after.is_over(ratios.factors), step.free_root.is_over(ratios.factors)
  require are_true_to_pitch(step.conflicts, step.before, step.chord, ratios.factors)
  require if before is some(key) { key.pitch.is_over(ratios.factors) }
  claim step.sings(line, ratios) and step.keeps_to_key(ratios)
  claim if step.key is some(key) { key.pitch.is_over(ratios.factors) }

  same_exactly_when_equal(step.after.root, step.free_root, ratios.factors)
}

// A chord changes the keynote by just the move that's listed for it, if any is.
proof fn key_is_moved(
  step: Step,
  before: Key?,
  steps: [Step],
  earlier: [Line],
  line: Line,
  ratios: RatioTable,
) {
  require step.is_tuned(), step.follows_key(before, ratios)
  require kind_of(line) is :chord
  require is_key_after(before, earlier, steps, ratios)
  require step.is_after_piano == ends_after_piano(earlier)
  claim is_key_after(step.key, earlier + [line], steps + [step], ratios)
}

// It changes every other keynote by as much.
proof fn keynotes_are_moved(
  step: Step,
  before: Choir,
  after: Choir,
  steps: [Step],
  earlier: [Line],
  line: Line,
  ratios: RatioTable,
) {
  require step.carries(before, after), step.heeds_piano()
  require kind_of(line) is :chord
  require are_keynotes_after(before, earlier, steps, ratios)
  require step.is_after_piano == ends_after_piano(earlier), step.key?.note == keynote_after(earlier)
  require if step.move is some(move) { step.key is not none and move.shift.is_over(ratios.factors) }
  claim are_keynotes_after(after, earlier + [line], steps + [step], ratios)
}

// Mistakes.

proof fn refusal_is_a_mistake(trace: Trace, earlier: [Line], line: Line, ratios: RatioTable) {
  require trace.has_followed(earlier, ratios)
  claim has_mistake(earlier, line, ratios)
    or if kind_of(line) is :key {
      trace.can_change_key(line, ratios)
    } else if kind_of(line) is :piano {
      line.text == "piano"
    } else {
      Chord.parse(line, ratios) returns chord and trace.can_sing(chord, ratios)
    }
}
