// Finds held notes that demand different tunings of their new chord.
part proofs/conflicts

import ./chord { Chord, Part }
import ./distance { Distance, same_as_either }
import ./factors { Factor, are_coprime }
import ./notation { Note }
import ./offset { Offset, distances_balance, same_exactly_when_equal, subtracts }
import ./tuning { Tuning }

// A held note, its position among the chord's parts, and the root at which it would be pure.
pub data Demand { note: Note, at: Size, root: Offset }

pub data Conflict { first: Demand, second: Demand, gap: Offset }

// Returns each pair of the chord's held notes that disagree. `before` is the chord before it.
pub fn find_conflicts(before: Tuning, chord: Chord) -> List<Conflict> {
  claim if fails { not before.can_hold(chord) }

  // Every pair that disagrees is named.
  claim if succeeds {
    every second in 0..chord.parts.size {
      every first in 0..second { is_covered(result, before, chord, first, second) }
    }
  }

  // No other pair is, and each gap is exact.
  claim if succeeds {
    every conflict in result { is_real(conflict, before, chord) }
  }

  var conflicts = List<Conflict>()
  for second in 0..chord.parts.size {
    for first in 0..second {
      invariant every later in 0..second {
        every earlier in 0..later { is_covered(conflicts, before, chord, earlier, later) }
      }

      if conflict_between(before, chord, first, second) is some(conflict) {
        conflicts.push(conflict)
      }
    }
  }

  conflicts
}

fn conflict_between(before: Tuning, chord: Chord, first: Size, second: Size) -> Conflict? {
  require first < second < chord.parts.size
  claim if fails { not before.can_hold(chord) }
  claim if succeeds {
    match result {
      some(conflict) => conflict.first.at == first
        and conflict.second.at == second
        and is_real(conflict, before, chord)
      none => not disagree(before, chord.parts[first], chord.parts[second])
    }
  }

  if not (chord.parts[first].is_held and chord.parts[second].is_held) { return none }
  first_root = before.root_demanded_by(chord.parts[first])
  second_root = before.root_demanded_by(chord.parts[second])
  if first_root.is_same(second_root) { return none }
  Conflict {
    gap: first_root.minus(second_root),
    first: Demand { note: chord.parts[first].note, at: first, root: first_root },
    second: Demand { note: chord.parts[second].note, at: second, root: second_root },
  }
}

// How much further apart two parts already sound than the new chord needs, in powers of `factor`.
spec fn misfit(before: Tuning, first: Part, second: Part, factor: Factor) -> Int {
  sounding = (before.pitches.get(first.note.piano_key())?.power(factor) else 0)
    - (before.pitches.get(second.note.piano_key())?.power(factor) else 0)
  sounding - (first.pure.power(factor) - second.pure.power(factor))
}

spec fn disagree(before: Tuning, first: Part, second: Part) -> Bool {
  first.is_held
    and second.is_held
    and any factor: Factor { misfit(before, first, second, factor) != 0 }
}

// If the parts at these positions disagree, one of the conflicts names them.
spec fn is_covered(
  conflicts: [Conflict],
  before: Tuning,
  chord: Chord,
  first: Int,
  second: Int,
) -> Bool {
  if 0 <= first < second < chord.parts.size
      and disagree(before, chord.parts[first], chord.parts[second]) {
    any conflict in conflicts { conflict.first.at == first and conflict.second.at == second }
  } else {
    true
  }
}

spec fn is_real(conflict: Conflict, before: Tuning, chord: Chord) -> Bool {
  if not (conflict.first.at < conflict.second.at < chord.parts.size) { return false }
  (first, second) = (chord.parts[conflict.first.at], chord.parts[conflict.second.at])
  disagree(before, first, second)
    and conflict.first.note == first.note
    and conflict.second.note == second.note
    and before.is_pure(first, conflict.first.root)
    and before.is_pure(second, conflict.second.root)
    and every factor: Factor {
      conflict.gap.power(factor) == misfit(before, first, second, factor)
    }
}

// Promise: a chord is flagged exactly when one of its notes is out of tune (README.md, and behind
// rule 4 in NOTES.md). find_conflicts only compares the held notes, and this ties that to the chord
// as it's sung. Nothing calls it, as it's the last step of that proof.
pub proof fn flagged_exactly_when_impure(
  before: Tuning,
  chord: Chord,
  free_root: Offset,
  after: Tuning,
  conflicts: [Conflict],
) {
  require before.can_hold(chord)
  require identical(after, before.next(chord, free_root))
  require identical(conflicts, find_conflicts(before, chord))

  claim conflicts.is_empty() == every part in chord.parts { after.is_pure(part, after.root) }
}

// Where a held part puts the root, as a pitch and not as powers.
spec fn demanded_root(before: Tuning, part: Part, factors: [Factor]) -> Distance {
  pitch = before.pitches.get(part.note.piano_key()) else return Distance.zero()
  pitch.distance(factors).minus(part.pure.distance(factors))
}

pub spec fn pitches_disagree(before: Tuning, first: Part, second: Part, factors: [Factor]) -> Bool {
  first.is_held
    and second.is_held
    and not demanded_root(before, first, factors).is_same(demanded_root(before, second, factors))
}

// The conflicts name just those pairs whose pitches disagree, with the distance between them.
pub spec fn are_true_to_pitch(
  conflicts: [Conflict],
  before: Tuning,
  chord: Chord,
  factors: [Factor],
) -> Bool {
  opaque
  (every second in 0..chord.parts.size {
    every first in 0..second {
      if pitches_disagree(before, chord.parts[first], chord.parts[second], factors) {
        any conflict in conflicts { conflict.first.at == first and conflict.second.at == second }
      }
    }
  }) and every conflict in conflicts { is_true_to_pitch(conflict, before, chord, factors) }
}

spec fn is_true_to_pitch(
  conflict: Conflict,
  before: Tuning,
  chord: Chord,
  factors: [Factor],
) -> Bool {
  if not (conflict.first.at < conflict.second.at < chord.parts.size) { return false }
  (first, second) = (chord.parts[conflict.first.at], chord.parts[conflict.second.at])
  gap = demanded_root(before, first, factors).minus(demanded_root(before, second, factors))
  pitches_disagree(before, first, second, factors) and conflict.gap.distance(factors).is_same(gap)
}

// Held notes that agree are never flagged, however their pitches were reached, and those that
// disagree always are, however slightly.
pub proof fn flagged_exactly_when_pitches_disagree(
  before: Tuning,
  chord: Chord,
  conflicts: [Conflict],
  factors: [Factor],
) {
  require before.can_hold(chord), identical(conflicts, find_conflicts(before, chord))
  require are_coprime(factors), before.is_over(factors), chord.is_over(factors)
  claim are_true_to_pitch(conflicts, before, chord, factors)

  prove every conflict in conflicts { is_true_to_pitch(conflict, before, chord, factors) } by {
    real_conflict_is_heard(conflict, before, chord, factors)
  }

  prove every second in 0..chord.parts.size {
    every first in 0..second {
      if pitches_disagree(before, chord.parts[first], chord.parts[second], factors) {
        disagree(before, chord.parts[first], chord.parts[second])
      }
    }
  } by {
    agreement_is_heard(before, chord.parts[first], chord.parts[second], factors)
  }
}
