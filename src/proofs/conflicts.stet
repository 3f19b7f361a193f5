// Lemmas that take the claims in conflicts.stet from powers to pitches.
part of conflicts

proof fn real_conflict_is_heard(
  conflict: Conflict,
  before: Tuning,
  chord: Chord,
  factors: [Factor],
) {
  require is_real(conflict, before, chord)
  require are_coprime(factors), before.is_over(factors), chord.is_over(factors)
  claim is_true_to_pitch(conflict, before, chord, factors)

  (first, second) = (chord.parts[conflict.first.at], chord.parts[conflict.second.at])
  (first_root, second_root) = (conflict.first.root, conflict.second.root)
  (first_demand, second_demand) =
    (demanded_root(before, first, factors), demanded_root(before, second, factors))

  // Each root stands for its note's demand. Their powers differ, and so their pitches do.
  root_is_demanded(before, first, first_root, factors)
  root_is_demanded(before, second, second_root, factors)
  same_exactly_when_equal(first_root, second_root, factors)
  same_as_either(second_root.distance(factors), second_demand, first_root.distance(factors))
  same_as_either(first_root.distance(factors), first_demand, second_demand)
  subtracts(first_root, second_root, conflict.gap, first_demand, second_demand, factors)
}

proof fn root_is_demanded(before: Tuning, part: Part, root: Offset, factors: [Factor]) {
  require before.is_pure(part, root), before.is_over(factors), part.pure.is_over(factors)
  claim root.is_over(factors)
    and root.distance(factors).is_same(demanded_root(before, part, factors))

  pitch = before.pitches[part.note.piano_key()]
  subtracts(pitch, part.pure, root, pitch.distance(factors), part.pure.distance(factors), factors)
}

proof fn agreement_is_heard(before: Tuning, first: Part, second: Part, factors: [Factor]) {
  require not first.is_held or before.pitches.has(first.note.piano_key())
  require not second.is_held or before.pitches.has(second.note.piano_key())
  claim disagree(before, first, second) or not pitches_disagree(before, first, second, factors)

  if first.is_held and second.is_held and not disagree(before, first, second) {
    (first_pitch, second_pitch) =
      (before.pitches[first.note.piano_key()], before.pitches[second.note.piano_key()])

    distances_balance(first_pitch, second.pure, second_pitch, first.pure, factors)
  }
}
