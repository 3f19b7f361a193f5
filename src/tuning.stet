// Tunes each chord from the one before it.
import ./chord { Chord, Part }
import ./factors { Factor }
import ./notation { Note, PianoKey }
import ./offset { Offset, distances_add }

// How far a chord's root and each of its notes are from the piano. Notes go by their piano key, so
// that a G# can be held as an Ab.
pub data Tuning { root: Offset, pitches: Map<PianoKey, Offset> }

// A note is marked as held, but the chord before doesn't have it.
pub data NotSounding { note: Note }

// Before the first chord nothing sounds, and the choir takes its root from the piano.
pub fn Tuning.start() -> Tuning { Tuning { root: Offset.zero(), pitches: Map() } }

// The part is sounding at exactly the table's ratio above `root`.
pub spec fn Tuning.is_pure(self, part: Part, root: Offset) -> Bool {
  @pitches.get(part.note.piano_key()) is some(pitch) and every factor: Factor {
    pitch.power(factor) == root.power(factor) + part.pure.power(factor)
  }
}

// The chord's root is sounding at exactly `root`.
pub spec fn Tuning.sounds_root_of(self, chord: Chord) -> Bool {
  @pitches.get(chord.root.piano_key()) is some(sung)
    and every factor: Factor { sung.power(factor) == @root.power(factor) }
}

// Each note that the next chord holds is sounding.
pub spec fn Tuning.can_hold(self, chord: Chord) -> Bool {
  every part in chord.parts { not part.is_held or @pitches.has(part.note.piano_key()) }
}

pub spec fn Tuning.is_over(self, factors: [Factor]) -> Bool {
  @root.is_over(factors) and every _, pitch in @pitches { pitch.is_over(factors) }
}

fn Tuning.pitch_of(self, note: Note) -> read Offset {
  @pitches.get(note.piano_key()) else fail NotSounding { note }
}

// The tuning of the next chord's root at which a part that's held into it would be pure.
pub fn Tuning.root_demanded_by(self, part: Part) -> Offset { @pitch_of(part.note).minus(part.pure) }

// `free_root` is where the choir puts the root if nothing is held.
pub fn Tuning.next(self, chord: Chord, free_root: Offset) -> Tuning {
  claim succeeds == @can_hold(chord)

  // A held note keeps exactly the same pitch, and every other note is pure.
  claim if succeeds {
    every part in chord.parts {
      if part.is_held {
        identical(result.pitches.get(part.note.piano_key()), @pitches.get(part.note.piano_key()))
      } else {
        result.is_pure(part, result.root)
      }
    }
  }

  // The first held note fixes the root.
  claim if succeeds {
    match chord.parts.first_where(part => part.is_held) {
      some(first) => result.is_pure(first, result.root)
      none => identical(result.root, free_root)
    }
  }

  // The root's drift is that of the root as it's sung, held or not.
  claim if succeeds { result.sounds_root_of(chord) }

  // Only this chord's notes can be held into the next.
  claim if succeeds {
    every piano_key, _ in result.pitches {
      chord.parts.any(part => part.note.piano_key() == piano_key)
    }
  }

  root = if chord.first_held() is some(part) { @root_demanded_by(part) } else { copy free_root }
  var pitches = Map<PianoKey, Offset>()
  for part in chord.parts {
    pitches[part.note.piano_key()] = if part.is_held {
      @pitch_of(part.note)
    } else {
      root.plus(part.pure)
    }
  }

  Tuning { root, pitches }
}

// Tuning brings in no new factors, so equal pitches go on having equal powers.
pub proof fn next_keeps_factors(
  before: Tuning,
  chord: Chord,
  free_root: Offset,
  after: Tuning,
  factors: [Factor],
) {
  require before.can_hold(chord), identical(after, before.next(chord, free_root))
  require before.is_over(factors), chord.is_over(factors), free_root.is_over(factors)
  claim after.is_over(factors)
}

// Promise: each note that isn't held is exactly the table's interval above the root (rule 2 in
// NOTES.md). Tuning.next claims that of the note's powers, and this makes it true of its pitch.
// Nothing calls it, as it's the last step of that proof.
pub proof fn pure_in_pitch(tuning: Tuning, part: Part, factors: [Factor]) {
  require tuning.is_pure(part, tuning.root)
  claim tuning.pitches[part.note.piano_key()].distance(factors)
    .is_same(tuning.root.distance(factors).plus(part.pure.distance(factors)))

  distances_add(tuning.root, part.pure, tuning.pitches[part.note.piano_key()], factors)
}
