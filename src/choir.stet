// What the choir does at each kind of line: a chord, a key line or a piano line.
import ./chord { Chord }
import ./conflicts { Conflict, find_conflicts }
import ./key { Key, Keynotes }
import ./notation { Note, PianoKey }
import ./offset { Offset }
import ./piece { check_piano_line, read_key_line }
import ./ratios { RatioTable }
import ./source { Line }
import ./tuning { NotSounding, Tuning }
import ./factors { Factor }

// All that the choir carries from one line to the next.
pub type Choir {
  pub readonly tuning: Tuning,  // of the last chord
  pub readonly keynotes: Keynotes? = none,  // none until the first key line
  pub readonly is_after_piano: Bool = false,  // whether a piano line has come since the last chord
  pub readonly latest_drifts: Map<PianoKey, Offset> = Map(),  // of each root since a piano line
}

// What happened as one chord was sung.
pub data Outcome {
  tuned_from: TunedFrom,
  free_root: Offset,  // where the root would be with nothing held
  slip: Offset?,
  move: Move?,
  conflicts: List<Conflict>,
}

pub type TunedFrom = held(Note) | piano | key | nothing_held

// A held note that moved the keynote, as it tuned the chord on this line.
pub data Move { line: Int, note: Note, shift: Offset }

pub fn Choir.new() -> Choir { Choir { tuning: Tuning.start() } }

pub fn Choir.key(self) -> read Key? { @keynotes?.key }

// Every chord leaves at least its root sounding.
pub fn Choir.has_begun(self) -> Bool { not @tuning.pitches.is_empty() }

// Chords.

pub fn Choir.sing(edit self, line: Line, chord: Chord, ratios: RatioTable) -> Outcome {
  if @is_after_piano { @take_piano_pitch(line, chord) }

  tuned_from = @tuned_from(chord)
  free_root = @free_root(line, chord.root, ratios)
  conflicts = @tune(line, chord, free_root)
  @is_after_piano = false

  move = @move_key(line, chord, free_root)
  slip = @slip(chord.root)
  @latest_drifts[chord.root.piano_key()] = @tuning.root
  Outcome { tuned_from, free_root, slip, move, conflicts }
}

fn Choir.tuned_from(self, chord: Chord) -> TunedFrom {
  match chord.first_held() {
    some(part) => :held(part.note)
    none if @is_after_piano => :piano
    none if @key() is not none => :key
    none => if @has_begun() { :nothing_held } else { :piano }
  }
}

// With nothing held, the root is pure above the keynote. With no key, it's the piano's after a
// piano line, and otherwise the drift stays as it was.
fn Choir.free_root(self, line: Line, root: Note, ratios: RatioTable) -> Offset {
  if @key() is some(key) { return key.pure_pitch(line, root, ratios) }
  if @is_after_piano { Offset.zero() } else { @tuning.root }
}

// Returns the pairs of held notes that disagree.
fn Choir.tune(edit self, line: Line, chord: Chord, free_root: Offset) -> List<Conflict> {
  (conflicts, tuning) = {
    (find_conflicts(@tuning, chord), @tuning.next(chord, free_root))
  } catch NotSounding { note } {
    if not @has_begun() {
      fail line.mistake("{note} can't be held into the first chord")
    }

    fail line.mistake("{note} is held, but the chord before doesn't have it")
  }

  @tuning = tuning
  conflicts
}

// If a held note has put the root anywhere but at `free_root`, the keynote moves with it.
fn Choir.move_key(edit self, line: Line, chord: Chord, free_root: Offset) -> Move? {
  edit keynotes = @keynotes else return none
  part = try chord.first_held()
  if @tuning.root.is_same(free_root) { return none }

  shift = @tuning.root.minus(free_root)
  keynotes.move_by(shift)
  Move { line: line.number, note: part.note, shift }
}

// How far the root has moved since the last chord on it. Part of a drift is just that pure
// intervals aren't the piano's, and comes back by itself. A slip is pitch that was lost or gained.
fn Choir.slip(self, root: Note) -> Offset? {
  @tuning.root.minus(try @latest_drifts.get(root.piano_key()))
}

// Key lines.

pub fn Choir.change_key(edit self, line: Line, ratios: RatioTable) {
  note = read_key_line(line)
  if edit @keynotes is some(keynotes) {
    keynotes.change_to(line, note, ratios)
  } else if @has_begun() {
    fail line.mistake("the first key line has to come before the first chord")
  } else {
    @keynotes = Keynotes.from_piano(note)
  }
}

// The power of `factor` in the pitch that a key line would return to, if it can.
pub spec fn Choir.keynote_power(self, keynote: PianoKey, factor: Factor) -> Int? {
  (try @keynotes).power(keynote, factor)
}

pub spec fn Choir.knows(self, keynote: PianoKey) -> Bool {
  @keynotes is some(keynotes) and keynotes.has(keynote)
}

// Piano lines.

// The pitch isn't taken until the next chord, since key lines may come first, or no chord at all.
pub fn Choir.hear_piano(edit self, line: Line) {
  check_piano_line(line)
  @latest_drifts.clear()
  @is_after_piano = true
}

fn Choir.take_piano_pitch(edit self, line: Line, chord: Chord) {
  if chord.first_held() is not none {
    fail line.mistake("a note can't be held across a piano line, so remove the ~ or the piano line")
  }

  if @key() is some(key) { @keynotes = Keynotes.from_piano(key.note) }
}
