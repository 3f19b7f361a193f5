// A slow model of the program, which multiplies fractions of any size. It shares no code with the
// program, and finds its notes and intervals on the line of fifths.
import big { Integer, Nat }

// Notes and intervals.

pub type Fifths = Int where 0 <= it <= 34  // A note's place on the line, from Fbb to B##.

pub fn note_name(note: Int) -> Text {
  ["F", "C", "G", "D", "A", "E", "B"][note % 7] + ["bb", "b", "", "#", "##"][note / 7]
}

// The name of the interval that's so many fifths up, and then `octaves` wider than a simple one.
pub fn interval_name(fifths: Int, octaves: Int = 0) -> Text {
  quality = match fifths {
    -1..=1 => "P"
    2..=5 => "M"
    -5..=-2 => "m"
    else => (if fifths > 0 { "A" } else { "d" }).repeat((fifths.abs() + 1) / 7)
  }

  "{quality}{(4 * fifths).floor_mod(7) + 7 * octaves + 1}"
}

// A frequency as a fraction, and how many semitones the piano has in its place.
data Sound { top: Nat, bottom: Nat, semitones: Int }

fn sound(top: u64, bottom: u64, semitones: Int) -> Sound {
  Sound { top: Nat.from_u64(top), bottom: Nat.from_u64(bottom), semitones }
}

fn Sound.times(self, step: Sound, count: Int = 1) -> Sound {
  (up, down) = if count < 0 { (step.bottom, step.top) } else { (step.top, step.bottom) }
  (top, bottom) = (@top.mul(up.pow(count.abs())), @bottom.mul(down.pow(count.abs())))
  common = top.gcd(bottom)
  Sound {
    top: quotient(top, common),
    bottom: quotient(bottom, common),
    semitones: @semitones + step.semitones * count,
  }
}

fn Sound.in_first_octave(self) -> Sound { @times(sound(2, 1, 12), -@semitones.floor_div(12)) }

fn Sound.over(self, other: Sound) -> Sound { @times(other, -1).in_first_octave() }

// Whether a sound in the first octave is above the piano's. Twelve semitones make 2/1.
fn Sound.is_sharp(self) -> Bool {
  if @semitones == 0 { return @top.compare(@bottom) > 0 }
  @top.pow(12).compare(@bottom.pow(12).shl(@semitones)) > 0
}

fn Sound.cents(self) -> F64 {
  ratio = @top.to_integer().divide_to_float(@bottom.to_integer()) else panic("it's near 1")
  1200.0 * ratio.log2() - 100.0 * F64(@semitones)
}

fn Sound.drift(self) -> Text {
  text = @cents().to_fixed(2)
  if text.trim_prefix("-") == "0.00" { "0.00" } else if @cents() > 0.0 { "+{text}" } else { text }
}

// Pieces that are too long for fractions. Their cents come from a series, to 300 binary places.

// The natural logarithm of a ratio from 1 to 2, which is 2 * (x + x^3/3 + x^5/5 + ...).
fn natural_log(top: Nat, bottom: Nat) -> Nat {
  (below, above) = (top.checked_sub(bottom) else panic("it's at least 1"), top.add(bottom))
  var sum = Nat.zero(), power = quotient(below.shl(301), above), odd: u64 = 1
  while not power.is_zero() {
    sum = sum.add(quotient(power, Nat.from_u64(odd)))
    power = quotient(power.mul(below.pow(2)), above.pow(2))
    odd += 2
  }

  sum
}

fn quotient(a: Nat, b: Nat) -> Nat { a.div_rem(b)?.quotient else panic("no term is 0") }

fn octaves_in(term: Int) -> Integer {
  (one, number) = (Nat.from_u64(1), Nat.from_u64(u64(term)))
  whole = number.bit_length() - 1
  rest = quotient(natural_log(number, one.shl(whole)).shl(300), natural_log(one.shl(1), one))
  Integer.from_int(whole).shl(300).add(rest.to_integer())
}

// How many cents wider the ratio is than the piano's semitones, times 2^300.
pub fn fine_cents(top: Int, bottom: Int, semitones: Int) -> Integer {
  sung = octaves_in(top).sub(octaves_in(bottom)).mul_int(1200)
  sung.sub(Integer.from_int(100 * semitones).shl(300))
}

// How a sum of `fine_cents` should be shown.
pub fn fine_drift(cents: Integer) -> Text {
  size = cents.abs().mul_int(200).shr(300).add_int(1).shr(1).to_int() else panic("it's too far")
  sign = if size == 0 { "" } else if cents.sign() < 0 { "-" } else { "+" }
  "{sign}{size / 100}.{(size % 100).zero_pad(2)}"
}

// The table.

type Commas = Int where -1 <= it <= 1

pub type Terms =
  | lowest
  | scaled   // as large as they can be, for the same ratio
  | nudged   // the same, with 1 taken from the top, which no float can tell
  | sharper  // times a ratio of large numbers, which another interval may cancel
  | flatter  // divided by that ratio
  | tangled  // times a ratio whose terms have large divisors in common with that one's

// How an interval is bent from its chain of pure fifths, by 81/80 and by 64/63, and written.
pub data Bend { syntonic: Commas, septimal: Commas, terms: Terms, is_compound: Bool }

// `name` is how the table spells the interval.
pub data ModelRatio { name: Text, octaves: Int, top: Int, bottom: Int, semitones: Int }

// The ratio of each of the 69 intervals between two notes, by its number of fifths.
pub type ModelTable = Map<Int, ModelRatio>

pub fn ratio_table(bends: [Bend]) -> ModelTable {
  var table = Map<Int, ModelRatio>()
  for at, bend in bends { table[at - 34] = bent_ratio(at - 34, bend) }
  table
}

fn bent_ratio(fifths: Int, bend: Bend) -> ModelRatio {
  octaves = if bend.is_compound { 1 } else { 0 }
  semitones = 7 * fifths - 12 * (4 * fifths).floor_div(7) + 12 * octaves

  // A longer chain would stray by more than a semitone.
  var pure =
    sound(1, 1, 0).times(sound(3, 2, 7), if fifths.abs() > 12 { fifths % 12 } else { fifths })
  pure = pure.times(sound(2, 1, 12), (semitones - pure.semitones) / 12)
  if fifths != 0 {
    pure = pure.times(sound(81, 80, 0), bend.syntonic).times(sound(64, 63, 0), bend.septimal)
    pure = match bend.terms {
      :sharper => pure.times(sound(10007 * 10009 + 2, 10007 * 10009, 0))
      :flatter => pure.times(sound(10007 * 10009 + 2, 10007 * 10009, 0), -1)
      :tangled => pure.times(sound(10007 * 10039, 10009 * 10037, 0))
      :lowest | :scaled | :nudged => pure
    }
  }

  (top, bottom) = (term(pure.top), term(pure.bottom))
  scale = if bend.terms is :scaled | :nudged { Int.max_value() / max(top, bottom) } else { 1 }
  nudge = if bend.terms is :nudged and fifths != 0 { 1 } else { 0 }
  ModelRatio {
    name: interval_name(fifths, octaves),
    octaves,
    top: top * scale - nudge,
    bottom: bottom * scale,
    semitones,
  }
}

fn term(number: Nat) -> Int {
  number.to_integer().to_int() else panic("the bends are small")
}

fn ModelRatio.sound(self) -> Sound { sound(u64(@top), u64(@bottom), @semitones) }

pub fn ModelRatio.line(self) -> Text { "{@name} = {@top}/{@bottom}" }

// The piece.

// A `pick` chooses among whatever is possible, so that most chords hold or double some notes.
type Voice = fresh(Fifths) | held(pick: u8, spelling: u8) | doubled(pick: u8, holds: Bool)

table Label | written: Str | shown: Str {
  missing   | ""           | ""
  empty     | ":"          | ""
  bar       | "bar 12: "   | "bar 12"
  beat      | " 3:2 :"     | "3:2"
  notes     | "~Ré G: "    | "~Ré G"
}

table Comment | written: Str {
  missing     | ""
  plain       | " // softly"
  chord       | "//bar 2: ~F# A // or B"
}

table Gap  | written: Str {
  space    | " "
  tab      | " \t"
  no_break | "\u{a0}"
}

// A key line. With `respells`, it stays on the piano key of the one before.
data ModelKey { note: Fifths, respells: Bool, mode: Mode, comment: Comment }

table Mode | written: Str {
  missing  | ""
  major    | " major"
  minor    | "\tminor"
}

// One piano line or two. Each has a place among the key lines above its chord.
data ModelPianos { first: u8, second: u8?, comment: Comment }

data ModelChord {
  keys_above: [ModelKey?; 2],
  pianos_above: ModelPianos?,
  root: Voice,
  others: List<Voice>,
  label: Label,
  comment: Comment,
  line_above: Comment?,
  gap: Gap,
  has_music_signs: Bool,
  ends_with_cr: Bool,
}

pub type ModelPiece = List<ModelChord> where 1 <= it.size <= 12

pub data Word { note: Int, holds: Bool }

// A key line with its note, or a piano line.
pub type Cue = key(Int) | piano

pub data WrittenCue { line: Int, cue: Cue, text: Text }

// A chord on its line, with a word for each note as it's written, and the cues just above it.
pub data Written { line: Int, words: List<Word>, cues: List<WrittenCue>, style: ModelChord }

// Which kinds of cue a piece may have.
pub table Cues | has_keys: Bool | has_pianos: Bool {
  neither      | false          | false
  keys         | true           | false
  pianos       | false          | true
  both         | true           | true
}

// Settles each pick, so that the piece has no mistakes.
pub fn write_out(piece: ModelPiece, kinds: Cues) -> List<Written> {
  var chords = List<Written>(), before = List<Word>(), line = 0, keynote = 15
  for style in piece {
    var drawn = if kinds.has_keys {
      style.keys_above.filter_map(key => key)
    } else {
      List<ModelKey>()
    }

    if kinds.has_keys and chords.is_empty() and drawn.is_empty() {
      drawn.push(ModelKey { note: 15, respells: false, mode: :missing, comment: :missing })
    }

    var unnumbered = List<(Cue, Text)>()
    for key in drawn {
      keynote = if key.respells { spelling_of(keynote % 12, key.note) } else { key.note }
      text = "key{style.gap.written}{note_name(keynote)}{key.mode.written}{key.comment.written}"
      unnumbered.push((:key(keynote), text))
    }

    if kinds.has_pianos and style.pianos_above is some(pianos) {
      for place in [some(pianos.first), pianos.second].filter_map(pick => pick) {
        text = "piano{style.gap.written}{pianos.comment.written}"
        unnumbered.insert(Int(place) % (unnumbered.size + 1), (:piano, text))
      }

      before.clear()  // Nothing can be held across a piano line.
    }

    var cues = List<WrittenCue>()
    for (cue, text) in unnumbered {
      line += 1
      cues.push(WrittenCue { line, cue, text })
    }

    var words = List<Word>()
    for voice in [style.root] + style.others {
      word = choose_word(voice, before, words)
      spelled = words.first_where(other => other.note % 12 == word.note % 12)?.note else word.note
      words.push(Word { ..word, note: spelled })
    }

    if words.size == 1 and not words[0].holds { words.push(words[0]) }  // It's a unison.

    line += if style.line_above is none { 1 } else { 2 }
    chords.push(Written { line, words, cues, style })
    before = words
  }

  chords
}

fn spelling_of(piano_key: Int, pick: Int) -> Int {
  spellings = [piano_key, piano_key + 12, piano_key + 24].filter(note => note <= 34)
  spellings[pick % spellings.size]
}

fn choose_word(voice: Voice, before: [Word], so_far: [Word]) -> Word {
  match voice {
    :fresh(note) => Word { note, holds: false }
    :held(pick, spelling) if not before.is_empty() => {
      piano_key = before[Int(pick) % before.size].note % 12
      Word { note: spelling_of(piano_key, Int(spelling)), holds: true }
    }
    :doubled(pick, holds) if not so_far.is_empty() => {
      note = so_far[Int(pick) % so_far.size].note
      Word { note, holds: holds and before.any(word => word.note % 12 == note % 12) }
    }
    :held(pick, _) | :doubled(pick, _) => Word { note: Int(pick) % 35, holds: false }
  }
}

fn Written.is_after_piano(self) -> Bool { @cues.any(written => written.cue is :piano) }

pub fn Written.notes(self) -> Text {
  notes = @words
    .map(word => (if word.holds { "~" } else { "" }) + note_name(word.note))
    .join(@style.gap.written)
  if @style.has_music_signs { notes.replace("b", "♭").replace("#", "♯") } else { notes }
}

// The chord's line with these notes on it, and any lines above it that have no chord.
pub fn Written.lines(self, notes: [u8]) -> List<u8> {
  end = if @style.ends_with_cr { "\r\n" } else { "\n" }
  above = if @style.line_above is some(comment) { comment.written + end } else { "" }
  cues = @cues.map(cue => cue.text + end).join("")
  concat([cues, above, @style.label.written, notes, @style.comment.written, end])
}

// The rules, with a function for each. Their numbers are those in NOTES.md, and README.md has the
// rest. A note's piano key is `note % 12`.

pub fn report(table: ModelTable, chords: [Written]) -> Text {
  var choir = Singers {}, sung = List<Sung>()
  for chord in chords {
    for written in chord.cues {
      if written.cue is :key(note) { choir.change_key(table, note) }
    }

    // A piano line acts after any key lines above the same chord.
    if chord.is_after_piano() { choir.take_piano_pitch() }
    sung.push(choir.sing(table, chord))
  }

  table_text(sung) + ending_text(sung[sung.size - 1]) + moves_text(sung) + conflicts_text(sung)
}

// What the choir remembers between chords. Each map goes by piano key.
data Singers {
  root: Sound = in_tune(),
  sounding: Map<Int, Sound> = Map(),
  earlier_roots: Map<Int, Sound> = Map(),
  key: Keynote? = none,
  earlier_keys: Map<Int, LeftKey> = Map(),
  all_moves: Sound = in_tune(),
}

data Keynote { note: Int, pitch: Sound }

// A key's pitch as it was left, and all the moves up to then.
data LeftKey { pitch: Sound, all_moves: Sound }

// A held note, and the root at which it would be pure.
data Demand { note: Int, root: Sound }

data KeyMove { note: Int, from: Sound, to: Sound }

// All that the report says of one chord.
data Sung {
  chord: Written,
  root: Sound,
  slip: Sound?,
  key: Keynote?,
  tuned_from: Text,
  move: KeyMove?,
  conflicts: List<(Demand, Demand)>,
}

fn in_tune() -> Sound { sound(1, 1, 0) }

fn interval(table: ModelTable, from: Int, to: Int) -> Sound { table[to - from].sound() }

fn Keynote.pure_pitch(self, table: ModelTable, note: Int) -> Sound {
  @pitch.times(interval(table, @note, note)).in_first_octave()
}

// Rule 7: the first keynote is the piano's. One that comes back has its earlier pitch, changed by
// the moves since, and any other is pure above the old one.
fn Singers.change_key(edit self, table: ModelTable, note: Int) {
  key = @key else {
    @key = Keynote { note, pitch: in_tune() }
    return
  }

  @earlier_keys[key.note % 12] = LeftKey { pitch: key.pitch, all_moves: @all_moves }
  pitch = match @earlier_keys.get(note % 12) {
    some(left) => left.pitch.times(@all_moves).over(left.all_moves)
    none => key.pure_pitch(table, note)
  }

  @key = Keynote { note, pitch }
}

// Rule 7: the piano gives its own pitch, and no earlier key or root counts any more.
fn Singers.take_piano_pitch(edit self) {
  @root = in_tune()
  if edit @key is some(key) { key.pitch = in_tune() }
  @earlier_keys.clear()
  @earlier_roots.clear()
}

fn Singers.sing(edit self, table: ModelTable, chord: Written) -> Sung {
  demands = @demands(table, chord)
  tuned_from = @tuned_from(chord)
  @root = @place_root(table, chord, demands)
  @sounding = @pitches(table, chord)
  move = @move_key(table, chord)
  slip = @measure_slip(chord)
  Sung { chord, root: @root, slip, key: @key, tuned_from, move, conflicts: conflicts_in(demands) }
}

fn Written.root(self) -> Int { @words[0].note }

// A held root counts as the first, and the others go in the order of their first ~.
fn Written.held_notes(self) -> List<Int> {
  var held = List<Int>()
  if @words.has(Word { note: @root(), holds: true }) { held.push(@root()) }
  for word in @words {
    if word.holds { held.push_unique(word.note) }
  }

  held
}

fn Singers.demands(self, table: ModelTable, chord: Written) -> List<Demand> {
  chord.held_notes().map(note => {
    Demand { note, root: @sounding[note % 12].over(interval(table, chord.root(), note)) }
  })
}

// Rules 2 and 6: the first held note fixes the root. With nothing held it's pure above the keynote,
// and with no key the drift stays as it was.
fn Singers.place_root(self, table: ModelTable, chord: Written, demands: [Demand]) -> Sound {
  if demands.first() is some(first) { return first.root }
  if @key is some(key) { key.pure_pitch(table, chord.root()) } else { @root }
}

// Rules 1 and 2: a held note keeps its pitch, and every other is pure above the root.
fn Singers.pitches(self, table: ModelTable, chord: Written) -> Map<Int, Sound> {
  held = chord.held_notes()
  Map.of(chord.words, word => {
    pure = @root.times(interval(table, chord.root(), word.note))
    (word.note % 12, if held.has(word.note) { @sounding[word.note % 12] } else { pure })
  })
}

// Rules 6 and 7: a held note takes the keynote to wherever makes the root pure above it.
fn Singers.move_key(edit self, table: ModelTable, chord: Written) -> KeyMove? {
  (key, note) = (try @key, try chord.held_notes().first())
  (from, to) = (key.pitch, @root.over(interval(table, key.note, chord.root())))
  if to == from { return none }

  @key = Keynote { note: key.note, pitch: to }
  @all_moves = @all_moves.times(to.over(from))
  KeyMove { note, from, to }
}

// Rule 4: each pair of held notes that demand different roots is a conflict.
fn conflicts_in(demands: [Demand]) -> List<(Demand, Demand)> {
  var pairs = List<(Demand, Demand)>()
  for at, second in demands {
    for first in demands[..at] {
      if first.root != second.root { pairs.push((first, second)) }
    }
  }

  pairs
}

// A slip is measured from the latest root on the same piano key.
fn Singers.measure_slip(edit self, chord: Written) -> Sound? {
  slip = @earlier_roots.get(chord.root() % 12).map(earlier => @root.over(earlier))
  @earlier_roots[chord.root() % 12] = @root
  slip
}

fn Singers.tuned_from(self, chord: Written) -> Text {
  if chord.is_after_piano() { return "the piano" }
  if chord.held_notes().first() is some(note) { return "held {note_name(note)}" }
  if @key is not none { return "the key" }
  if @sounding.is_empty() { "the piano" } else { "nothing held" }
}

// The report's words.

fn table_text(sung: [Sung]) -> Text {
  headings: List<Text> = [
    "line", "label", "root", "drift", "slip", "key", "key drift", "tuned from", "",
  ]
  rows: List<List<Text>> = [headings] + sung.map(chord => chord.row())
  columns(rows, hidden: if sung[0].key is none { [5, 6] } else { [] })
}

fn Sung.row(self) -> List<Text> {
  [
    "{@chord.line}",
    @chord.style.label.shown,
    note_name(@chord.root()),
    @root.drift(),
    @slip?.drift() else "",
    @key.map(key => note_name(key.note)) else "",
    @key?.pitch.drift() else "",
    @tuned_from,
    if @conflicts.is_empty() { "" } else { "CONFLICT" },
  ]
}

fn ending_text(last: Sung) -> Text {
  root = "\nThe last root, {note_name(last.chord.root())}, is {ending(last.root)} piano tuning.\n"
  key = last.key else return root
  "{root}The key, {note_name(key.note)}, is {ending(key.pitch)} piano tuning.\n"
}

fn moves_text(sung: [Sung]) -> Text {
  if sung[0].key is none { return "" }

  var lines = List<Text>(), total = in_tune()
  for Sung { chord, move, .. } in sung {
    KeyMove { note, from, to } = move else continue
    verb = if to.over(from).is_sharp() { "raises" } else { "lowers" }
    size = gap_text(to, from)
    lines.push("line {chord.line}: held {note_name(note)} {verb} the key by {size}.\n")
    total = total.times(to.over(from))
  }

  if lines.is_empty() { return "\nNo held note moves the key.\n" }
  "\nHeld notes move the key in {chord_count(lines.size)}, by {total.drift()} cents in all:\n"
    + lines.join("")
}

fn conflicts_text(sung: [Sung]) -> Text {
  flagged = sung.count(chord => not chord.conflicts.is_empty())
  if flagged == 0 { return "" }

  var text = "\nHeld notes conflict in {chord_count(flagged)}:\n"
  for Sung { chord, conflicts, .. } in sung {
    for (first, second) in conflicts {
      (first_name, second_name) = (note_name(first.note), note_name(second.note))
      text += "line {chord.line}: held {first_name} and {second_name} disagree by "
        + "{gap_text(first.root, second.root)}. {first_name} puts the root at "
        + "{first.root.drift()}, {second_name} at {second.root.drift()}.\n"
    }
  }

  text
}

fn chord_count(count: Int) -> Text {
  if count == 1 { "1 chord" } else { "{count} chords" }
}

fn gap_text(first: Sound, second: Sound) -> Text {
  up = first.over(second)
  gap = if up.is_sharp() { up } else { second.over(first) }
  size = if gap.drift() == "0.00" { "less than 0.01" } else { gap.cents().to_fixed(2) }
  has_ratio = gap.semitones == 0 and gap.top.bit_length() < 64
  if has_ratio { "{size} cents ({gap.top}/{gap.bottom})" } else { "{size} cents" }
}

fn ending(root: Sound) -> Text {
  if root.top == root.bottom and root.semitones == 0 { return "exactly at" }
  if root.drift() == "0.00" { return "less than 0.01 cents from" }
  "{root.drift()[1..]} cents {if root.cents() < 0.0 { "flat" } else { "sharp" }} of"
}

// The line, the two drifts and the slip are aligned to the right.
fn columns(rows: [List<Text>], hidden: [Int]) -> Text {
  var text = ""
  for row in rows {
    var line = ""
    for at, cell in row {
      if hidden.has(at) { continue }
      width = rows.map(other => other[at].char_count()).max() else 0
      padding = " ".repeat(width - cell.char_count())
      line += if at is 0 | 3 | 4 | 6 { "{padding}{cell}  " } else { "{cell}{padding}  " }
    }

    text += "{line.trim_end()}\n"
  }

  text
}

// Mistakes. Each function returns a line that has one, and what the program should say of it.

pub type TableTypo = no_equals | no_interval | no_ratio | too_far | contradiction | impure_octave

// The line is to go after that of `ratio`.
pub fn spoil_ratio(fifths: Int, ratio: ModelRatio, typo: TableTypo) -> (Text, Text) {
  (name, value) = (ratio.name, "{ratio.top}/{ratio.bottom}")
  match typo {
    :no_equals => ("{name} {value}", "expected an interval and its ratio, such as M3 = 5/4")
    :no_interval =>
      ("{name}th = {value}", "'{name}th' isn't an interval, such as m3, M3, P5, A4 or d7")
    :no_ratio => (
      "{name} = {value}.0",
      "'{value}.0' isn't a ratio, such as 5/4, of whole numbers from 1 to 9223372036854775807",
    )
    :too_far => {
      wider = interval_name(fifths + 14, ratio.octaves)  // It's two semitones wider.
      ("{wider} = {value}", "{value} is more than a semitone from the piano's {wider}")
    }
    :contradiction if fifths != 0 => {
      scale = Int.max_value() / max(ratio.top, ratio.bottom)
      near = "{ratio.top * scale}/{ratio.bottom * scale - 1}"
      (
        "{name} = {near}",
        "{name} = {near} contradicts an earlier line's ratio for {interval_name(fifths)}",
      )
    }
    :contradiction | :impure_octave =>
      ("P8 = 2001/1000", "unisons and octaves are always pure, so P8 can't be 2001/1000")
  }
}

pub type ChordTypo =
  | no_notes
  | no_note
  | lone_note
  | two_spellings
  | not_sounding
  | held_across_piano
  | not_utf8
  | lone_cr
  | key_label
  | held_keynote
  | late_key
  | piano_with_notes
  | capital_piano

// Returns the notes for the line of `chords[at]`, or none if that chord can't have this mistake.
pub fn spoil_chord(chords: [Written], at: Size, typo: ChordTypo) -> (List<u8>, Text)? {
  (notes, words) = (chords[at].notes(), chords[at].words)
  last = words[words.size - 1].note
  match typo {
    :no_notes => (concat(["rest:"]), "there are no notes after the label")
    :no_note => (
      concat(["{notes} {note_name(last)}4"]),
      "'{note_name(last)}4' isn't a note, such as C, F#, Bb or a held ~G, with no octave",
    )
    :lone_note => (
      concat([note_name(last)]),
      "one note with no ~ isn't a chord, and a unison is written twice, as in C C",
    )
    :two_spellings => {
      other = note_name(if last < 12 { last + 12 } else { last - 12 })
      (
        concat(["{notes} {other}"]),
        "{note_name(last)} and {other} are one key, so spell them alike",
      )
    }
    :held_across_piano | :not_sounding if chords[at].is_after_piano() => (
      concat(["{notes} ~{note_name(last)}"]),
      "a note can't be held across a piano line, so remove the ~ or the piano line",
    )
    :held_across_piano => none
    :not_sounding => {
      silent = try words.first_where(
        word => at == 0 or chords[at - 1].words.all(other => other.note % 12 != word.note % 12)
      )

      why = if at == 0 {
        "can't be held into the first chord"
      } else {
        "is held, but the chord before doesn't have it"
      }

      (concat(["{notes} ~{note_name(silent.note)}"]), "{note_name(silent.note)} {why}")
    }
    :key_label | :held_keynote | :late_key | :piano_with_notes | :capital_piano
      if chords[at].style.label is not :missing => none
    :key_label => (concat(["Key: {notes}"]), "a key line has no colon, as in key G or key F# minor")
    :held_keynote => (
      concat(["key ~{note_name(last)}"]),
      "expected key and one note with no ~, such as key G or key F# minor",
    )
    :late_key if at == 0 or chords[0].cues.any(written => written.cue is :key(_)) => none
    :late_key =>
      (concat(["key {note_name(last)}"]), "the first key line has to come before the first chord")
    :piano_with_notes =>
      (concat(["piano {notes}"]), "expected piano alone on its line, in lower case")
    :capital_piano => (concat(["Piano"]), "expected piano alone on its line, in lower case")
    :not_utf8 => (concat([notes, [0xe9]]), "this isn't UTF-8 text")
    :lone_cr =>
      (concat(["{notes}\r{notes}"]), "lines have to end with LF or CR LF, and not CR alone")
  }
}

// An interval that a line needs from the table. `base` says what the note `from` is.
pub data Need { line: Int, base: Text, from: Int, fifths: Int }

// Every interval that the piece needs, in order.
pub fn needs(chords: [Written]) -> List<Need> {
  var all = List<Need>(), keynote: Int? = none, visited = List<Int>()
  for chord in chords {
    for written in chord.cues {
      :key(note) = written.cue else continue
      if keynote is some(from) and not visited.has(note % 12) {
        all.push(Need { line: written.line, base: "key", from, fifths: note - from })
      }

      keynote = note
      visited.push(note % 12)
    }

    if chord.is_after_piano() and keynote is some(note) { visited = [note % 12] }

    (line, root) = (chord.line, chord.words[0].note)
    for word in chord.words {
      all.push(Need { line, base: "root", from: root, fifths: word.note - root })
    }

    if keynote is some(from) {
      all.push(Need { line, base: "key", from, fifths: root - from })
    }
  }

  all
}

// What the program should say if the table lacks the interval.
pub fn Need.mistake(self) -> Text {
  "{@line}: the table has no ratio for {interval_name(@fifths)}, "
    + "from the {@base} {note_name(@from)} up to {note_name(@from + @fifths)}"
}
