// The director's table of interval ratios, which has a line such as `M3 = 5/4` for each interval.
import big { Nat }
import ./factors { Positive, coprime_factors }
import ./notation { Interval, unison }
import ./offset { Offset, Ratio }
import ./source { Line, Mistake, Source }

pub type RatioTable { by_interval: Map<Interval, Offset> }

data Entry { line: Line, interval: Interval, ratio: Ratio }

pub fn RatioTable.parse(file: [u8]) -> RatioTable {
  (entries, unreadable) = read_entries(Source.of(file))
  ratios = RatioTable.of(entries)
  if unreadable is some(mistake) { fail mistake }
  ratios
}

// Returns the entries above the first line that isn't one, and the mistake in that line.
fn read_entries(source: Source) -> (List<Entry>, Mistake?) {
  var entries = List<Entry>()
  for line in source.lines {
    entries.push(parse_entry(line) catch mistake { return (entries, mistake) })
  }

  (entries, source.unreadable)
}

fn RatioTable.of(entries: [Entry]) -> RatioTable {
  factors = coprime_factors(entries.flat_map(entry => [entry.ratio.top, entry.ratio.bottom]))
  var by_interval = Map.of_pairs([(unison, Offset.zero())])
  for Entry { line, interval, ratio } in entries {
    if not is_within_a_semitone(ratio, interval.semitones()) {
      fail line.mistake("{ratio} is more than a semitone from the piano's {interval}")
    }

    offset = Offset.of(ratio, interval.semitones(), factors)
    simple = interval.simple()
    if not by_interval.get_or_insert(simple, offset).is_same(offset) {
      fail line.mistake(
        if simple == unison {
          "unisons and octaves are always pure, so {interval} can't be {ratio}"
        } else {
          "{interval} = {ratio} contradicts an earlier line's ratio for {simple}"
        }
      )
    }
  }

  RatioTable { by_interval }
}

// How much wider the director's tuning of a simple interval is than the piano's.
pub fn RatioTable.offset_of(self, interval: Interval) -> read Offset? { @by_interval.get(interval) }

// A ratio that's further than a semitone from the piano's interval belongs to another one. Cents
// are too coarse to tell at the edge, so this compares twelfth powers, in which a semitone is 2/1.
fn is_within_a_semitone(ratio: Ratio, semitones: Int) -> Bool {
  sung = Nat.from_u64(u64(ratio.top)).pow(12).shl(max(-semitones, 0))
  piano = Nat.from_u64(u64(ratio.bottom)).pow(12).shl(max(semitones, 0))
  sung.compare(piano.shl(1)) <= 0 and piano.compare(sung.shl(1)) <= 0
}

fn parse_entry(line: Line) -> Entry {
  (name, some(value)) = line.text.cut('=')
    else fail line.mistake("expected an interval and its ratio, such as M3 = 5/4")

  interval = Interval.parse(name.trim())
    else fail line.mistake("'{name.trim()}' isn't an interval, such as m3, M3, P5, A4 or d7")

  ratio = parse_ratio(value) else fail line.mistake(
    "'{value.trim()}' isn't a ratio, such as 5/4, of whole numbers from 1 to {Int.max_value()}"
  )

  Entry { line, interval, ratio }
}

fn parse_ratio(text: Str) -> Ratio? {
  (top, bottom) = text.cut('/')
  Ratio { top: try parse_term(top), bottom: try parse_term(try bottom) }
}

fn parse_term(text: Str) -> Positive? { Positive.of(try text.trim().parse_digits(10)) }
