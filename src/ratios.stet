// The director's table of interval ratios, which has a line such as `M3 = 5/4` for each interval.
part proofs/ratios

import big { Nat }
import unicode
import ./distance { Distance, same_as_either }
import ./factors { Factor, Positive, are_coprime, coprime_factors, is_made_of }
import ./notation { Interval, unison }
import ./offset { Offset, Ratio, no_powers, same_exactly_when_equal }
import ./source { Line, Mistake, Source }

pub type RatioTable {
  pub readonly factors: ProofOnly<List<Factor>>,
  by_interval: Map<Interval, Offset>,
}
  // All of its offsets come from one list of factors, so their powers can be compared.
  claim are_coprime(@factors)
  claim every _, offset in @by_interval { offset.is_over(@factors) }
  claim has_pure_unison(@by_interval)

data Entry { line: Line, interval: Interval, ratio: Ratio }

pub fn RatioTable.parse(file: [u8]) -> RatioTable {
  spec read = read_entries(Source.of(file))
  claim succeeds == (read.1 is none and are_sound(read.0))
  claim if succeeds { result.lists(read.0) }

  (entries, unreadable) = read_entries(Source.of(file))
  ratios = RatioTable.of(entries)
  if unreadable is some(mistake) { fail mistake }
  ratios
}

// Returns the entries above the first line that isn't one, and the mistake in that line.
fn read_entries(source: Source) -> (List<Entry>, Mistake?) {
  // Unless there's a mistake, no line is skipped.
  claim if result.1 is none {
    source.unreadable is none
      and result.0.size == source.lines.size
      and every at, line in source.lines { result.0[at] == parse_entry(line) }
  }

  // And no mistake is made up.
  claim if result.1 is not none {
    source.unreadable is not none or any line in source.lines { parse_entry(line) fails }
  }

  var entries = List<Entry>()
  for line in source.lines {
    entries.push(parse_entry(line) catch mistake { return (entries, mistake) })
  }

  (entries, source.unreadable)
}

fn RatioTable.of(entries: [Entry]) -> RatioTable {
  claim succeeds == are_sound(entries)
  claim if succeeds { result.lists(entries) }

  factors = coprime_factors(entries.flat_map(entry => [entry.ratio.top, entry.ratio.bottom]))
  var by_interval = Map.of_pairs([(unison, Offset.zero())])
  proof no_powers(by_interval[unison], factors)
  for at, entry in entries {
    invariant every _, offset in by_interval { offset.is_over(factors) }
    invariant has_pure_unison(by_interval)
    invariant holds_entries(by_interval, factors, entries[..at])
    invariant are_sound(entries[..at])

    Entry { line, interval, ratio } = entry
    if not is_within_a_semitone(ratio, interval.semitones()) {
      fail line.mistake("{ratio} is more than a semitone from the piano's {interval}")
    }

    offset = Offset.of(ratio, interval.semitones(), factors)
    simple = interval.simple()
    proof compare_with_earlier(by_interval, factors, entries[..at], entry, offset)
    prove entries[..at + 1] == entries[..at] + [entry]
    if not by_interval.get_or_insert(simple, offset).is_same(offset) {
      fail line.mistake(
        if simple == unison {
          "unisons and octaves are always pure, so {interval} can't be {ratio}"
        } else {
          "{interval} = {ratio} contradicts an earlier line's ratio for {simple}"
        }
      )
    }
  }

  RatioTable { factors: proof_only(factors), by_interval }
}

// How much wider the entry's ratio is than the piano's interval.
spec fn Entry.distance(self) -> Distance { @ratio.wider_than(@interval.on_the_piano()) }

// No ratio is more than a semitone out, bends an octave, or contradicts another.
spec fn are_sound(entries: [Entry]) -> Bool {
  every at, entry in entries { is_sound(entry, entries[..at]) }
}

spec fn is_sound(entry: Entry, earlier: [Entry]) -> Bool {
  entry.distance().is_within_a_semitone()
    and (entry.interval.simple() != unison or entry.distance().is_same(Distance.zero()))
    and every other in earlier {
      other.interval.simple() != entry.interval.simple()
        or entry.distance().is_same(other.distance())
    }
}

spec fn has_pure_unison(offsets: Map<Interval, Offset>) -> Bool {
  offsets.get(unison) is some(pure) and every factor: Factor { pure.power(factor) == 0 }
}

spec fn RatioTable.lists(self, entries: [Entry]) -> Bool {
  holds_entries(@by_interval, @factors, entries)
}

// The offsets are exactly the entries' ratios and a pure unison, and there are no others.
spec fn holds_entries(offsets: Map<Interval, Offset>, factors: [Factor], entries: [Entry]) -> Bool {
  offsets.get(unison) is some(pure)
    and pure.distance(factors).is_same(Distance.zero())
    and (every entry in entries {
      offsets.get(entry.interval.simple()) is some(offset)
        and offset.distance(factors).is_same(entry.distance())
    })
    and every interval, _ in offsets {
      interval == unison or any entry in entries { entry.interval.simple() == interval }
    }
}

// How much wider the director's tuning of a simple interval is than the piano's.
pub fn RatioTable.offset_of(self, interval: Interval) -> read Offset? {
  // The claims about a table are about `by_interval`, and those about a chord are about this call.
  claim identical(result, @by_interval.get(interval))
  claim if result is some(offset) { offset.is_over(@factors) }

  @by_interval.get(interval)
}

// A ratio that's further than a semitone from the piano's interval belongs to another one. Cents
// are too coarse to tell at the edge, so this compares twelfth powers, in which a semitone is 2/1.
fn is_within_a_semitone(ratio: Ratio, semitones: Int) -> Bool {
  claim result == ratio.wider_than(semitones).is_within_a_semitone()

  proof same_power(ratio.top, 12)
  proof same_power(ratio.bottom, 12)
  proof same_power(2, max(semitones, 0))
  proof same_power(2, max(-semitones, 0))
  sung = Nat.from_u64(u64(ratio.top)).pow(12).shl(max(-semitones, 0))
  piano = Nat.from_u64(u64(ratio.bottom)).pow(12).shl(max(semitones, 0))
  sung.compare(piano.shl(1)) <= 0 and piano.compare(sung.shl(1)) <= 0
}

fn parse_entry(line: Line) -> Entry {
  (left, some(right)) = line.text.cut('=')
    else fail line.mistake("expected an interval and its ratio, such as M3 = 5/4")

  (name, value) = (unicode.trim(left), unicode.trim(right))
  interval = Interval.parse(name)
    else fail line.mistake("'{name}' isn't an interval, such as m3, M3, P5, A4 or d7")

  ratio = parse_ratio(value) else fail line.mistake(
    "'{value}' isn't a ratio, such as 5/4, of whole numbers from 1 to {Int.max_value()}"
  )

  Entry { line, interval, ratio }
}

fn parse_ratio(text: Str) -> Ratio? {
  (top, bottom) = text.cut('/')
  Ratio { top: try parse_term(top), bottom: try parse_term(try bottom) }
}

fn parse_term(text: Str) -> Positive? { Positive.of(try unicode.trim(text).parse_digits(10)) }
