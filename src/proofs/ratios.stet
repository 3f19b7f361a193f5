// Lemmas for the claims in ratios.stet.
part of ratios

// Comparing powers with those in the table is as good as comparing ratios with every earlier line.
proof fn compare_with_earlier(
  offsets: Map<Interval, Offset>,
  factors: [Factor],
  earlier: [Entry],
  entry: Entry,
  offset: Offset,
) {
  require are_coprime(factors), holds_entries(offsets, factors, earlier)
  require every _, listed in offsets { listed.is_over(factors) }
  require offset.is_over(factors), offset.distance(factors).is_same(entry.distance())
  require entry.distance().is_within_a_semitone()
  claim match offsets.get(entry.interval.simple()) {
    some(listed) => listed.is_same(offset) == is_sound(entry, earlier)
      and listed.is_same(offset) == listed.distance(factors).is_same(entry.distance())
    none => is_sound(entry, earlier)
  }

  if offsets.get(entry.interval.simple()) is some(listed) {
    same_exactly_when_equal(listed, offset, factors)
    same_as_either(offset.distance(factors), entry.distance(), listed.distance(factors))

    prove every other in earlier {
      if other.interval.simple() == entry.interval.simple() {
        entry.distance().is_same(other.distance())
          == entry.distance().is_same(listed.distance(factors))
      }
    }
  }
}

proof fn same_power(base: Int, power: Int) { claim big.power(base, power) == base.power(power) }
