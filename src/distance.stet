// What the claims mean by a pitch. None of this runs.
import ./factors { Positive }

// The distance between two pitches, as the twelfth power of the ratio of their frequencies. That
// makes a semitone on the piano 2/1, so pure and piano intervals are both exact fractions.
pub spec data Distance { top: Int, bottom: Int } where top >= 1, bottom >= 1

pub spec fn Distance.of_ratio(top: Int, bottom: Int) -> Distance {
  require top >= 1, bottom >= 1

  Distance { top: top.power(12), bottom: bottom.power(12) }
}

// `base` to a power that may be negative.
pub spec fn Distance.of_power(base: Positive, power: Int) -> Distance {
  Distance { top: base.power(max(power, 0)), bottom: base.power(max(-power, 0)) }
}

pub spec fn Distance.of_semitones(count: Int) -> Distance { Distance.of_power(2, count) }

pub spec fn Distance.plus(self, other: Distance) -> Distance {
  Distance { top: @top * other.top, bottom: @bottom * other.bottom }
}

pub spec fn Distance.minus(self, other: Distance) -> Distance {
  Distance { top: @top * other.bottom, bottom: @bottom * other.top }
}

pub spec fn Distance.is_same(self, other: Distance) -> Bool {
  @top * other.bottom == other.top * @bottom
}

pub spec fn Distance.zero() -> Distance { Distance { top: 1, bottom: 1 } }

pub spec fn Distance.is_within_a_semitone(self) -> Bool {
  @top <= 2 * @bottom and @bottom <= 2 * @top
}

pub proof fn same_through(a: Distance, b: Distance, c: Distance) {
  require a.is_same(b), b.is_same(c)
  claim a.is_same(c)
}

pub proof fn same_as_either(a: Distance, b: Distance, other: Distance) {
  require a.is_same(b)
  claim other.is_same(a) == other.is_same(b)
}

pub proof fn same_sums(a: Distance, b: Distance, other_a: Distance, other_b: Distance) {
  require a.is_same(other_a), b.is_same(other_b)
  claim a.plus(b).is_same(other_a.plus(other_b))
  claim a.minus(b).is_same(other_a.minus(other_b))
}

pub proof fn regroup(a: Distance, b: Distance, c: Distance, d: Distance) {
  claim a.plus(b).plus(c.plus(d)) == a.plus(c).plus(b.plus(d))
}

pub proof fn powers_add(base: Positive, a: Int, b: Int) {
  claim Distance.of_power(base, a + b)
    .is_same(Distance.of_power(base, a).plus(Distance.of_power(base, b)))

  power_of_sum(base, max(a, 0), max(b, 0))
  power_of_sum(base, max(-a, 0), max(-b, 0))
  power_of_sum(base, max(a, 0) + max(b, 0), max(-(a + b), 0))
  power_of_sum(base, max(-a, 0) + max(-b, 0), max(a + b, 0))
}
