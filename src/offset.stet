// Exact distances from piano tuning. Nothing here is rounded but the result of `cents`.
part proofs/offset

import big { Integer }
import ./distance { Distance, powers_add, regroup, same_sums, same_through }
import ./factors {
  Factor, Positive, are_coprime, divides_other, factorize, is_made_of, product, shares_no_divisor,
}
import ./logs { fine_log2, log_places }

pub type Cents = Decimal(2)

pub data Ratio { top: Positive, bottom: Positive }

pub Ratio is Shown {
  fn text(self) -> Text { "{@top}/{@bottom}" }
}

// How much wider the ratio is than that many semitones on the piano.
pub spec fn Ratio.wider_than(self, semitones: Int) -> Distance {
  Distance.of_ratio(@top, @bottom).minus(Distance.of_semitones(semitones))
}

// How far a pitch is from its key on the piano, as the ratio of their frequencies. That ratio is
// kept as the power of each factor. The power of 2 is counted in twelfths, since a semitone on the
// piano is the twelfth root of 2.
//
// Offsets that are used together have to come from one list of `coprime_factors`. Then two of them
// are the same pitch exactly when all their powers are the same.
pub type Offset { powers: Map<Factor, Int> }

pub fn Offset.power(self, factor: Factor) -> Int { @powers.get(factor) else 0 }

// The offset has no power of anything but these factors.
pub spec fn Offset.is_over(self, factors: [Factor]) -> Bool {
  every factor: Factor { @power(factor) == 0 or factors.has(factor) }
}

// The distance that the powers of these factors stand for.
pub spec fn Offset.distance(self, factors: [Factor]) -> Distance {
  last = factors.last() else return Distance.zero()
  @distance(factors[..factors.size - 1]).plus(@part_of(last))
}

spec fn Offset.part_of(self, factor: Factor) -> Distance {
  Distance.of_power(factor, twelfths(factor, @power(factor)))
}

// Only the power of 2 is kept in twelfths already.
spec fn twelfths(factor: Factor, power: Int) -> Int {
  if factor == 2 { power } else { 12 * power }
}

// Equal pitches have equal powers, and different pitches never do.
pub proof fn same_exactly_when_equal(a: Offset, b: Offset, factors: [Factor]) {
  require are_coprime(factors), a.is_over(factors), b.is_over(factors)
  claim a.distance(factors).is_same(b.distance(factors))
    == every factor: Factor { a.power(factor) == b.power(factor) }

  powers_are_unique(a, b, factors)
}

// No distance from the piano.
pub fn Offset.zero() -> Offset {
  claim every factor: Factor { result.power(factor) == 0 }

  Offset { powers: Map() }
}

// How much wider `ratio` is than that many semitones on the piano, as powers of `factors`.
pub fn Offset.of(ratio: Ratio, semitones: Int, factors: [Factor]) -> Offset {
  proved require are_coprime(factors),
    is_made_of(ratio.top, factors),
    is_made_of(ratio.bottom, factors)
  proved require factors.has(2)
  claim result.is_over(factors)
  claim result.distance(factors).is_same(ratio.wider_than(semitones))

  (top, bottom) = (Offset.of_term(ratio.top, factors), Offset.of_term(ratio.bottom, factors))
  piano = Offset.of_factor(2, semitones)
  sung = top.minus(bottom)
  wider = sung.minus(piano)
  proof lone_factor(piano, 2, factors)
  proof subtracts(
    top,
    bottom,
    sung,
    Distance.of_ratio(ratio.top, 1),
    Distance.of_ratio(ratio.bottom, 1),
    factors,
  )
  proof subtracts(
    sung,
    piano,
    wider,
    Distance.of_ratio(ratio.top, ratio.bottom),
    Distance.of_semitones(semitones),
    factors,
  )
  wider
}

// The ratio `term`/1.
fn Offset.of_term(term: Positive, factors: [Factor]) -> Offset {
  proved require are_coprime(factors), is_made_of(term, factors)
  claim result.is_over(factors)
  claim result.distance(factors).is_same(Distance.of_ratio(term, 1))

  var offset = Offset.zero()
  found = factorize(term, factors)
  proof no_powers(offset, factors)
  for at, factor in found {
    invariant offset.distance(factors).is_same(Distance.of_ratio(product(found[..at]), 1))

    step = Offset.of_factor(factor, parts_per_power(factor))
    spec before = offset
    offset = offset.plus(step)
    proof lone_factor(step, factor, factors)
    proof power_of_product(product(found[..at]), factor, 12)
    proof adds(
      before,
      step,
      offset,
      Distance.of_ratio(product(found[..at]), 1),
      Distance.of_ratio(factor, 1),
      factors,
    )
  }

  offset
}

fn Offset.of_factor(factor: Factor, power: Int) -> Offset {
  claim every other: Factor {
    result.power(other) == if other == factor { power } else { 0 }
  }

  var powers = Map<Factor, Int>()
  powers[factor] = power
  Offset { powers }
}

fn parts_per_power(factor: Factor) -> Int {
  if factor == 2 { 12 } else { 1 }
}

pub fn Offset.plus(self, other: Offset) -> Offset {
  claim every factor: Factor { result.power(factor) == @power(factor) + other.power(factor) }

  var sum = copy self
  sum.add(other)
  sum
}

pub fn Offset.add(edit self, other: Offset) {
  claim every factor: Factor {
    @power(factor) == (old self).power(factor) + other.power(factor)
  }

  for factor, power in other.powers { @powers.get_or_insert(factor, 0) += power }
}

pub fn Offset.minus(self, other: Offset) -> Offset {
  claim every factor: Factor { result.power(factor) == @power(factor) - other.power(factor) }

  var powers = copy @powers
  for factor, power in other.powers { powers.get_or_insert(factor, 0) -= power }
  Offset { powers }
}

// Use this in place of `==`, which tells a power of 0 from one that isn't listed.
pub fn Offset.is_same(self, other: Offset) -> Bool {
  claim result == every factor: Factor { @power(factor) == other.power(factor) }

  @powers.all((factor, power) => other.power(factor) == power)
    and other.powers.all((factor, power) => @power(factor) == power)
}

// The nearest hundredth of a cent, which is only for showing.
pub fn Offset.cents(self) -> Cents { Cents.units(@hundredths_by_floats() else @fine_hundredths()) }

// Floats are quick, but their error grows with the powers. Returns none if it could matter.
fn Offset.hundredths_by_floats(self) -> Int? {
  (low, high) = @float_bounds()
  if low.round() == high.round() { low.round().to_int() } else { none }
}

// The least and the most hundredths of a cent that the offset can be.
fn Offset.float_bounds(self) -> (F64, F64) {
  var sum = 0.0, size = 0.0
  for factor, power in @powers {
    term = F64(power) * F64(hundredths_per_log(factor)) * F64(factor).log2()
    sum += term
    size += term.abs()
  }

  // Each term is rounded a few times as it's worked out, and once more as it's added.
  doubt = size * F64(@powers.size + 8) * F64.epsilon()
  (sum - doubt, sum + doubt)
}

fn Offset.fine_hundredths(self) -> Int {
  halves = @fine_sum(log_places).shr(log_places - 1)
  halves.add_int(1).shr(1).to_int() else panic("no piece that fits in memory drifts so far")
}

// The offset in hundredths of a cent, times 2^places.
fn Offset.fine_sum(self, places: Int) -> Integer {
  var sum = Integer.from_int(0)
  for factor, power in @powers {
    log = fine_log2(factor, places).to_integer()
    sum = sum.add(log.mul_int(hundredths_per_log(factor)).mul_int(power))
  }

  sum
}

// Whether the offset is below 0, however slightly.
pub fn Offset.is_flat(self) -> Bool {
  (low, high) = @float_bounds()
  if high < 0.0 { return true }
  if low > 0.0 or @is_same(Offset.zero()) { return false }

  // Each logarithm is out by up to 4 in its last place, however many it has. The offset isn't 0, so
  // with enough places the sum outgrows that.
  var doubt = Integer.from_int(0), places = log_places
  for factor, power in @powers {
    doubt = doubt.add(Integer.from_int(power).abs().mul_int(4 * hundredths_per_log(factor)))
  }

  loop {
    sum = @fine_sum(places)
    if sum.abs().compare(doubt) > 0 { return sum.sign() < 0 }
    places *= 2
  }
}

// An octave has 120,000 hundredths of a cent.
fn hundredths_per_log(factor: Factor) -> Int { 120_000 / parts_per_power(factor) }

// The offset's size as a ratio in lowest terms, with the larger term on top. Returns none if it
// isn't a ratio of whole numbers, or if those don't fit in an Int.
pub fn Offset.size_as_ratio(self) -> Ratio? {
  var above = 1, below = 1
  for factor, parts in @powers {
    if parts % parts_per_power(factor) != 0 { return none }
    edit term = if parts > 0 { above } else { below }
    term = try term.checked_mul(try Int(factor).checked_pow(parts.abs() / parts_per_power(factor)))
  }

  Ratio { top: max(above, below), bottom: min(above, below) }
}
