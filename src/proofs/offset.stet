// Why a pitch has only one set of powers, and why sums of powers are sums of distances.
part of offset

proof fn power_keeps_out(factor: Factor, base: Factor, power: Int, number: Int) {
  require shares_no_divisor(factor, base), number >= 1, number % factor != 0
  claim (base.power(power) * number) % factor != 0
  decreases power

  if power > 0 {
    power_keeps_out(factor, base, power - 1, number)
    rest = base.power(power - 1) * number
    if (base * rest) % factor == 0 { divides_other(factor, base, rest) }
  }
}

// Powers of the other factors never make a multiple of this one.
proof fn distance_keeps_out(factor: Factor, offset: Offset, others: [Factor], number: Int) {
  require every other in others { shares_no_divisor(factor, other) }
  require number >= 1, number % factor != 0
  claim (offset.distance(others).top * number) % factor != 0
  claim (offset.distance(others).bottom * number) % factor != 0
  decreases others.size

  if others.last() is some(last) {
    rest = others[..others.size - 1]
    power = twelfths(last, offset.power(last))
    distance_keeps_out(factor, offset, rest, number)
    power_keeps_out(factor, last, max(power, 0), offset.distance(rest).top * number)
    power_keeps_out(factor, last, max(-power, 0), offset.distance(rest).bottom * number)
  }
}

proof fn one_power_fits(factor: Factor, a: Int, a_power: Int, b: Int, b_power: Int) {
  require a >= 1, b >= 1, a % factor != 0, b % factor != 0, a_power >= 0, b_power >= 0
  require a * factor.power(a_power) == b * factor.power(b_power)
  claim a_power == b_power and a == b
  decreases a_power

  if a_power > 0 and b_power > 0 {
    one_power_fits(factor, a, a_power - 1, b, b_power - 1)
  } else if a_power > 0 {
    division_is_unique(b, factor, a * factor.power(a_power - 1), 0)
  } else if b_power > 0 {
    division_is_unique(a, factor, b * factor.power(b_power - 1), 0)
  }
}

proof fn powers_are_unique(a: Offset, b: Offset, factors: [Factor]) {
  require are_coprime(factors)
  claim if a.distance(factors).is_same(b.distance(factors)) {
    every factor in factors { a.power(factor) == b.power(factor) }
  }

  claim if every factor in factors { a.power(factor) == b.power(factor) } {
    a.distance(factors) == b.distance(factors)
  }

  decreases factors.size

  if factors.last() is some(last) {
    rest = factors[..factors.size - 1]
    powers_are_unique(a, b, rest)
    if a.distance(factors).is_same(b.distance(factors)) {
      (a_rest, b_rest) = (a.distance(rest), b.distance(rest))
      (in_a, in_b) = (twelfths(last, a.power(last)), twelfths(last, b.power(last)))
      distance_keeps_out(last, b, rest, 1)
      distance_keeps_out(last, a, rest, b_rest.bottom)
      distance_keeps_out(last, b, rest, a_rest.bottom)
      power_of_sum(last, max(in_a, 0), max(-in_b, 0))
      power_of_sum(last, max(in_b, 0), max(-in_a, 0))
      one_power_fits(
        last,
        a_rest.top * b_rest.bottom,
        max(in_a, 0) + max(-in_b, 0),
        b_rest.top * a_rest.bottom,
        max(in_b, 0) + max(-in_a, 0),
      )
    }
  }
}

pub proof fn no_powers(offset: Offset, factors: [Factor]) {
  require every factor in factors { offset.power(factor) == 0 }
  claim offset.distance(factors) == Distance.zero()
  decreases factors.size

  if factors.size > 0 { no_powers(offset, factors[..factors.size - 1]) }
}

proof fn lone_factor(offset: Offset, factor: Factor, factors: [Factor]) {
  require are_coprime(factors), factors.has(factor)
  require every other: Factor { other == factor or offset.power(other) == 0 }
  claim offset.distance(factors)
    == Distance.of_power(factor, twelfths(factor, offset.power(factor)))
  decreases factors.size

  rest = factors[..factors.size - 1]
  if factors[factors.size - 1] == factor {
    no_powers(offset, rest)
  } else {
    lone_factor(offset, factor, rest)
  }
}

// Adding powers stacks the distances.
pub proof fn distances_add(a: Offset, b: Offset, sum: Offset, factors: [Factor]) {
  require every factor: Factor { sum.power(factor) == a.power(factor) + b.power(factor) }
  claim sum.distance(factors).is_same(a.distance(factors).plus(b.distance(factors)))
  decreases factors.size

  if factors.last() is some(last) {
    rest = factors[..factors.size - 1]
    (in_a, in_b) = (twelfths(last, a.power(last)), twelfths(last, b.power(last)))
    distances_add(a, b, sum, rest)
    powers_add(last, in_a, in_b)
    same_sums(
      sum.distance(rest),
      Distance.of_power(last, in_a + in_b),
      a.distance(rest).plus(b.distance(rest)),
      Distance.of_power(last, in_a).plus(Distance.of_power(last, in_b)),
    )
  }
}

// The same for two sums, which needn't fit in an Offset.
pub proof fn distances_balance(a: Offset, b: Offset, c: Offset, d: Offset, factors: [Factor]) {
  require every factor: Factor {
    a.power(factor) + b.power(factor) == c.power(factor) + d.power(factor)
  }

  claim a.distance(factors)
    .plus(b.distance(factors))
    .is_same(c.distance(factors).plus(d.distance(factors)))
  decreases factors.size

  if factors.last() is some(last) {
    rest = factors[..factors.size - 1]
    distances_balance(a, b, c, d, rest)
    powers_add(last, twelfths(last, a.power(last)), twelfths(last, b.power(last)))
    powers_add(last, twelfths(last, c.power(last)), twelfths(last, d.power(last)))
    regroup(a.distance(rest), a.part_of(last), b.distance(rest), b.part_of(last))
    regroup(c.distance(rest), c.part_of(last), d.distance(rest), d.part_of(last))
    left = a.part_of(last).plus(b.part_of(last))
    right = c.part_of(last).plus(d.part_of(last))
    same_through(
      left,
      Distance.of_power(last, twelfths(last, a.power(last) + b.power(last))),
      right,
    )
    same_sums(
      a.distance(rest).plus(b.distance(rest)),
      left,
      c.distance(rest).plus(d.distance(rest)),
      right,
    )
  }
}

// If `a` and `b` stand for two distances, the sum of their powers stands for the sum of those.
pub proof fn adds(
  a: Offset,
  b: Offset,
  sum: Offset,
  of_a: Distance,
  of_b: Distance,
  factors: [Factor],
) {
  require every factor: Factor { sum.power(factor) == a.power(factor) + b.power(factor) }
  require a.distance(factors).is_same(of_a), b.distance(factors).is_same(of_b)
  claim sum.distance(factors).is_same(of_a.plus(of_b))

  distances_add(a, b, sum, factors)
  same_through(
    sum.distance(factors),
    a.distance(factors).plus(b.distance(factors)),
    of_a.plus(of_b),
  )
}

pub proof fn subtracts(
  a: Offset,
  b: Offset,
  rest: Offset,
  of_a: Distance,
  of_b: Distance,
  factors: [Factor],
) {
  require every factor: Factor { rest.power(factor) == a.power(factor) - b.power(factor) }
  require a.distance(factors).is_same(of_a), b.distance(factors).is_same(of_b)
  claim rest.distance(factors).is_same(of_a.minus(of_b))

  distances_add(rest, b, a, factors)
  same_through(
    rest.distance(factors),
    a.distance(factors).minus(b.distance(factors)),
    of_a.minus(of_b),
  )
}
