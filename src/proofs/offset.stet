// Why a pitch has only one set of powers.
part of offset

proof fn power_keeps_out(factor: Factor, base: Factor, power: Int, number: Int) {
  require shares_no_divisor(factor, base), number >= 1, number % factor != 0
  claim (base.power(power) * number) % factor != 0
  decreases power

  if power > 0 {
    power_keeps_out(factor, base, power - 1, number)
    rest = base.power(power - 1) * number
    prove base.power(power) * number == base * rest
    if (base * rest) % factor == 0 { divides_other(factor, base, rest) }
  }
}

// Powers of the other factors never make a multiple of this one.
proof fn distance_keeps_out(factor: Factor, offset: Offset, others: [Factor], number: Int) {
  require every other in others { shares_no_divisor(factor, other) }
  require number >= 1, number % factor != 0
  claim (offset.distance(others).top * number) % factor != 0
  claim (offset.distance(others).bottom * number) % factor != 0
  decreases others.size

  if others.last() is some(last) {
    rest = others[..others.size - 1]
    power = twelfths(last, offset.power(last))
    distance_keeps_out(factor, offset, rest, number)
    power_keeps_out(factor, last, max(power, 0), offset.distance(rest).top * number)
    power_keeps_out(factor, last, max(-power, 0), offset.distance(rest).bottom * number)
    prove offset.distance(others).top * number
      == last.power(max(power, 0)) * (offset.distance(rest).top * number)
    prove offset.distance(others).bottom * number
      == last.power(max(-power, 0)) * (offset.distance(rest).bottom * number)
  }
}

proof fn one_power_fits(factor: Factor, a: Int, a_power: Int, b: Int, b_power: Int) {
  require a >= 1, b >= 1, a % factor != 0, b % factor != 0, a_power >= 0, b_power >= 0
  require a * factor.power(a_power) == b * factor.power(b_power)
  claim a_power == b_power and a == b
  decreases a_power

  if a_power > 0 and b_power > 0 {
    prove factor * (a * factor.power(a_power - 1)) == factor * (b * factor.power(b_power - 1))
    one_power_fits(factor, a, a_power - 1, b, b_power - 1)
  } else if a_power > 0 {
    division_is_unique(b, factor, a * factor.power(a_power - 1), 0)
  } else if b_power > 0 {
    division_is_unique(a, factor, b * factor.power(b_power - 1), 0)
  }
}

proof fn powers_are_unique(a: Offset, b: Offset, factors: [Factor]) {
  require are_coprime(factors)
  claim if a.distance(factors).is_same(b.distance(factors)) {
    every factor in factors { a.power(factor) == b.power(factor) }
  }

  claim if every factor in factors { a.power(factor) == b.power(factor) } {
    a.distance(factors) == b.distance(factors)
  }

  decreases factors.size

  if factors.last() is some(last) {
    rest = factors[..factors.size - 1]
    powers_are_unique(a, b, rest)
    if a.distance(factors).is_same(b.distance(factors)) {
      (a_rest, b_rest) = (a.distance(rest), b.distance(rest))
      (in_a, in_b) = (twelfths(last, a.power(last)), twelfths(last, b.power(last)))
      distance_keeps_out(last, a, rest, 1)
      distance_keeps_out(last, b, rest, 1)
      distance_keeps_out(last, a, rest, b_rest.bottom)
      distance_keeps_out(last, b, rest, a_rest.bottom)
      power_of_sum(last, max(in_a, 0), max(-in_b, 0))
      power_of_sum(last, max(in_b, 0), max(-in_a, 0))
      one_power_fits(
        last,
        a_rest.top * b_rest.bottom,
        max(in_a, 0) + max(-in_b, 0),
        b_rest.top * a_rest.bottom,
        max(in_b, 0) + max(-in_a, 0),
      )
    }
  }
}
