// The number theory behind the claims in factors.stet.
part of factors

proof fn gcd_is_one(a: Positive, b: Positive) {
  require a.gcd(b) <= 1
  claim shares_no_divisor(a, b) and shares_no_divisor(b, a)
}

proof fn split_shrinks(a: Int, b: Int, divisor: Int) {
  require a >= 1, b >= 1, divisor >= 2, a % divisor == 0, b % divisor == 0
  claim a / divisor + b / divisor + divisor <= a + b
}

spec fn joined(factors: [Int], pending: [Int]) -> [Int] { factors + pending }

// Each split lowers this.
spec fn excess(numbers: [Int]) -> Int {
  claim if every number in numbers { number >= 1 } { result >= 0 }

  numbers.sum() - numbers.size
}

spec fn makes_all(factors: [Int], numbers: [Int]) -> Bool {
  every number in numbers { is_made_of(number, factors) }
}

proof fn makes_itself(numbers: [Int]) {
  require every number in numbers { number >= 1 }
  claim makes_all(numbers, numbers)
}

// One of the factors that a number above 1 is made of.
spec fn a_factor_of(number: Int, factors: [Int]) -> Int {
  claim result >= 2
  claim if number != 1 and is_made_of(number, factors) {
    factors.has(result)
      and number == result * (number / result)
      and number % result == 0
      and 1 <= number / result < number
      and is_made_of(number / result, factors)
  }

  factors.first_where(
    factor => factor >= 2 and number % factor == 0 and is_made_of(number / factor, factors)
  ) else 2
}

proof fn made_with(factor: Int, number: Int, factors: [Int]) {
  require factor >= 2, factors.has(factor), is_made_of(number, factors)
  claim is_made_of(factor * number, factors)
}

proof fn makes_product(a: Int, b: Int, factors: [Int]) {
  require is_made_of(a, factors), is_made_of(b, factors)
  claim is_made_of(a * b, factors)
  decreases a

  if a > 1 {
    factor = a_factor_of(a, factors)
    makes_product(a / factor, b, factors)
    made_with(factor, a / factor * b, factors)
  }
}

proof fn split_makes(number: Int, divisor: Int, factors: [Int]) {
  require number >= 1, divisor >= 2, number % divisor == 0
  require factors.has(divisor), factors.has(number / divisor)
  claim is_made_of(number, factors)
}

proof fn remade(number: Int, before: [Int], after: [Int]) {
  require is_made_of(number, before), makes_all(after, before)
  claim is_made_of(number, after)
  decreases number

  if number > 1 {
    factor = a_factor_of(number, before)
    remade(number / factor, before, after)
    makes_product(factor, number / factor, after)
  }
}

// A step loses nothing if each number that it takes away can be made of those that are left.
proof fn rearranged(wanted: [Int], before: [Int], after: [Int]) {
  require makes_all(before, wanted)
  require every number in before {
    number == 1 or (number > 1 and after.has(number)) or is_made_of(number, after)
  }

  claim makes_all(after, wanted)

  prove every number in wanted { is_made_of(number, after) } by { remade(number, before, after) }
}

// Euclid's algorithm, which writes a common divisor of a and b as a * x + b * y.
spec data Bezout { x: Int, y: Int, divisor: Int, a_over: Int, b_over: Int }

spec fn bezout(a: Int, b: Int) -> Bezout {
  decreases b
  claim a * result.x + b * result.y == result.divisor
  claim if a >= 1 and b >= 0 {
    result.divisor >= 1
      and a == result.a_over * result.divisor
      and b == result.b_over * result.divisor
  }

  if b <= 0 {
    return Bezout { x: 1, y: 0, divisor: a, a_over: 1, b_over: 0 }
  }

  next = bezout(b, a.floor_mod(b))
  times = a.floor_div(b)
  Bezout {
    x: next.y,
    y: next.x - times * next.y,
    divisor: next.divisor,
    a_over: times * next.a_over + next.b_over,
    b_over: next.a_over,
  }
}

// Euclid's lemma: a factor that divides a product, and shares nothing with one side, divides the
// other.
pub proof fn divides_other(factor: Factor, other: Int, number: Int) {
  require other >= 1, number >= 0, shares_no_divisor(factor, other), (other * number) % factor == 0
  claim number % factor == 0

  Bezout { x, y, divisor, a_over, b_over } = bezout(factor, other)
  division_is_unique(factor, divisor, a_over, 0)
  prove divisor <= factor

  // The two share no divisor, so factor * x + other * y is 1.
  prove divisor == 1

  // Multiplying that by the number shows it to be a multiple of the factor.
  prove number == (x * number + y * (other * number / factor)) * factor
}

proof fn still_made(number: Int, factor: Factor, factors: [Factor]) {
  require are_coprime(factors),
    factors.has(factor),
    is_made_of(number, factors),
    number % factor == 0
  claim is_made_of(number / factor, factors)
  decreases number

  other = a_factor_of(number, factors)
  if other != factor {
    rest = number / other
    divides_other(factor, other, rest)
    still_made(rest, factor, factors)
    made_with(other, rest / factor, factors)
    division_is_unique(number, factor, other * (rest / factor), 0)
  }
}

proof fn made_without_first(number: Int, factors: [Factor]) {
  require factors.size > 0, is_made_of(number, factors), number % factors[0] != 0
  claim is_made_of(number, factors[1..])
  decreases number

  if number > 1 {
    other = a_factor_of(number, factors)
    rest = number / other

    made_without_first(rest, factors)
  }
}
