fn sorted_factors(numbers: [Positive]) -> List<Factor> { coprime_factors(numbers).sorted() }

test "factors are split only as far as the numbers need" {
  expect sorted_factors([]) == [2]
  expect sorted_factors([15, 8]) == [2, 15]
  expect sorted_factors([15, 8, 9]) == [2, 3, 5]
  expect sorted_factors([9223372036854775783]) == [2, 9223372036854775783]  // It's a prime.
}

fn check_factors(numbers: [Positive]) {
  factors = coprime_factors(numbers)
  expect factors.has(2)
  for at, factor in factors { expect factors[..at].all(other => other.gcd(factor) == 1) }
  for number in numbers {
    var product = 1
    for factor in factorize(number, factors) { product *= factor }
    expect product == number
  }
}

test "the factors share no divisor, and make every number" (numbers: List<Positive>) {
  check_factors(numbers)
}

test "the same holds for numbers with much in common" (triples: List<(u8, u8, u8)>) {
  check_factors(triples.map(((a, b, c)) => (Int(a) + 1).pow(3) * (Int(b) + 1) * (Int(c) + 1)))
}
