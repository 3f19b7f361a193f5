// Splits whole numbers into factors that share no divisor. Like primes, such factors can make a
// number in only one way. Unlike primes, they're quick to find however large the numbers are.

pub type Positive = Int where it >= 1
pub type Factor = Int where it >= 2

// Returns factors, no two of which share a divisor, whose powers make each of `numbers`. One of
// them is always 2, since pitches are measured against octaves.
pub fn coprime_factors(numbers: [Positive]) -> List<Factor> {
  var factors: List<Factor> = [2], pending = copy numbers
  while pending.pop() is some(number) {
    if number == 1 { continue }
    shared_at = factors.find_where(factor => factor.gcd(number) > 1) else {
      factors.push(number)
      continue
    }

    // This ends, because each split divides the product of both lists by `divisor`.
    factor = factors.swap_remove(shared_at)
    divisor = factor.gcd(number)
    pending.extend([factor / divisor, number / divisor, divisor])
  }

  factors
}

// Returns each factor as many times as it divides `number`, which has to be made of `factors`.
pub fn factorize(number: Positive, factors: [Factor]) -> List<Factor> {
  var rest = number, found = List<Factor>()
  for factor in factors {
    while rest % factor == 0 {
      rest /= factor
      found.push(factor)
    }
  }

  if rest != 1 { panic("the factors were found from other numbers") }
  found
}
