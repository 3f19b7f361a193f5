// Splits whole numbers into factors that share no divisor. Like primes, such factors can make a
// number in only one way. Unlike primes, they're quick to find however large the numbers are.
part proofs/factors

pub type Positive = Int where it >= 1
pub type Factor = Int where it >= 2

pub spec fn shares_no_divisor(a: Int, b: Int) -> Bool {
  opaque
  every divisor: Factor { a % divisor != 0 or b % divisor != 0 }
}

pub spec fn are_coprime(factors: [Factor]) -> Bool {
  every i, a in factors {
    every j, b in factors { i == j or shares_no_divisor(a, b) }
  }
}

// The number is a product of these, each taken any number of times.
pub spec fn is_made_of(number: Int, factors: [Int]) -> Bool {
  decreases number

  if number <= 1 { return number == 1 }
  any factor in factors {
    factor >= 2 and number % factor == 0 and is_made_of(number / factor, factors)
  }
}

pub spec fn product(factors: [Factor]) -> Int {
  claim result >= 1

  last = factors.last() else return 1
  product(factors[..factors.size - 1]) * last
}

// Returns factors, no two of which share a divisor, whose powers make each of `numbers`. One of
// them is always 2, since pitches are measured against octaves.
pub fn coprime_factors(numbers: [Positive]) -> List<Factor> {
  claim are_coprime(result)
  claim every number in numbers { is_made_of(number, result) }
  claim result.has(2)
  claim terminates

  var factors: List<Factor> = [2], pending = copy numbers
  spec wanted = joined([2], numbers)
  proof makes_itself(wanted)
  while pending.pop() is some(number) {
    invariant are_coprime(factors)
    invariant makes_all(joined(factors, pending), wanted)
    decreases (excess(factors) + excess(pending), pending.size)

    spec before = joined(factors, pending + [number])
    if number == 1 {
      proof rearranged(wanted, before, joined(factors, pending))
      continue
    }

    shared_at = factors.find_where(factor => factor.gcd(number) > 1) else {
      prove every factor in factors {
        shares_no_divisor(factor, number) and shares_no_divisor(number, factor)
      } by {
        gcd_is_one(factor, number)
      }

      factors.push(number)
      proof rearranged(wanted, before, joined(factors, pending))
      continue
    }

    spec (had, waiting) = (factors, pending)
    factor = factors.swap_remove(shared_at)
    divisor = factor.gcd(number)
    pending.extend([factor / divisor, number / divisor, divisor])

    // This ends, because the three pieces add up to no more than the two that they replace.
    prove excess(factors) == excess(had) - factor + 1
    prove excess(pending) == excess(waiting) + factor / divisor + number / divisor + divisor - 3
    proof split_shrinks(factor, number, divisor)
    proof split_makes(factor, divisor, joined(factors, pending))
    proof split_makes(number, divisor, joined(factors, pending))
    prove every each in had { each == factor or factors.has(each) }
    prove every each in before {
      each == factor or each == number or joined(factors, pending).has(each)
    }

    // Only `factor` and `number` are gone, and their pieces make them.
    proof rearranged(wanted, before, joined(factors, pending))
  }

  prove joined(factors, pending) == factors
  prove is_made_of(wanted[0], factors)
  factors
}

// Returns each factor as many times as it divides `number`.
pub fn factorize(number: Positive, factors: [Factor]) -> List<Factor> {
  proved require are_coprime(factors), is_made_of(number, factors)
  claim product(result) == number
  claim every factor in result { factors.has(factor) }
  claim never panics

  var rest = number, found = List<Factor>()
  for at, factor in factors {
    while rest % factor == 0 {
      invariant product(found) * rest == number and is_made_of(rest, factors[at..])

      proof still_made(rest, factor, factors[at..])
      rest /= factor
      found.push(factor)
    }

    proof made_without_first(rest, factors[at..])
  }

  if rest != 1 { panic("the factors were found from other numbers") }
  found
}
