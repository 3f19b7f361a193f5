import ./factors { coprime_factors }

fn offset(top: Positive, bottom: Positive, semitones: Int) -> Offset {
  Offset.of(Ratio { top, bottom }, semitones, [2, 3, 5, 7])
}

fn cents_of_a_hundred(top: Positive, bottom: Positive, semitones: Int) -> Text {
  var total = Offset.zero()
  for _ in 0..100 { total = total.plus(offset(top, bottom, semitones)) }
  total.cents().text()
}

test cents_of_a_hundred {
  3, 2, 7  => "195.50"
  5, 4, 4  => "-1368.63"
  7, 4, 10 => "-3117.41"
  2, 1, 12 => "0.00"
}

test "a major and a minor third make exactly a fifth" {
  expect offset(5, 4, 4).plus(offset(6, 5, 3)).is_same(offset(3, 2, 7))
}

test "octaves and common divisors make no difference" {
  expect offset(9, 4, 14).is_same(offset(63, 56, 2))
}

test "the two whole tones differ by 81/80" {
  (wide, narrow) = (offset(9, 8, 2), offset(10, 9, 2))
  expect not wide.is_same(narrow)
  expect wide.minus(narrow).size_as_ratio() == Ratio { top: 81, bottom: 80 }
  expect narrow.minus(wide).size_as_ratio() == Ratio { top: 81, bottom: 80 }
}

test "some offsets have no ratio to show" {
  expect offset(3, 2, 7).size_as_ratio() is none
  var commas = Offset.zero()
  for _ in 0..10 { commas = commas.plus(offset(81, 80, 0)) }
  expect commas.size_as_ratio() is none
}

test "many steps that cancel leave exactly nothing" {
  var total = Offset.zero()
  for _ in 0..1000 { total = total.plus(offset(5, 4, 4)).plus(offset(6, 5, 3)) }
  for _ in 0..1000 { total = total.minus(offset(3, 2, 7)) }
  expect total.is_same(Offset.zero())
  expect total.cents() == 0
}

test "a ratio is flat exactly when its top is the smaller term" (top: Positive, other: Positive) {
  bottom = each(other, top, max(top - 1, 1))
  factors = coprime_factors([top, bottom])
  expect Offset.of(Ratio { top, bottom }, 0, factors).is_flat() == (top < bottom)
  expect Offset.of(Ratio { top: bottom, bottom: top }, 0, factors).is_flat() == (bottom < top)
}

// The logarithm's differences shrink by about 2^63 with each order, and alternate in sign. So the
// ninth is over 500 binary places from 0.
test "an offset has a direction, however slight it is" {
  terms: List<Positive> = List.filled_by(10, at => Int.max_value() - 9 + at)
  factors = coprime_factors(terms)
  var offsets = terms.map(top => Offset.of(Ratio { top, bottom: 1 }, 0, factors))
  for order in 1..=9 {
    offsets = List.filled_by(offsets.size - 1, at => offsets[at + 1].minus(offsets[at]))
    expect offsets[0].is_flat() == (order % 2 == 0)
    expect Offset.zero().minus(offsets[0]).is_flat() == (order % 2 == 1)
  }
}
