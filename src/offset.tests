fn offset(top: Positive, bottom: Positive, semitones: Int) -> Offset {
  Offset.of(Ratio { top, bottom }, semitones, [2, 3, 5, 7])
}

fn cents_of_a_hundred(top: Positive, bottom: Positive, semitones: Int) -> Text {
  var total = Offset.zero()
  for _ in 0..100 { total = total.plus(offset(top, bottom, semitones)) }
  total.cents().text()
}

test cents_of_a_hundred {
  3, 2, 7  => "195.50"
  5, 4, 4  => "-1368.63"
  7, 4, 10 => "-3117.41"
  2, 1, 12 => "0.00"
}

test "a major and a minor third make exactly a fifth" {
  expect offset(5, 4, 4).plus(offset(6, 5, 3)).is_same(offset(3, 2, 7))
}

test "octaves and common divisors make no difference" {
  expect offset(9, 4, 14).is_same(offset(63, 56, 2))
}

test "the two whole tones differ by 81/80" {
  (wide, narrow) = (offset(9, 8, 2), offset(10, 9, 2))
  expect not wide.is_same(narrow)
  expect wide.minus(narrow).size_as_ratio() == Ratio { top: 81, bottom: 80 }
  expect narrow.minus(wide).size_as_ratio() == Ratio { top: 81, bottom: 80 }
}

test "some offsets have no ratio to show" {
  expect offset(3, 2, 7).size_as_ratio() is none
  var commas = Offset.zero()
  for _ in 0..10 { commas = commas.plus(offset(81, 80, 0)) }
  expect commas.size_as_ratio() is none
}

test "many steps that cancel leave exactly nothing" {
  var total = Offset.zero()
  for _ in 0..1000 { total = total.plus(offset(5, 4, 4)).plus(offset(6, 5, 3)) }
  for _ in 0..1000 { total = total.minus(offset(3, 2, 7)) }
  expect total.is_same(Offset.zero())
  expect total.cents() == 0
}
