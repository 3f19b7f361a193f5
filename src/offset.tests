fn offset(top: Positive, bottom: Positive, semitones: Int) -> Offset {
  Offset.of(Ratio { top, bottom }, semitones, [2, 3, 5, 7])
}

fn cents_text(top: Positive, bottom: Positive, semitones: Int) -> Text {
  offset(top, bottom, semitones).cents().to_fixed(4)
}

test cents_text {
  3, 2, 7  => "1.9550"
  5, 4, 4  => "-13.6863"
  7, 4, 10 => "-31.1741"
  2, 1, 12 => "0.0000"
}

test "a major and a minor third make exactly a fifth" {
  expect offset(5, 4, 4).plus(offset(6, 5, 3)).is_same(offset(3, 2, 7))
}

test "octaves and common divisors make no difference" {
  expect offset(9, 4, 14).is_same(offset(63, 56, 2))
}

test "the two whole tones differ by 81/80" {
  (wide, narrow) = (offset(9, 8, 2), offset(10, 9, 2))
  expect not wide.is_same(narrow)
  expect wide.minus(narrow).size_as_ratio() == Ratio { top: 81, bottom: 80 }
  expect narrow.minus(wide).size_as_ratio() == Ratio { top: 81, bottom: 80 }
}

test "some offsets have no ratio to show" {
  expect offset(3, 2, 7).size_as_ratio() is none
  var commas = Offset.zero()
  for _ in 0..10 { commas = commas.plus(offset(81, 80, 0)) }
  expect commas.size_as_ratio() is none
}

test "many steps that cancel leave exactly nothing" {
  var total = Offset.zero()
  for _ in 0..1000 { total = total.plus(offset(5, 4, 4)).plus(offset(6, 5, 3)) }
  for _ in 0..1000 { total = total.minus(offset(3, 2, 7)) }
  expect total.is_same(Offset.zero())
  expect total.cents() == 0.0
}
