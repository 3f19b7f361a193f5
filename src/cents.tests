import ./factors { Positive, coprime_factors }
import ./offset { Ratio }

fn offset(top: Positive, bottom: Positive) -> Offset {
  Offset.of(Ratio { top, bottom }, 0, coprime_factors([top, bottom]))
}

test signed {
  offset(81, 80)          => "+21.51"
  offset(80, 81)          => "-21.51"
  offset(1, 1)            => "0.00"
  offset(999999, 1000000) => "0.00"
}

test against_piano {
  offset(81, 80)          => "21.51 cents sharp of piano tuning"
  offset(80, 81)          => "21.51 cents flat of piano tuning"
  offset(3, 3)            => "exactly at piano tuning"
  offset(999999, 1000000) => "less than 0.01 cents from piano tuning"
}

test gap {
  offset(125, 128)                      => "41.06 cents (128/125)"
  offset(999999, 1000000)               => "less than 0.01 cents (1000000/999999)"
  offset(1 << 62, 1).plus(offset(4, 1)) => "76800.00 cents"
}

// Cents are a sum of large terms that nearly cancel, so this is where rounding could show.
test "sixteen million steps of the largest terms show no false drift" {
  var (tiny, comma) = (offset(9223372036854775783, 9223372036854775782), offset(81, 80))
  for _ in 0..24 { (tiny, comma) = (tiny.plus(tiny), comma.plus(comma)) }
  expect signed(tiny) == "0.00"
  expect against_piano(tiny) == "less than 0.01 cents from piano tuning"
  expect signed(comma) == "+360815665.92"
}
