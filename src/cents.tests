import big { Integer }
import ./factors { Positive, coprime_factors }
import ./model
import ./offset { Ratio }

fn offset(top: Positive, bottom: Positive, semitones: Int = 0) -> Offset {
  Offset.of(Ratio { top, bottom }, semitones, coprime_factors([top, bottom]))
}

// Where that many such steps lead.
fn times(step: Offset, count: Int) -> Offset {
  if count == 0 { return Offset.zero() }
  twice = times(step.plus(step), count / 2)
  if count % 2 == 0 { twice } else { twice.plus(step) }
}

test signed {
  offset(81, 80)          => "+21.51"
  offset(80, 81)          => "-21.51"
  offset(1, 1)            => "0.00"
  offset(999999, 1000000) => "0.00"
}

test against_piano {
  offset(81, 80)          => "21.51 cents sharp of piano tuning"
  offset(80, 81)          => "21.51 cents flat of piano tuning"
  offset(3, 3)            => "exactly at piano tuning"
  offset(999999, 1000000) => "less than 0.01 cents from piano tuning"
}

test gap {
  offset(125, 128)                      => "41.06 cents (128/125)"
  offset(999999, 1000000)               => "less than 0.01 cents (1000000/999999)"
  offset(1 << 62, 1).plus(offset(4, 1)) => "76800.00 cents"
}

// Cents are a sum of large terms that nearly cancel, so this is where rounding could show.
test "sixteen million steps of the largest terms show no false drift" {
  var (tiny, comma) = (offset(9223372036854775783, 9223372036854775782), offset(81, 80))
  for _ in 0..24 { (tiny, comma) = (tiny.plus(tiny), comma.plus(comma)) }
  expect signed(tiny) == "0.00"
  expect against_piano(tiny) == "less than 0.01 cents from piano tuning"
  expect signed(comma) == "+360815665.92"
}

// These were worked out with 60 digits. Each is just short of the next hundredth's half.
test "the last place is right after a long run of one interval" {
  expect signed(times(offset(9223372036854775783, 6148914691236517183, 7), 23_111)) == "+45182.02"
  expect signed(times(offset(1498307, 1000000, 7), 106_104)) == "-9.42"
  expect signed(times(offset(80, 81), 200_206)) == "-4305688.21"
}

type Semitones = Int where -756 <= it <= 756  // A ratio spans at most 63 octaves.
data Step { top: Positive, bottom: Positive, semitones: Semitones }

// The steps are repeated up to 3^22 times, which is over thirty billion.
fn check_drifts(steps: [Step]) {
  factors = coprime_factors(steps.flat_map(step => [step.top, step.bottom]))
  var drift = Offset.zero(), cents = Integer.from_int(0)
  for Step { top, bottom, semitones } in steps {
    drift = drift.plus(Offset.of(Ratio { top, bottom }, semitones, factors))
    cents = cents.add(model.fine_cents(top, bottom, semitones))
  }

  for _ in 0..=22 {
    expect signed(drift) == model.fine_drift(cents)
    (drift, cents) = (times(drift, 3), cents.mul_int(3))
  }
}

test "a drift is its true value to the nearest hundredth, at every length" (steps: [Step; 3]) {
  check_drifts(steps)
}

// As in a real table, where the drift is far smaller than the terms that it's summed from.
test "so it is when each ratio is near the piano's" (steps: [Step; 3]) {
  check_drifts(steps.map(step => {
    semitones = (12.0 * (F64(step.top) / F64(step.bottom)).log2()).round()
    Step { ..step, semitones: semitones.to_int_clamped(-756, 756) }
  }))
}
