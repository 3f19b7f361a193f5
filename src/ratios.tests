import ./source { Mistake }

fn cents_of(table: Str, name: Str) -> Text? {
  interval = Interval.parse(name) else panic("not an interval")
  RatioTable.parse(table).offset_of(interval).map(offset => offset.cents().text())
}

test cents_of {
  "M3 = 5/4 // pure\nP5=3 / 2", "M3"              => "-13.69"
  "M3 = 5/4 // pure\nP5=3 / 2", "P5"              => "1.96"
  "M3 = 5/4", "m3"                                => none
  "", "P1"                                        => "0.00"
  "A6 = 7/4\nm7 = 9/5", "A6"                      => "-31.17"
  "A6 = 7/4\nm7 = 9/5", "m7"                      => "17.60"
  "M9 = 9/4", "M2"                                => "3.91"
  "d8 = 48/25", "d1"                              => "29.33"
  "P1 = 1/1\nP8 = 2/1\nM2 = 9/8\nM9 = 18/8", "M2" => "3.91"
  "P5 = 9223372036854775783/6148914691236517183", "P5" => "1.96"
}

fn mistake_in(table: Str) -> Text {
  _ = RatioTable.parse(table) catch Mistake(mistake) { return "{mistake.line}: {mistake.message}" }
  "none"
}

test mistake_in {
  "M3 5/4"              => "1: expected an interval and its ratio, such as M3 = 5/4"
  "\nP3 = 5/4"          => "2: 'P3' isn't an interval, such as m3, M3, P5, A4 or d7"
  "M3 = 4/5"            => "1: 4/5 is more than a semitone from the piano's M3"
  "P5 = 4/3"            => "1: 4/3 is more than a semitone from the piano's P5"
  "M2 = 9/8\nM9 = 20/9" => "2: M9 = 20/9 contradicts an earlier line's ratio for M2"
  "P15 = 401/100"       => "1: unisons and octaves are always pure, so P15 can't be 401/100"
  "P8 = 201/100"        => "1: unisons and octaves are always pure, so P8 can't be 201/100"
}

test "a ratio is two whole numbers above 0" {
  ratio = each("", "5", "1.25", "5/0", "0/4", "-5/-4", "+5/4", "5/4/3", "9223372036854775808/4")
  expect mistake_in("M3 = {ratio}").starts_with("1: '{ratio}' isn't a ratio")
}

fn is_too_far(line: Str) -> Bool {
  mistake = mistake_in(line)
  expect mistake == "none" or mistake.contains("is more than a semitone from")
  mistake != "none"
}

test is_too_far {
  "m2 = 1/1"                   => false  // This is exactly a semitone narrow.
  "m2 = 7/7"                   => false
  "m2 = 999/1000"              => true
  "M7 = 2/1"                   => false  // This is exactly a semitone wide.
  "M7 = 2001/1000"             => true
  "M14 = 4/1"                  => false
  "d1 = 1/1"                   => false
  "d2 = 17/18"                 => false  // -98.95 cents
  "d2 = 16/17"                 => true   // -104.96 cents
  "d2 = 18/17"                 => false
  "d2 = 17/16"                 => true
  "M3 = 9223372036854775807/1" => true
  "M3 = 1/9223372036854775807" => true
}

// The tops are the least and the greatest that are within a semitone, over a bottom of 10^18. They
// were worked out with 60 digits, and a float can't tell them from their neighbors.
test "the last ratio within a semitone is taken, and the next is refused" {
  (name, least, greatest) = each(
    ("m2", 1000000000000000000, 1122462048309372981),
    ("M3", 1189207115002721067, 1334839854170034364),
    ("P5", 1414213562373095049, 1587401051968199474),
    ("M7", 1781797436280678610, 2000000000000000000),
    ("M9", 2118926188718590530, 2378414230005442133),
    ("dd1", 840896415253714544, 943874312681693496),
  )

  bottom = 1_000_000_000_000_000_000
  expect is_too_far("{name} = {least - 1}/{bottom}")
  expect not is_too_far("{name} = {least}/{bottom}")
  expect not is_too_far("{name} = {greatest}/{bottom}")
  expect is_too_far("{name} = {greatest + 1}/{bottom}")
}
