import ./source { Mistake }

fn cents_of(table: Str, name: Str) -> Text? {
  interval = Interval.parse(name) else panic("not an interval")
  RatioTable.parse(table).offset_of(interval).map(offset => offset.cents().to_fixed(2))
}

test cents_of {
  "M3 = 5/4 // pure\nP5=3 / 2", "M3"              => "-13.69"
  "M3 = 5/4 // pure\nP5=3 / 2", "P5"              => "1.96"
  "M3 = 5/4", "m3"                                => none
  "", "P1"                                        => "0.00"
  "A6 = 7/4\nm7 = 9/5", "A6"                      => "-31.17"
  "A6 = 7/4\nm7 = 9/5", "m7"                      => "17.60"
  "M9 = 9/4", "M2"                                => "3.91"
  "d8 = 48/25", "d1"                              => "29.33"
  "P1 = 1/1\nP8 = 2/1\nM2 = 9/8\nM9 = 18/8", "M2" => "3.91"
  "P5 = 9223372036854775783/6148914691236517183", "P5" => "1.96"
}

fn mistake_in(table: Str) -> Text {
  _ = RatioTable.parse(table) catch Mistake(mistake) { return "{mistake.line}: {mistake.message}" }
  "none"
}

test mistake_in {
  "M3 5/4"              => "1: expected an interval and its ratio, such as M3 = 5/4"
  "\nP3 = 5/4"          => "2: 'P3' isn't an interval, such as m3, M3, P5, A4 or d7"
  "M3 = 4/5"            => "1: 4/5 is more than a semitone from the piano's M3"
  "P5 = 4/3"            => "1: 4/3 is more than a semitone from the piano's P5"
  "M2 = 9/8\nM9 = 20/9" => "2: M9 = 20/9 contradicts an earlier line's ratio for M2"
  "P8 = 201/100"        => "1: unisons and octaves are always pure, so P8 can't be 201/100"
}

test "a ratio is two whole numbers above 0" {
  ratio = each("", "5", "1.25", "5/0", "0/4", "-5/-4", "5/4/3", "9223372036854775808/4")
  expect mistake_in("M3 = {ratio}").starts_with("1: '{ratio}' isn't a ratio")
}
