// How offsets are shown. This is the only place where a pitch is rounded.
import ./offset { Offset }

// Such as +1.96, -21.51 or 0.00.
pub fn signed(offset: Offset) -> Text {
  cents = offset.cents()
  if cents > 0 { "+{cents}" } else { "{cents}" }
}

// Such as "21.51 cents flat of piano tuning".
pub fn against_piano(offset: Offset) -> Text {
  if offset.is_same(Offset.zero()) { return "exactly at piano tuning" }
  cents = offset.cents()
  if cents == 0 { return "less than 0.01 cents from piano tuning" }
  "{cents.abs()} cents {if cents < 0 { "flat" } else { "sharp" }} of piano tuning"
}

// The size of a gap that isn't 0, such as "21.51 cents (81/80)".
pub fn gap(offset: Offset) -> Text {
  cents = offset.cents().abs()
  size = if cents == 0 { "less than 0.01" } else { "{cents}" }
  if offset.size_as_ratio() is some(ratio) { "{size} cents ({ratio})" } else { "{size} cents" }
}
