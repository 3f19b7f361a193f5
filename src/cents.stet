// How offsets are shown. This is the only place where a pitch is rounded.
import ./offset { Offset }

// The offset's size to two places, or none if that would be 0.00.
fn rounded_size(offset: Offset) -> Text? {
  size = offset.cents().abs().to_fixed(2)
  if size == "0.00" { none } else { size }
}

// Such as +1.96, -21.51 or 0.00.
pub fn signed(offset: Offset) -> Text {
  size = rounded_size(offset) else return "0.00"
  if offset.cents() < 0.0 { "-{size}" } else { "+{size}" }
}

// Such as "21.51 cents flat of piano tuning".
pub fn against_piano(offset: Offset) -> Text {
  if offset.is_same(Offset.zero()) { return "exactly at piano tuning" }
  size = rounded_size(offset) else return "less than 0.01 cents from piano tuning"
  "{size} cents {if offset.cents() < 0.0 { "flat" } else { "sharp" }} of piano tuning"
}

// The size of a gap that isn't 0, such as "21.51 cents (81/80)".
pub fn gap(offset: Offset) -> Text {
  size = rounded_size(offset) else "less than 0.01"
  if offset.size_as_ratio() is some(ratio) { "{size} cents ({ratio})" } else { "{size} cents" }
}
