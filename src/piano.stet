// Piano lines, at which the piano gives the choir its pitch again.
import ./key { is_key_line }
import ./source { Line }

// Whether the line is meant as a piano line, even if it's miswritten.
pub fn is_piano_line(line: Line) -> Bool { line.is_meant_as("piano") }

// Whether a piano line comes after the last chord among these lines.
pub spec fn ends_after_piano(lines: [Line]) -> Bool {
  last = lines.last() else return false
  if is_key_line(last) { ends_after_piano(lines[..lines.size - 1]) } else { is_piano_line(last) }
}

// Whether the last of these lines is the first chord after a piano line, which takes its pitch.
pub spec fn takes_piano_pitch(lines: [Line]) -> Bool {
  last = lines.last() else return false
  not (is_key_line(last) or is_piano_line(last)) and ends_after_piano(lines[..lines.size - 1])
}

test "a line with a colon or another first word isn't a piano line" {
  text =
    each("piano: C E G", "piano:", "piano solo: C", "bar 9: piano", "pianos", "C piano", "piané")
  expect not is_piano_line(Line { number: 1, text })
}
