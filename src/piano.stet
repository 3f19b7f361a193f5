// Piano lines, at which the piano gives the choir its pitch again.
import ./source { Line }

// Whether the line is meant as a piano line, even if it's miswritten.
pub fn is_piano_line(line: Line) -> Bool { line.is_meant_as("piano") }

pub fn is_miswritten_piano_line(line: Line) -> Bool { line.text != "piano" }

test "a line with a colon or another first word isn't a piano line" {
  text =
    each("piano: C E G", "piano:", "piano solo: C", "bar 9: piano", "pianos", "C piano", "piané")
  expect not is_piano_line(Line { number: 1, text })
}
