// What the ratio table and the piece have in common: lines, comments and mistakes.

// `text` has no comment, and no space around it.
pub data Line { number: Int, text: Str }

pub data Mistake { line: Int, message: Text }

pub fn Line.mistake(self, take message: Text) -> Mistake { Mistake { line: @number, message } }

// Returns the lines that have more than space and a comment.
pub fn content_lines(file: [u8]) -> List<Line> {
  var lines = List<Line>(), number = 0
  for bytes in (file.strip_prefix("\u{feff}") else file).split('\n') {
    number += 1

    // Taken as a space, a lone CR would run several chords together.
    if bytes.trim().has('\r') {
      fail Mistake { line: number, message: "lines have to end with LF or CR LF, and not CR alone" }
    }

    (content, _) = bytes.cut_bytes("//")
    text = content.trim().utf8()
      else fail Mistake { line: number, message: "this isn't UTF-8 text" }
    if not text.is_empty() { lines.push(Line { number, text }) }
  }

  lines
}

test "comments and blank lines are left out, but counted" {
  expect content_lines("\u{feff}// title\r\n\r\n C E // tonic\r\nG")
    == [Line { number: 3, text: "C E" }, Line { number: 4, text: "G" }]
}

test "a line that can't be read is a mistake" {
  expect content_lines(['C', '\n', 0xff]) fails Mistake { line: 2, .. }
  expect content_lines("// title\rC E\rG B\r") fails Mistake { line: 1, .. }
}
