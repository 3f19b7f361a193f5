// What the ratio table and the piece have in common: lines, comments and mistakes.
import unicode

// Some editors break lines with these: a vertical tab, a form feed, and three of Unicode's.
const other_line_breaks: List<Text> = ["\u{b}", "\u{c}", "\u{85}", "\u{2028}", "\u{2029}"]

// `text` has no comment, and no space around it.
pub data Line { number: Int, text: Str }

pub data Mistake { line: Int, message: Text }

pub fn Line.mistake(self, take message: Text) -> Mistake { Mistake { line: @number, message } }

// The lines that have more than space and a comment, up to the first that can't be read. Its
// mistake is kept for last, since one of the lines above it may have a mistake too.
pub data Source { lines: List<Line>, unreadable: Mistake? }

pub fn Source.of(file: [u8]) -> Source {
  spec all = without_mark(file).parts('\n')
  spec read = if result.unreadable is some(mistake) { mistake.line - 1 } else { all.size }
  claim 0 <= read <= all.size and has_content_of(result.lines, all[..read])
  claim if result.unreadable is not none {
    read < all.size and content_of(read + 1, all[read]) fails
  }

  var lines = List<Line>(), number = 0
  for bytes in without_mark(file).split('\n') {
    invariant 0 <= number <= all.size and _rest.remaining() == all[number..]

    number += 1
    text = content_of(number, bytes) catch mistake { return Source { lines, unreadable: mistake } }
    if not text.is_empty() { lines.push(Line { number, text }) }
  }

  Source { lines, unreadable: none }
}

// The lines are those of `all` that aren't blank, in order and with their own numbers.
spec fn has_content_of(lines: [Line], all: [[u8]]) -> Bool {
  (every at in 1..lines.size { lines[at - 1].number < lines[at].number })
    and (every line in lines {
      1 <= line.number <= all.size
        and content_of(line.number, all[line.number - 1]) returns text
        and text == line.text
        and not text.is_empty()
    })
    and every at, bytes in all {
      content_of(at + 1, bytes) returns text
        and (text.is_empty() or any line in lines { line.number == at + 1 })
    }
}

// Drops a byte-order mark.
fn without_mark(file: [u8]) -> [u8] { file.strip_prefix("\u{feff}") else file }

fn content_of(line: Int, bytes: [u8]) -> Str {
  // The encoding comes first, since in another one, ordinary text can look like a line break.
  line_bytes = bytes.trim()
  (content, _) = line_bytes.cut_bytes("//")
  text = content.utf8() else fail Mistake { line, message: "this isn't UTF-8 text" }

  // Taken as a space, a line break would run several chords together, or hide them in a comment.
  if line_bytes.has('\r') {
    fail Mistake { line, message: "lines have to end with LF or CR LF, and not CR alone" }
  }

  // Most lines are printable ASCII, and needn't be searched for each of the others.
  is_printable = line_bytes.all(byte => byte is ' '..='~')
  if not is_printable and other_line_breaks.any(line_break => line_bytes.contains(line_break)) {
    fail Mistake { line, message: "lines have to end with LF or CR LF, and not another line break" }
  }

  unicode.trim(text)
}

test "comments and blank lines are left out, but counted" {
  source = Source.of("\u{feff}// title\r\n\r\n C E // tonic\r\nG")
  expect source.lines == [Line { number: 3, text: "C E" }, Line { number: 4, text: "G" }]
  expect source.unreadable is none
}

test "a line that can't be read is a mistake" {
  expect Source.of(['C', '\n', 0xff]).unreadable is some(Mistake { line: 2, .. })
  expect Source.of("// title\rC E\rG B\r").unreadable is some(Mistake { line: 1, .. })
}

test "no other line break joins two lines into one" {
  line_break = each("\u{b}", "\u{c}", "\u{85}", "\u{2028}", "\u{2029}")
  first = each("C E G", "// title")
  expect Source.of("\n{first}{line_break}G B D").unreadable is some(Mistake { line: 2, .. })
}

test "a line of no-break spaces is blank" {
  expect Source.of("\u{a0}\n\u{a0} // rest\nC").lines == [Line { number: 3, text: "C" }]
}

// In a wider encoding, any byte of any character can look like a line break or a comment.
test "text in UTF-16 or UTF-32 is refused as not UTF-8" (units: List<u16>) {
  (width, is_big_endian) = (each(2, 4), each(false, true))
  marked: List<u16> = [0xfeff] + units + [0x0d, 0x0a]
  file = marked.flat_map(unit => {
    bytes = copy u32(unit).le_bytes()[..width]
    if is_big_endian { bytes.reversed() } else { bytes }
  })

  expect Source.of(file).unreadable == Mistake { line: 1, message: "this isn't UTF-8 text" }
}
