// Each mistake is refused with its file and line.
import server/scenarios
import ./tool { refused, run_on, run_tool, sinking }

with scenarios

// Either file.

test "a mistake is reported with its file and line, and nothing else is printed" {
  expect run_tool("sinking just")
    == refused(1, "sinking:2: expected an interval and its ratio, such as M3 = 5/4")
  expect run_on("~C E G") == refused(1, "standard input:1: C can't be held into the first chord")
  expect run_on("C E G\n\nD ~F A")
    == refused(1, "standard input:3: F is held, but the chord before doesn't have it")
  expect run_tool("just empty", files: [("empty", "// to be written\n")])
    == refused(1, "empty: there are no chords")
}

test "of several mistakes, the one on the earliest line is reported" {
  expect run_on(sinking, ratios: "M3 = 4/5\nP5 3/2\nm3 = 6/5\rM6 = 5/3")
    == refused(1, "ratios:1: 4/5 is more than a semitone from the piano's M3")
  expect run_on(concat(["C E G\n~D F\n", [0xff]]))
    == refused(1, "standard input:2: D is held, but the chord before doesn't have it")
}

test "a line that can't be read is never skipped" {
  expect run_on(sinking, ratios: concat(["M3 = 5/4\n", [0xff]]))
    == refused(1, "ratios:2: this isn't UTF-8 text")
  expect run_on(concat(["C E G\n", [0xff]]))
    == refused(1, "standard input:2: this isn't UTF-8 text")
}

test "a UTF-16 file is refused for its encoding, and not for its line ends" {
  expect run_on(concat([[0xff, 0xfe, 'C', 0, '\r', 0, '\n', 0]]))
    == refused(1, "standard input:1: this isn't UTF-8 text")
}

// The table.

test "a compound interval can't contradict its simple one" {
  ratios = "M2 = 9/8\nM3 = 5/4\nP5 = 3/2\nM9 = 20/9\nm3 = 5/6\n"
  expect run_on("C E G\n", ratios)
    == refused(1, "ratios:4: M9 = 20/9 contradicts an earlier line's ratio for M2")
}

test "a missing interval isn't worked out from its inversion" {
  ratios = "M3 = 5/4\nP5 = 3/2\n"
  expect run_on("C E G\n~G C\n", ratios)
    == refused(1, "standard input:2: the table has no ratio for P4, from the root G up to C")
}

// Chords.

test "just one note with no ~ is a mistake, labeled or not" {
  line = each("piano: C", "key change: A", "C", "F# // rehearsal letter")
  next = each("C E G", "F A ~C")
  message = "one note with no ~ isn't a chord, and a unison is written twice, as in C C"
  expect run_on("C E G\nA ~C ~E\n{line}\n{next}\n") == refused(1, "standard input:3: {message}")
}

test "a note can't be held from two chords back" {
  expect run_on("C E G\nG B D\n\n~C E G\n")
    == refused(1, "standard input:4: C is held, but the chord before doesn't have it")
}

// Key lines.

test "a key's mistakes are reported at their lines" {
  ratios = "m3 = 6/5\nM3 = 5/4\nP5 = 3/2"
  (piece, message) = each(
    ("key C\nC E G\nF# A# C#", "3: the table has no ratio for A4, from the key C up to F#"),
    ("key C\nC E G\nA ~C ~E", "3: the table has no ratio for M6, from the key C up to A"),
    ("key D#\nD# D#\n~Eb", "3: the table has no ratio for d2, from the key D# up to Eb"),
    ("key C\nC E G\nkey D", "3: the table has no ratio for M2, from the key C up to D"),
    ("key C\nkey F\nkey H", "2: the table has no ratio for P4, from the key C up to F"),
    ("C E G\nkey G\nG B D", "2: the first key line has to come before the first chord"),
    ("C E G\nkey G", "2: the first key line has to come before the first chord"),
    ("C E G\n~D\nkey G", "2: D is held, but the chord before doesn't have it"),
    ("key C\n~C E G", "2: C can't be held into the first chord"),
    ("key C\nG B D\nkey G\n~C", "4: the table has no ratio for P4, from the key G up to C"),
    ("key C\nC C\nkey ~G", "3: expected key and one note with no ~, such as key G or key F# minor"),
    ("key C\nkey G", " there are no chords"),
  )

  expect run_on(piece, ratios) == refused(1, "standard input:{message}")
}

test "a key line between a piano line and its chord needs its interval" {
  expect run_on("key E\nE G# B\npiano\nkey Ab\nAb C Eb\n")
    == refused(1, "standard input:4: the table has no ratio for d4, from the key E up to Ab")
}

// Piano lines.

test "a ~ in the first chord after a piano line is a mistake" {
  (piece, line) = each(
    ("key C\nC E G\nA ~C ~E\nD F ~A\npiano\nG B ~D\n", 6),
    ("C E G\npiano\n~C E G", 3),  // It agrees with the piano.
    ("C E G\nA ~C ~E\npiano\n~A C E", 4),
    ("key C\nC E G\npiano\nA ~C ~E", 4),
    ("piano\n~C E G", 2),
    ("C E G\npiano\nD ~F A", 3),
    ("C E G A D\npiano\n~D F ~A", 3),
    ("C E G\npiano\n\nalto: ~E", 4),
    ("key C\nC E G\nkey G\npiano\n~G B D", 5),
    ("key C\nC E G\npiano\nkey G\nG B D ~G", 5),
  )

  message = "a note can't be held across a piano line, so remove the ~ or the piano line"
  expect run_on(piece) == refused(1, "standard input:{line}: {message}")
}

test "a miswritten piano line is a mistake that shows the right form" {
  line = each("piano C", "Piano", "PIANO // verse 2: all", "piano\u{a0}piano", "piAno key G")
  expect run_on("C E G\nA ~C ~E\n{line}\nC E G\n")
    == refused(1, "standard input:3: expected piano alone on its line, in lower case")
}

test "a piano line isn't a chord, and excuses no other mistake" {
  (piece, message) = each(
    ("piano\n// no chords yet\n", " there are no chords"),
    ("C E G\npiano\nG B D\n~C E G", "4: C is held, but the chord before doesn't have it"),
    ("C E G\npiano\nkey G\nG B D", "3: the first key line has to come before the first chord"),
    ("key C\npiano\nkey D#\nD# A#", "3: the table has no ratio for A2, from the key C up to D#"),
    ("key C\nC C\npiano\nD# D#", "4: the table has no ratio for A2, from the key C up to D#"),
  )

  expect run_on(piece) == refused(1, "standard input:{message}")
}
