// These tests run the real main on a simulated machine.
import server/scenarios { run_command, start_command }
import ./end_to_end/tool { just, printed, refused }

const sinking: [u8] = embed "../examples/sinking.chords"

fn with_tool(scene: fn()) {
  scenarios.run(main, autostart: false, () => {
    scenarios.write_file("just", just)
    scenarios.write_file("sinking", sinking)
    scene()
  })
}

test "a key's mistakes are reported at their lines" with scenarios {
  with_tool(() => {
    scenarios.write_file("triads", "m3 = 6/5\nM3 = 5/4\nP5 = 3/2")
    (piece, message) = each(
      ("key C\nC E G\nF# A# C#", "3: the table has no ratio for A4, from the key C up to F#"),
      ("key C\nC E G\nA ~C ~E", "3: the table has no ratio for M6, from the key C up to A"),
      ("key D#\nD# D#\n~Eb", "3: the table has no ratio for d2, from the key D# up to Eb"),
      ("key C\nC E G\nkey D", "3: the table has no ratio for M2, from the key C up to D"),
      ("key C\nkey F\nkey H", "2: the table has no ratio for P4, from the key C up to F"),
      ("C E G\nkey G\nG B D", "2: the first key line has to come before the first chord"),
      ("C E G\nkey G", "2: the first key line has to come before the first chord"),
      ("C E G\n~D\nkey G", "2: D is held, but the chord before doesn't have it"),
      ("key C\n~C E G", "2: C can't be held into the first chord"),
      ("key C\nG B D\nkey G\n~C", "4: the table has no ratio for P4, from the key G up to C"),
      (
        "key C\nC C\nkey ~G",
        "3: expected key and one note with no ~, such as key G or key F# minor",
      ),
      ("key C\nkey G", " there are no chords"),
    )

    expect run_command("triads -", input: piece) == refused(1, "standard input:{message}")
  })
}

test "a ~ in the first chord after a piano line is a mistake" with scenarios {
  with_tool(() => {
    (piece, line) = each(
      ("key C\nC E G\nA ~C ~E\nD F ~A\npiano\nG B ~D\n", 6),
      ("C E G\npiano\n~C E G", 3),  // It agrees with the piano.
      ("C E G\nA ~C ~E\npiano\n~A C E", 4),
      ("key C\nC E G\npiano\nA ~C ~E", 4),
      ("piano\n~C E G", 2),
      ("C E G\npiano\nD ~F A", 3),
      ("C E G A D\npiano\n~D F ~A", 3),
      ("C E G\npiano\n\nalto: ~E", 4),
      ("key C\nC E G\nkey G\npiano\n~G B D", 5),
      ("key C\nC E G\npiano\nkey G\nG B D ~G", 5),
    )

    message = "a note can't be held across a piano line, so remove the ~ or the piano line"
    expect run_command("just -", input: piece) == refused(1, "standard input:{line}: {message}")
  })
}

test "a miswritten piano line is a mistake that shows the right form" with scenarios {
  with_tool(() => {
    line = each("piano C", "Piano", "PIANO // verse 2: all", "piano\u{a0}piano", "piAno key G")
    expect run_command("just -", input: "C E G\nA ~C ~E\n{line}\nC E G\n")
      == refused(1, "standard input:3: expected piano alone on its line, in lower case")
  })
}

test "a piano line isn't a chord, and excuses no other mistake" with scenarios {
  with_tool(() => {
    (piece, message) = each(
      ("piano\n// no chords yet\n", " there are no chords"),
      ("C E G\npiano\nG B D\n~C E G", "4: C is held, but the chord before doesn't have it"),
      ("C E G\npiano\nkey G\nG B D", "3: the first key line has to come before the first chord"),
      ("key C\npiano\nkey D#\nD# A#", "3: the table has no ratio for A2, from the key C up to D#"),
      ("key C\nC C\npiano\nD# D#", "4: the table has no ratio for A2, from the key C up to D#"),
    )

    expect run_command("just -", input: piece) == refused(1, "standard input:{message}")
  })
}

test "just one note with no ~ is a mistake, labeled or not" with scenarios {
  with_tool(() => {
    line = each("piano: C", "key change: A", "C", "F# // rehearsal letter")
    next = each("C E G", "F A ~C")
    message = "one note with no ~ isn't a chord, and a unison is written twice, as in C C"
    expect run_command("just -", input: "C E G\nA ~C ~E\n{line}\n{next}\n")
      == refused(1, "standard input:3: {message}")
  })
}

test "a pasted table and piece may have no-break spaces and tabs" with scenarios {
  with_tool(() => {
    scenarios.write_file("pasted", "M3\u{a0}=\u{a0}5/4")
    expect run_command("pasted -", input: "12\tAmen\u{a0}: C E") == printed("""
      line  label    root  drift  slip  tuned from
         1  12 Amen  C      0.00        the piano

      The last root, C, is exactly at piano tuning.
      """)
  })
}

test "a mistake is reported with its file and line, and nothing else is printed" with scenarios {
  with_tool(() => {
    expect run_command("sinking just")
      == refused(1, "sinking:2: expected an interval and its ratio, such as M3 = 5/4")
    expect run_command("just -", input: "~C E G")
      == refused(1, "standard input:1: C can't be held into the first chord")
    expect run_command("just -", input: "C E G\n\nD ~F A")
      == refused(1, "standard input:3: F is held, but the chord before doesn't have it")
    scenarios.write_file("empty", "// to be written\n")
    expect run_command("just empty") == refused(1, "empty: there are no chords")
  })
}

test "of several mistakes, the one on the earliest line is reported" with scenarios {
  with_tool(() => {
    scenarios.write_file("typos", "M3 = 4/5\nP5 3/2\nm3 = 6/5\rM6 = 5/3")
    expect run_command("typos sinking")
      == refused(1, "typos:1: 4/5 is more than a semitone from the piano's M3")
    expect run_command("just -", input: concat(["C E G\n~D F\n", [0xff]]))
      == refused(1, "standard input:2: D is held, but the chord before doesn't have it")
  })
}

test "a line that can't be read is never skipped" with scenarios {
  with_tool(() => {
    scenarios.write_file("latin", concat(["M3 = 5/4\n", [0xff]]))
    expect run_command("latin sinking") == refused(1, "latin:2: this isn't UTF-8 text")
    expect run_command("just -", input: concat(["C E G\n", [0xff]]))
      == refused(1, "standard input:2: this isn't UTF-8 text")
  })
}

test "a UTF-16 file is refused for its encoding, and not for its line ends" with scenarios {
  with_tool(() => {
    expect run_command("just -", input: concat([[0xff, 0xfe, 'C', 0, '\r', 0, '\n', 0]]))
      == refused(1, "standard input:1: this isn't UTF-8 text")
  })
}

test "files that can't be read, and the command line" with scenarios {
  with_tool(() => {
    expect run_command(each("just x", "x sinking")) == refused(2, "\"x\": no such file or folder")
    expect run_command("just").exit_code == 2
    expect run_command("--help").stdout.contains("M3 = 5/4")
    expect run_command("--help").stdout.contains("key F# minor")
    expect run_command("--help").stdout.contains("`piano`")
  })
}

test "a reader that goes away ends the tool with 141" with scenarios {
  with_tool(() => {
    process = start_command("just sinking")
    process.close_output()
    expect process.wait_for_exit(1m) == 141
  })
}

test "a piece's file may have a byte-order mark, CR LF and music signs" with scenarios {
  with_tool(() => {
    piece = "\u{feff}// three major thirds\r\nbar 1:2: C E G\r\n\r\n~E G♯ B\r\n"
      + "~A♭ C E♭ // respelled\r\n~C E G\r\n"
    scenarios.write_file("thirds", piece)
    expect run_command("just thirds") == printed("""
      line  label    root   drift    slip  tuned from
         2  bar 1:2  C       0.00          the piano
         4           E     -13.69          held E
         5           Ab    -27.37          held Ab
         6           C     -41.06  -41.06  held C

      The last root, C, is 41.06 cents flat of piano tuning.
      """)
  })
}

test "a compound interval can't contradict its simple one" with scenarios {
  with_tool(() => {
    scenarios.write_file("twice", "M2 = 9/8\nM3 = 5/4\nP5 = 3/2\nM9 = 20/9\nm3 = 5/6\n")
    expect run_command("twice -", input: "C E G\n")
      == refused(1, "twice:4: M9 = 20/9 contradicts an earlier line's ratio for M2")
  })
}

test "a note can't be held from two chords back" with scenarios {
  with_tool(() => {
    expect run_command("just -", input: "C E G\nG B D\n\n~C E G\n")
      == refused(1, "standard input:4: C is held, but the chord before doesn't have it")
  })
}

test "a missing interval isn't worked out from its inversion" with scenarios {
  with_tool(() => {
    scenarios.write_file("triad", "M3 = 5/4\nP5 = 3/2\n")
    expect run_command("triad -", input: "C E G\n~G C\n")
      == refused(1, "standard input:2: the table has no ratio for P4, from the root G up to C")
  })
}

test "a key line between a piano line and its chord needs its interval" with scenarios {
  with_tool(() => {
    expect run_command("just -", input: "key E\nE G# B\npiano\nkey Ab\nAb C Eb\n")
      == refused(1, "standard input:4: the table has no ratio for d4, from the key E up to Ab")
  })
}
