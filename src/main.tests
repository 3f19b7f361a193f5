// These tests run the real main on a simulated machine.
import server/scenarios { run_command, start_command }
import ./end_to_end/tool { just, printed, refused }

const sinking: [u8] = embed "../examples/sinking.chords"

fn with_tool(scene: fn()) {
  scenarios.run(main, autostart: false, () => {
    scenarios.write_file("just", just)
    scenarios.write_file("sinking", sinking)
    scene()
  })
}

test "a key comes back to the pitch that the piano gave it" with scenarios {
  with_tool(() => {
    piece = """
      key C
      C E G
      key D minor
      D F A
      key A minor
      A C E
      piano
      key F
      F A C
      key D minor
      D F A
      key F
      F ~A C
      """

    expect run_command("just -", input: piece) == printed("""
      line  label  root   drift  slip  key  key drift  tuned from
         2         C       0.00        C         0.00  the key
         4         D      +3.91        D        +3.91  the key
         6         A      +5.87        A        +5.87  the key
         9         F       0.00        F         0.00  the piano
        11         D     -15.64        D       -15.64  the key
        13         F       0.00  0.00  F         0.00  held A

      The last root, F, is exactly at piano tuning.
      The key, F, is exactly at piano tuning.

      No held note moves the key.
      """)
  })
}

test "the keynotes that count are the piano's last and those after it" with scenarios {
  with_tool(() => {
    (piece, ending) = each(
      ("key C\nkey D\nkey C\nC E G", "C, is exactly at"),
      ("key C\nkey D\nkey A\nkey C\nkey A\nA C E", "A, is 5.87 cents sharp of"),
      ("key C\nC E G\nkey D\npiano\nD F A\nkey C\nC E G", "C, is 17.60 cents sharp of"),
      ("piano\nkey C\nkey D\nD F A\nkey C\nC E G", "C, is 17.60 cents sharp of"),

      // The table has no d4, from G# up to C, and the piano hasn't yet given the pitch.
      ("key C\nkey G#\nG# D#\npiano\nkey C\nC E G", "C, is exactly at"),
      ("key C\nkey G#\nG# D#\npiano\nkey C", "G#, is 27.37 cents flat of"),
    )

    expect run_command("just -", input: piece).stdout.contains("The key, {ending} piano tuning.")
  })
}

test "a key's mistakes are reported at their lines" with scenarios {
  with_tool(() => {
    scenarios.write_file("triads", "m3 = 6/5\nM3 = 5/4\nP5 = 3/2")
    (piece, message) = each(
      ("key C\nC E G\nF# A# C#", "3: the table has no ratio for A4, from the key C up to F#"),
      ("key C\nC E G\nA ~C ~E", "3: the table has no ratio for M6, from the key C up to A"),
      ("key D#\nD# D#\n~Eb", "3: the table has no ratio for d2, from the key D# up to Eb"),
      ("key C\nC E G\nkey D", "3: the table has no ratio for M2, from the key C up to D"),
      ("key C\nkey F\nkey H", "2: the table has no ratio for P4, from the key C up to F"),
      ("C E G\nkey G\nG B D", "2: the first key line has to come before the first chord"),
      ("C E G\nkey G", "2: the first key line has to come before the first chord"),
      ("C E G\n~D\nkey G", "2: D is held, but the chord before doesn't have it"),
      ("key C\n~C E G", "2: C can't be held into the first chord"),
      ("key C\nG B D\nkey G\n~C", "4: the table has no ratio for P4, from the key G up to C"),
      (
        "key C\nC C\nkey ~G",
        "3: expected key and one note with no ~, such as key G or key F# minor",
      ),
      ("key C\nkey G", " there are no chords"),
    )

    expect run_command("triads -", input: piece) == refused(1, "standard input:{message}")
  })
}

test "a piano line gives each verse its pitch, and slips start afresh" with scenarios {
  with_tool(() => {
    piece = """
      verse 1: C E G
      A ~C ~E
      D F ~A
      G B ~D
      C E ~G
      piano
      verse 2: C E G
      A ~C ~E
      D F ~A
      G B ~D
      C E ~G
      """

    expect run_command("just -", input: piece) == printed("""
      line  label    root   drift    slip  tuned from
         1  verse 1  C       0.00          the piano
         2           A     -15.64          held C
         3           D     -17.60          held A
         4           G     -19.55          held D
         5           C     -21.51  -21.51  held G
         7  verse 2  C       0.00          the piano
         8           A     -15.64          held C
         9           D     -17.60          held A
        10           G     -19.55          held D
        11           C     -21.51  -21.51  held G

      The last root, C, is 21.51 cents flat of piano tuning.
      """)
  })
}

test "in a key, the keynote goes back to the piano, and that isn't a move" with scenarios {
  with_tool(() => {
    piece = """
      key C
      verse 1: C E G
      A ~C ~E
      D F ~A
      G B ~D
      C E ~G
      piano // before verse 2
      verse 2: G B D
      C E ~G
      F A ~C
      D ~F ~A
      G B ~D
      C E G
      """

    expect run_command("just -", input: piece) == printed("""
      line  label    root   drift    slip  key  key drift  tuned from
         2  verse 1  C       0.00          C         0.00  the key
         3           A     -15.64          C         0.00  held C
         4           D     -17.60          C       -21.51  held A
         5           G     -19.55          C       -21.51  held D
         6           C     -21.51  -21.51  C       -21.51  held G
         8  verse 2  G      +1.96          C         0.00  the piano
         9           C       0.00          C         0.00  held G
        10           F      -1.96          C         0.00  held C
        11           D     -17.60          C       -21.51  held F
        12           G     -19.55  -21.51  C       -21.51  held D
        13           C     -21.51  -21.51  C       -21.51  the key

      The last root, C, is 21.51 cents flat of piano tuning.
      The key, C, is 21.51 cents flat of piano tuning.

      Held notes move the key in 2 chords, by -43.01 cents in all:
      line 4: held A lowers the key by 21.51 cents (81/80).
      line 11: held F lowers the key by 21.51 cents (81/80).
      """)
  })
}

test "a piano line acts after any key lines above the next chord" with scenarios {
  with_tool(() => {
    piece = """
      key C
      C E G
      F A ~C
      D ~F ~A
      key G
      piano
      G B D
      E ~G ~B
      piano
      key D
      D F# A
      G B ~D
      """

    expect run_command("just -", input: piece) == printed("""
      line  label  root   drift  slip  key  key drift  tuned from
         2         C       0.00        C         0.00  the key
         3         F      -1.96        C         0.00  held C
         4         D     -17.60        C       -21.51  held F
         7         G       0.00        G         0.00  the piano
         8         E     -15.64        G         0.00  held G
        11         D       0.00        D         0.00  the piano
        12         G      -1.96        D         0.00  held D

      The last root, G, is 1.96 cents flat of piano tuning.
      The key, D, is exactly at piano tuning.

      Held notes move the key in 1 chord, by -21.51 cents in all:
      line 4: held F lowers the key by 21.51 cents (81/80).
      """)
  })
}

test "a verse starts at the piano's pitch, though its key line comes second" with scenarios {
  with_tool(() => {
    piece = """
      key C
      C E G
      key A minor
      A C E
      piano
      key C
      C E G
      """

    expect run_command("just -", input: piece) == printed("""
      line  label  root   drift  slip  key  key drift  tuned from
         2         C       0.00        C         0.00  the key
         4         A     -15.64        A       -15.64  the key
         7         C       0.00        C         0.00  the piano

      The last root, C, is exactly at piano tuning.
      The key, C, is exactly at piano tuning.

      No held note moves the key.
      """)
  })
}

test "a piano line may come first, twice or last" with scenarios {
  with_tool(() => {
    piece = """
      piano
      key C
      F A C
      D ~F ~A
      piano
      piano
      A C E
      D F ~A
      piano
      """

    expect run_command("just -", input: piece) == printed("""
      line  label  root   drift  slip  key  key drift  tuned from
         3         F      -1.96        C         0.00  the piano
         4         D     -17.60        C       -21.51  held F
         7         A     -15.64        C         0.00  the piano
         8         D     -17.60        C       -21.51  held A

      The last root, D, is 17.60 cents flat of piano tuning.
      The key, C, is 21.51 cents flat of piano tuning.

      Held notes move the key in 2 chords, by -43.01 cents in all:
      line 4: held F lowers the key by 21.51 cents (81/80).
      line 8: held A lowers the key by 21.51 cents (81/80).
      """)
  })
}

test "a chord labeled piano is only sung softly" with scenarios {
  with_tool(() => {
    piece = """
      C E G
      A ~C ~E
      piano: F A C
      piano
      E G B
      C ~E ~G
      F A C
      piano
      """

    expect run_command("just -", input: piece) == printed("""
      line  label  root   drift  slip  tuned from
         1         C       0.00        the piano
         2         A     -15.64        held C
         3  piano  F     -15.64        nothing held
         5         E       0.00        the piano
         6         C     +13.69        held E
         7         F     +13.69        nothing held

      The last root, F, is 13.69 cents sharp of piano tuning.
      """)
  })
}

test "a ~ in the first chord after a piano line is a mistake" with scenarios {
  with_tool(() => {
    (piece, line) = each(
      ("key C\nC E G\nA ~C ~E\nD F ~A\npiano\nG B ~D\n", 6),
      ("C E G\npiano\n~C E G", 3),  // It agrees with the piano.
      ("C E G\nA ~C ~E\npiano\n~A C E", 4),
      ("key C\nC E G\npiano\nA ~C ~E", 4),
      ("piano\n~C E G", 2),
      ("C E G\npiano\nD ~F A", 3),
      ("C E G A D\npiano\n~D F ~A", 3),
      ("C E G\npiano\n\nalto: ~E", 4),
      ("key C\nC E G\nkey G\npiano\n~G B D", 5),
      ("key C\nC E G\npiano\nkey G\nG B D ~G", 5),
    )

    message = "a note can't be held across a piano line, so remove the ~ or the piano line"
    expect run_command("just -", input: piece) == refused(1, "standard input:{line}: {message}")
  })
}

test "a miswritten piano line is a mistake that shows the right form" with scenarios {
  with_tool(() => {
    line = each("piano C", "Piano", "PIANO // verse 2: all", "piano\u{a0}piano", "piAno key G")
    expect run_command("just -", input: "C E G\nA ~C ~E\n{line}\nC E G\n")
      == refused(1, "standard input:3: expected piano alone on its line, in lower case")
  })
}

test "a piano line isn't a chord, and excuses no other mistake" with scenarios {
  with_tool(() => {
    (piece, message) = each(
      ("piano\n// no chords yet\n", " there are no chords"),
      ("C E G\npiano\nG B D\n~C E G", "4: C is held, but the chord before doesn't have it"),
      ("C E G\npiano\nkey G\nG B D", "3: the first key line has to come before the first chord"),
      ("key C\npiano\nkey D#\nD# A#", "3: the table has no ratio for A2, from the key C up to D#"),
      ("key C\nC C\npiano\nD# D#", "4: the table has no ratio for A2, from the key C up to D#"),
    )

    expect run_command("just -", input: piece) == refused(1, "standard input:{message}")
  })
}

test "just one note with no ~ is a mistake, labeled or not" with scenarios {
  with_tool(() => {
    line = each("piano: C", "key change: A", "C", "F# // rehearsal letter")
    next = each("C E G", "F A ~C")
    message = "one note with no ~ isn't a chord, and a unison is written twice, as in C C"
    expect run_command("just -", input: "C E G\nA ~C ~E\n{line}\n{next}\n")
      == refused(1, "standard input:3: {message}")
  })
}

test "a pasted table and piece may have no-break spaces and tabs" with scenarios {
  with_tool(() => {
    scenarios.write_file("pasted", "M3\u{a0}=\u{a0}5/4")
    expect run_command("pasted -", input: "12\tAmen\u{a0}: C E") == printed("""
      line  label    root  drift  slip  tuned from
         1  12 Amen  C      0.00        the piano

      The last root, C, is exactly at piano tuning.
      """)
  })
}

test "a mistake is reported with its file and line, and nothing else is printed" with scenarios {
  with_tool(() => {
    expect run_command("sinking just")
      == refused(1, "sinking:2: expected an interval and its ratio, such as M3 = 5/4")
    expect run_command("just -", input: "~C E G")
      == refused(1, "standard input:1: C can't be held into the first chord")
    expect run_command("just -", input: "C E G\n\nD ~F A")
      == refused(1, "standard input:3: F is held, but the chord before doesn't have it")
    scenarios.write_file("empty", "// to be written\n")
    expect run_command("just empty") == refused(1, "empty: there are no chords")
  })
}

test "of several mistakes, the one on the earliest line is reported" with scenarios {
  with_tool(() => {
    scenarios.write_file("typos", "M3 = 4/5\nP5 3/2\nm3 = 6/5\rM6 = 5/3")
    expect run_command("typos sinking")
      == refused(1, "typos:1: 4/5 is more than a semitone from the piano's M3")
    expect run_command("just -", input: concat(["C E G\n~D F\n", [0xff]]))
      == refused(1, "standard input:2: D is held, but the chord before doesn't have it")
  })
}

test "a line that can't be read is never skipped" with scenarios {
  with_tool(() => {
    scenarios.write_file("latin", concat(["M3 = 5/4\n", [0xff]]))
    expect run_command("latin sinking") == refused(1, "latin:2: this isn't UTF-8 text")
    expect run_command("just -", input: concat(["C E G\n", [0xff]]))
      == refused(1, "standard input:2: this isn't UTF-8 text")
  })
}

test "a UTF-16 file is refused for its encoding, and not for its line ends" with scenarios {
  with_tool(() => {
    expect run_command("just -", input: concat([[0xff, 0xfe, 'C', 0, '\r', 0, '\n', 0]]))
      == refused(1, "standard input:1: this isn't UTF-8 text")
  })
}

test "files that can't be read, and the command line" with scenarios {
  with_tool(() => {
    expect run_command(each("just x", "x sinking")) == refused(2, "\"x\": no such file or folder")
    expect run_command("just").exit_code == 2
    expect run_command("--help").stdout.contains("M3 = 5/4")
    expect run_command("--help").stdout.contains("key F# minor")
    expect run_command("--help").stdout.contains("`piano`")
  })
}

test "a reader that goes away ends the tool with 141" with scenarios {
  with_tool(() => {
    process = start_command("just sinking")
    process.close_output()
    expect process.wait_for_exit(1m) == 141
  })
}

test "a piece's file may have a byte-order mark, CR LF and music signs" with scenarios {
  with_tool(() => {
    piece = "\u{feff}// three major thirds\r\nbar 1:2: C E G\r\n\r\n~E G♯ B\r\n"
      + "~A♭ C E♭ // respelled\r\n~C E G\r\n"
    scenarios.write_file("thirds", piece)
    expect run_command("just thirds") == printed("""
      line  label    root   drift    slip  tuned from
         2  bar 1:2  C       0.00          the piano
         4           E     -13.69          held E
         5           Ab    -27.37          held Ab
         6           C     -41.06  -41.06  held C

      The last root, C, is 41.06 cents flat of piano tuning.
      """)
  })
}

test "a compound interval can't contradict its simple one" with scenarios {
  with_tool(() => {
    scenarios.write_file("twice", "M2 = 9/8\nM3 = 5/4\nP5 = 3/2\nM9 = 20/9\nm3 = 5/6\n")
    expect run_command("twice -", input: "C E G\n")
      == refused(1, "twice:4: M9 = 20/9 contradicts an earlier line's ratio for M2")
  })
}

test "a note can't be held from two chords back" with scenarios {
  with_tool(() => {
    expect run_command("just -", input: "C E G\nG B D\n\n~C E G\n")
      == refused(1, "standard input:4: C is held, but the chord before doesn't have it")
  })
}

test "a missing interval isn't worked out from its inversion" with scenarios {
  with_tool(() => {
    scenarios.write_file("triad", "M3 = 5/4\nP5 = 3/2\n")
    expect run_command("triad -", input: "C E G\n~G C\n")
      == refused(1, "standard input:2: the table has no ratio for P4, from the root G up to C")
  })
}

test "a key line between a piano line and its chord needs its interval" with scenarios {
  with_tool(() => {
    expect run_command("just -", input: "key E\nE G# B\npiano\nkey Ab\nAb C Eb\n")
      == refused(1, "standard input:4: the table has no ratio for d4, from the key E up to Ab")
  })
}
