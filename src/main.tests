// These tests run the real main on a simulated machine.
import server/scenarios { CommandResult, run_command, start_command }

const just: [u8] = embed "../examples/just.ratios"
const conflict: [u8] = embed "../examples/conflict.chords"
const sinking: [u8] = embed "../examples/sinking.chords"

fn with_tool(scene: fn()) {
  scenarios.run(main, autostart: false, () => {
    scenarios.write_file("just", just)
    scenarios.write_file("sinking", sinking)
    scene()
  })
}

fn printed(report: Str) -> CommandResult { CommandResult { stdout: "{report}\n" } }

fn refused(exit_code: u8, message: Str) -> CommandResult {
  CommandResult { exit_code, stderr: "pitch-drift: {message}\n" }
}

test "a piece of pure chords ends flat" with scenarios {
  with_tool(() => {
    expect run_command("just sinking") == printed("""
      line  label  root   drift    slip  tuned from
         2  I      C       0.00          the piano
         3  vi     A     -15.64          held C
         4  ii     D     -17.60          held A
         5  V      G     -19.55          held D
         6  I      C     -21.51  -21.51  held G

      The last root, C, is 21.51 cents flat of piano tuning.
      """)
  })
}

test "a chord with nothing held keeps the drift" with scenarios {
  with_tool(() => {
    expect run_command("just -", input: "C E G\n~G B D\nF A C") == printed("""
      line  label  root  drift  slip  tuned from
         1         C      0.00        the piano
         2         G     +1.96        held G
         3         F     +1.96        nothing held

      The last root, F, is 1.96 cents sharp of piano tuning.
      """)
  })
}

test "a slip is measured from the last chord on the same key, however it's spelled" with scenarios {
  with_tool(() => {
    expect run_command("just -", input: "Ab C\n~C E\n~E G#\n~G# B#\n~Ab C") == printed("""
      line  label  root   drift    slip  tuned from
         1         Ab      0.00          the piano
         2         C     -13.69          held C
         3         E     -27.37          held E
         4         G#    -41.06  -41.06  held G#
         5         Ab    -41.06    0.00  held Ab

      The last root, Ab, is 41.06 cents flat of piano tuning.
      """)
  })
}

test "a conflict is flagged, and the piece goes on from the first held note" with scenarios {
  with_tool(() => {
    expect run_command("just -", input: conflict) == printed("""
      line  label  root  drift  slip  tuned from
         2  bar 1  C      0.00        the piano
         3  bar 2  D     +3.91        held D      CONFLICT
         4  bar 3  G     +1.96        held D
         5  bar 4  C      0.00  0.00  held G

      The last root, C, is exactly at piano tuning.

      Held notes conflict in 1 chord:
      line 3: held D and A disagree by 21.51 cents (81/80). D puts the root at +3.91, A at -17.60.
      """)
  })
}

test "a key's mistakes are reported at their lines" with scenarios {
  with_tool(() => {
    scenarios.write_file("triads", "m3 = 6/5\nM3 = 5/4\nP5 = 3/2")
    (piece, message) = each(
      ("key C\nC E G\nF# A# C#", "3: the table has no ratio for A4, from the key C up to F#"),
      ("key C\nC E G\nA ~C ~E", "3: the table has no ratio for M6, from the key C up to A"),
      ("key D#\nD#\n~Eb", "3: the table has no ratio for d2, from the key D# up to Eb"),
      ("key C\nC E G\nkey D", "3: the table has no ratio for M2, from the key C up to D"),
      ("key C\nkey F\nkey H", "2: the table has no ratio for P4, from the key C up to F"),
      ("C E G\nkey G\nG B D", "2: the first key line has to come before the first chord"),
      ("C E G\nkey G", "2: the first key line has to come before the first chord"),
      ("C E G\n~D\nkey G", "2: D is held, but the chord before doesn't have it"),
      ("key C\n~C E G", "2: C can't be held into the first chord"),
      ("key C\nG B D\nkey G\n~C", "4: the table has no ratio for P4, from the key G up to C"),
      ("key C\nC\nkey ~G", "3: expected key and one note with no ~, such as key G or key F# minor"),
      ("key C\nkey G", " there are no chords"),
    )

    expect run_command("triads -", input: piece) == refused(1, "standard input:{message}")
  })
}

test "a pasted table and piece may have no-break spaces and tabs" with scenarios {
  with_tool(() => {
    scenarios.write_file("pasted", "M3\u{a0}=\u{a0}5/4")
    expect run_command("pasted -", input: "12\tAmen\u{a0}: C E") == printed("""
      line  label    root  drift  slip  tuned from
         1  12 Amen  C      0.00        the piano

      The last root, C, is exactly at piano tuning.
      """)
  })
}

test "a mistake is reported with its file and line, and nothing else is printed" with scenarios {
  with_tool(() => {
    expect run_command("sinking just")
      == refused(1, "sinking:2: expected an interval and its ratio, such as M3 = 5/4")
    expect run_command("just -", input: "~C E G")
      == refused(1, "standard input:1: C can't be held into the first chord")
    expect run_command("just -", input: "C E G\n\nD ~F A")
      == refused(1, "standard input:3: F is held, but the chord before doesn't have it")
    scenarios.write_file("empty", "// to be written\n")
    expect run_command("just empty") == refused(1, "empty: there are no chords")
  })
}

test "of several mistakes, the one on the earliest line is reported" with scenarios {
  with_tool(() => {
    scenarios.write_file("typos", "M3 = 4/5\nP5 3/2\nm3 = 6/5\rM6 = 5/3")
    expect run_command("typos sinking")
      == refused(1, "typos:1: 4/5 is more than a semitone from the piano's M3")
    expect run_command("just -", input: concat(["C E G\n~D F\n", [0xff]]))
      == refused(1, "standard input:2: D is held, but the chord before doesn't have it")
  })
}

test "a line that can't be read is never skipped" with scenarios {
  with_tool(() => {
    scenarios.write_file("latin", concat(["M3 = 5/4\n", [0xff]]))
    expect run_command("latin sinking") == refused(1, "latin:2: this isn't UTF-8 text")
    expect run_command("just -", input: concat(["C E G\n", [0xff]]))
      == refused(1, "standard input:2: this isn't UTF-8 text")
  })
}

test "a UTF-16 file is refused for its encoding, and not for its line ends" with scenarios {
  with_tool(() => {
    expect run_command("just -", input: concat([[0xff, 0xfe, 'C', 0, '\r', 0, '\n', 0]]))
      == refused(1, "standard input:1: this isn't UTF-8 text")
  })
}

test "files that can't be read, and the command line" with scenarios {
  with_tool(() => {
    expect run_command(each("just x", "x sinking")) == refused(2, "\"x\": no such file or folder")
    expect run_command("just").exit_code == 2
    expect run_command("--help").stdout.contains("M3 = 5/4")
  })
}

test "a reader that goes away ends the tool with 141" with scenarios {
  with_tool(() => {
    process = start_command("just sinking")
    process.close_output()
    expect process.wait_for_exit(1m) == 141
  })
}
