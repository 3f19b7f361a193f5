// What the two files may look like, as other programs write them.
import server/scenarios
import ./tool { printed, run_on, run_tool }

with scenarios

test "a pasted table and piece may have no-break spaces and tabs" {
  ratios = "M3\u{a0}=\u{a0}5/4"
  expect run_on("12\tAmen\u{a0}: C E", ratios) == printed("""
    line  label    root  drift  slip  tuned from
       1  12 Amen  C      0.00        the piano

    The last root, C, is exactly at piano tuning.
    """)
}

test "a piece's file may have a byte-order mark, CR LF and music signs" {
  piece = "\u{feff}// three major thirds\r\nbar 1:2: C E G\r\n\r\n~E G♯ B\r\n"
    + "~A♭ C E♭ // respelled\r\n~C E G\r\n"
  expect run_tool("just thirds", files: [("thirds", piece)]) == printed("""
    line  label    root   drift    slip  tuned from
       2  bar 1:2  C       0.00          the piano
       4           E     -13.69          held E
       5           Ab    -27.37          held Ab
       6           C     -41.06  -41.06  held C

    The last root, C, is 41.06 cents flat of piano tuning.
    """)
}
