// How chords are tuned in a piece with no key.
import server/scenarios
import ./tool { printed, run_on, run_tool }

with scenarios

test "a piece of pure chords ends flat" {
  expect run_tool("just sinking") == printed("""
    line  label  root   drift    slip  tuned from
       2  I      C       0.00          the piano
       3  vi     A     -15.64          held C
       4  ii     D     -17.60          held A
       5  V      G     -19.55          held D
       6  I      C     -21.51  -21.51  held G

    The last root, C, is 21.51 cents flat of piano tuning.
    """)
}

test "a chord with nothing held keeps the drift" {
  expect run_on("C E G\n~G B D\nF A C") == printed("""
    line  label  root  drift  slip  tuned from
       1         C      0.00        the piano
       2         G     +1.96        held G
       3         F     +1.96        nothing held

    The last root, F, is 1.96 cents sharp of piano tuning.
    """)
}

test "a slip is measured from the last root on the same piano key, however it's spelled" {
  expect run_on("Ab C\n~C E\n~E G#\n~G# B#\n~Ab C") == printed("""
    line  label  root   drift    slip  tuned from
       1         Ab      0.00          the piano
       2         C     -13.69          held C
       3         E     -27.37          held E
       4         G#    -41.06  -41.06  held G#
       5         Ab    -41.06    0.00  held Ab

    The last root, Ab, is 41.06 cents flat of piano tuning.
    """)
}

test "a unison and a lone held note are sung" {
  piece = """
    C C
    ~C E G
    alto: ~E
    A C ~E
    piano
    G G
    """

  expect run_on(piece) == printed("""
    line  label  root   drift  slip  tuned from
       1         C       0.00        the piano
       2         C       0.00  0.00  held C
       3  alto   E     -13.69        held E
       4         A     -15.64        held E
       6         G       0.00        the piano

    The last root, G, is exactly at piano tuning.
    """)
}

test "a compound interval stands for its simple one, and A6 isn't m7" {
  ratios = "m3 = 6/5\nM10 = 10/4\nM3 = 5/4\nP5 = 3/2\nM9 = 9/4\nm7 = 9/5\nA6 = 7/4\n"
  piece = """
    C E G D
    ~D F# A C
    Ab ~C Eb F#
    B D ~F#
    """

  expect run_on(piece, ratios) == printed("""
    line  label  root   drift  slip  tuned from
       1         C       0.00        the piano
       2         D      +3.91        held D
       3         Ab    +35.19        held C
       4         B      +2.06        held F#

    The last root, B, is 2.06 cents sharp of piano tuning.
    """)
}
