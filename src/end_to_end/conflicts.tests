// Held notes that can't agree.
import server/scenarios
import ./tool { printed, run_on }

const conflict: [u8] = embed "../../examples/conflict.chords"

with scenarios

test "a conflict is flagged, and the piece goes on from the first held note" {
  expect run_on(conflict) == printed("""
    line  label  root  drift  slip  tuned from
       2  bar 1  C      0.00        the piano
       3  bar 2  D     +3.91        held D      CONFLICT
       4  bar 3  G     +1.96        held D
       5  bar 4  C      0.00  0.00  held G

    The last root, C, is exactly at piano tuning.

    Held notes conflict in 1 chord:
    line 3: held D and A disagree by 21.51 cents (81/80). D puts the root at +3.91, A at -17.60.
    """)
}

test "a held root tunes its chord, wherever its ~ is" {
  piece = """
    C E G D A
    D F ~A ~D
    """

  expect run_on(piece) == printed("""
    line  label  root  drift  slip  tuned from
       1         C      0.00        the piano
       2         D     +3.91        held D      CONFLICT

    The last root, D, is 3.91 cents sharp of piano tuning.

    Held notes conflict in 1 chord:
    line 2: held D and A disagree by 21.51 cents (81/80). D puts the root at +3.91, A at -17.60.
    """)
}

test "each pair that disagrees is listed, in every chord that holds it" {
  piece = """
    C D F A
    G ~A ~D ~F
    G ~A ~D F
    G B ~D
    """

  expect run_on(piece) == printed("""
    line  label  root   drift    slip  tuned from
       1         C       0.00          the piano
       2         G     -19.55          held A      CONFLICT
       3         G     -19.55    0.00  held A      CONFLICT
       4         G      +1.96  +21.51  held D

    The last root, G, is 1.96 cents sharp of piano tuning.

    Held notes conflict in 2 chords:
    line 2: held A and D disagree by 21.51 cents (81/80). A puts the root at -19.55, D at +1.96.
    line 2: held D and F disagree by 21.51 cents (81/80). D puts the root at +1.96, F at -19.55.
    line 3: held A and D disagree by 21.51 cents (81/80). A puts the root at -19.55, D at +1.96.
    """)
}

test "a conflict that rounds to nothing is still flagged" {
  ratios = "P5 = 3/2\nP4 = 4000001/3000000\n"
  piece = """
    C G
    ~G ~C
    """

  expect run_on(piece, ratios) == printed("""
    line  label  root  drift  slip  tuned from
       1         C      0.00        the piano
       2         G     +1.96        held G      CONFLICT

    The last root, G, is 1.96 cents sharp of piano tuning.

    Held notes conflict in 1 chord:
    line 2: held G and C disagree by less than 0.01 cents (4000001/4000000). G puts the root at +1.96, C at +1.95.
    """)
}
