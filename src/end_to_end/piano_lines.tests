// Piano lines, which give the choir its pitch again.
import server/scenarios
import ./tool { printed, run_on }

with scenarios

// Taking the pitch.

test "a piano line gives each verse its pitch, and slips start afresh" {
  piece = """
    verse 1: C E G
    A ~C ~E
    D F ~A
    G B ~D
    C E ~G
    piano
    verse 2: C E G
    A ~C ~E
    D F ~A
    G B ~D
    C E ~G
    """

  expect run_on(piece) == printed("""
    line  label    root   drift    slip  tuned from
       1  verse 1  C       0.00          the piano
       2           A     -15.64          held C
       3           D     -17.60          held A
       4           G     -19.55          held D
       5           C     -21.51  -21.51  held G
       7  verse 2  C       0.00          the piano
       8           A     -15.64          held C
       9           D     -17.60          held A
      10           G     -19.55          held D
      11           C     -21.51  -21.51  held G

    The last root, C, is 21.51 cents flat of piano tuning.
    """)
}

test "in a key, the keynote goes back to the piano, and that isn't a move" {
  piece = """
    key C
    verse 1: C E G
    A ~C ~E
    D F ~A
    G B ~D
    C E ~G
    piano // before verse 2
    verse 2: G B D
    C E ~G
    F A ~C
    D ~F ~A
    G B ~D
    C E G
    """

  expect run_on(piece) == printed("""
    line  label    root   drift    slip  key  key drift  tuned from
       2  verse 1  C       0.00          C         0.00  the key
       3           A     -15.64          C         0.00  held C
       4           D     -17.60          C       -21.51  held A
       5           G     -19.55          C       -21.51  held D
       6           C     -21.51  -21.51  C       -21.51  held G
       8  verse 2  G      +1.96          C         0.00  the piano
       9           C       0.00          C         0.00  held G
      10           F      -1.96          C         0.00  held C
      11           D     -17.60          C       -21.51  held F
      12           G     -19.55  -21.51  C       -21.51  held D
      13           C     -21.51  -21.51  C       -21.51  the key

    The last root, C, is 21.51 cents flat of piano tuning.
    The key, C, is 21.51 cents flat of piano tuning.

    Held notes move the key in 2 chords, by -43.01 cents in all:
    line 4: held A lowers the key by 21.51 cents (81/80).
    line 11: held F lowers the key by 21.51 cents (81/80).
    """)
}

test "a piano line may come first, twice or last" {
  piece = """
    piano
    key C
    F A C
    D ~F ~A
    piano
    piano
    A C E
    D F ~A
    piano
    """

  expect run_on(piece) == printed("""
    line  label  root   drift  slip  key  key drift  tuned from
       3         F      -1.96        C         0.00  the piano
       4         D     -17.60        C       -21.51  held F
       7         A     -15.64        C         0.00  the piano
       8         D     -17.60        C       -21.51  held A

    The last root, D, is 17.60 cents flat of piano tuning.
    The key, C, is 21.51 cents flat of piano tuning.

    Held notes move the key in 2 chords, by -43.01 cents in all:
    line 4: held F lowers the key by 21.51 cents (81/80).
    line 8: held A lowers the key by 21.51 cents (81/80).
    """)
}

test "a chord labeled piano is only sung softly" {
  piece = """
    C E G
    A ~C ~E
    piano: F A C
    piano
    E G B
    C ~E ~G
    F A C
    piano
    """

  expect run_on(piece) == printed("""
    line  label  root   drift  slip  tuned from
       1         C       0.00        the piano
       2         A     -15.64        held C
       3  piano  F     -15.64        nothing held
       5         E       0.00        the piano
       6         C     +13.69        held E
       7         F     +13.69        nothing held

    The last root, F, is 13.69 cents sharp of piano tuning.
    """)
}

// Among key lines.

test "a piano line acts after any key lines above the next chord" {
  piece = """
    key C
    C E G
    F A ~C
    D ~F ~A
    key G
    piano
    G B D
    E ~G ~B
    piano
    key D
    D F# A
    G B ~D
    """

  expect run_on(piece) == printed("""
    line  label  root   drift  slip  key  key drift  tuned from
       2         C       0.00        C         0.00  the key
       3         F      -1.96        C         0.00  held C
       4         D     -17.60        C       -21.51  held F
       7         G       0.00        G         0.00  the piano
       8         E     -15.64        G         0.00  held G
      11         D       0.00        D         0.00  the piano
      12         G      -1.96        D         0.00  held D

    The last root, G, is 1.96 cents flat of piano tuning.
    The key, D, is exactly at piano tuning.

    Held notes move the key in 1 chord, by -21.51 cents in all:
    line 4: held F lowers the key by 21.51 cents (81/80).
    """)
}

test "a verse starts at the piano's pitch, though its key line comes second" {
  piece = """
    key C
    C E G
    key A minor
    A C E
    piano
    key C
    C E G
    """

  expect run_on(piece) == printed("""
    line  label  root   drift  slip  key  key drift  tuned from
       2         C       0.00        C         0.00  the key
       4         A     -15.64        A       -15.64  the key
       7         C       0.00        C         0.00  the piano

    The last root, C, is exactly at piano tuning.
    The key, C, is exactly at piano tuning.

    No held note moves the key.
    """)
}

test "a key comes back to the pitch that the piano gave it" {
  piece = """
    key C
    C E G
    key D minor
    D F A
    key A minor
    A C E
    piano
    key F
    F A C
    key D minor
    D F A
    key F
    F ~A C
    """

  expect run_on(piece) == printed("""
    line  label  root   drift  slip  key  key drift  tuned from
       2         C       0.00        C         0.00  the key
       4         D      +3.91        D        +3.91  the key
       6         A      +5.87        A        +5.87  the key
       9         F       0.00        F         0.00  the piano
      11         D     -15.64        D       -15.64  the key
      13         F       0.00  0.00  F         0.00  held A

    The last root, F, is exactly at piano tuning.
    The key, F, is exactly at piano tuning.

    No held note moves the key.
    """)
}

test "the keynotes that count are the piano's last and those after it" {
  (piece, ending) = each(
    ("key C\nkey D\nkey C\nC E G", "C, is exactly at"),
    ("key C\nkey D\nkey A\nkey C\nkey A\nA C E", "A, is 5.87 cents sharp of"),
    ("key C\nC E G\nkey D\npiano\nD F A\nkey C\nC E G", "C, is 17.60 cents sharp of"),
    ("piano\nkey C\nkey D\nD F A\nkey C\nC E G", "C, is 17.60 cents sharp of"),

    // The table has no d4, from G# up to C, and the piano hasn't yet given the pitch.
    ("key C\nkey G#\nG# D#\npiano\nkey C\nC E G", "C, is exactly at"),
    ("key C\nkey G#\nG# D#\npiano\nkey C", "G#, is 27.37 cents flat of"),
  )

  expect run_on(piece).stdout.contains("The key, {ending} piano tuning.")
}
