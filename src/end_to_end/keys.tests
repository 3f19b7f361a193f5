// Key lines, and the held notes that move the key.
import server/scenarios
import ./tool { printed, run_on }

with scenarios

// Staying in one key.

test "the held note that moves the key is named" {
  piece = """
    key C
    I: C E G
    vi: A ~C ~E
    ii: D F ~A
    V: G B ~D
    I: C E ~G
    """

  expect run_on(piece) == printed("""
    line  label  root   drift    slip  key  key drift  tuned from
       2  I      C       0.00          C         0.00  the key
       3  vi     A     -15.64          C         0.00  held C
       4  ii     D     -17.60          C       -21.51  held A
       5  V      G     -19.55          C       -21.51  held D
       6  I      C     -21.51  -21.51  C       -21.51  held G

    The last root, C, is 21.51 cents flat of piano tuning.
    The key, C, is 21.51 cents flat of piano tuning.

    Held notes move the key in 1 chord, by -21.51 cents in all:
    line 4: held A lowers the key by 21.51 cents (81/80).
    """)
}

test "a choir that breathes finds its keynote again" {
  piece = """
    key C major // starts on V, and breathes twice
    V: G B D
    I: C E ~G
    IV: F A ~C
    V: G B D
    I: C E ~G
    vi: A ~C ~E
    I: C E G
    vi: A ~C ~E
    """

  expect run_on(piece) == printed("""
    line  label  root   drift  slip  key  key drift  tuned from
       2  V      G      +1.96        C         0.00  the key
       3  I      C       0.00        C         0.00  held G
       4  IV     F      -1.96        C         0.00  held C
       5  V      G      +1.96  0.00  C         0.00  the key
       6  I      C       0.00  0.00  C         0.00  held G
       7  vi     A     -15.64        C         0.00  held C
       8  I      C       0.00  0.00  C         0.00  the key
       9  vi     A     -15.64  0.00  C         0.00  held C

    The last root, A, is 15.64 cents flat of piano tuning.
    The key, C, is exactly at piano tuning.

    No held note moves the key.
    """)
}

test "moves that cancel are still listed" {
  piece = """
    key C
    C E G
    F A ~C
    D ~F ~A
    G B ~D
    C E G
    G B D
    D ~G A
    F ~A C
    """

  expect run_on(piece) == printed("""
    line  label  root   drift    slip  key  key drift  tuned from
       2         C       0.00          C         0.00  the key
       3         F      -1.96          C         0.00  held C
       4         D     -17.60          C       -21.51  held F
       5         G     -19.55          C       -21.51  held D
       6         C     -21.51  -21.51  C       -21.51  the key
       7         G     -19.55    0.00  C       -21.51  the key
       8         D     -17.60    0.00  C       -21.51  held G
       9         F      -1.96    0.00  C         0.00  held A

    The last root, F, is 1.96 cents flat of piano tuning.
    The key, C, is exactly at piano tuning.

    Held notes move the key in 2 chords, by 0.00 cents in all:
    line 4: held F lowers the key by 21.51 cents (81/80).
    line 9: held A raises the key by 21.51 cents (81/80).
    """)
}

test "a root's spelling can move the key or show a slip" {
  (chords, shown) = each(
    ("C E G\n~E G# B\n~Ab C Eb", "line 4: held Ab lowers the key by 41.06 cents (128/125)."),
    ("C E G\n~E G# B\n~G# B# D#", "No held note moves the key."),
    ("G# B# D#\nAb C Eb", "Ab    +13.69  +41.06  C         0.00  the key"),
  )

  expect run_on("key C\n{chords}").stdout.contains(shown)
}

test "a move that's too small for a float is listed with its direction" {
  ratios = "P5 = 3/2\nP4 = 3999999999999999999/3000000000000000000"
  piece = """
    key C
    F C
    ~C F
    """

  expect run_on(piece, ratios) == printed("""
    line  label  root  drift  slip  key  key drift  tuned from
       2         F     -1.96        C         0.00  the key
       3         C      0.00        C         0.00  held C

    The last root, C, is less than 0.01 cents from piano tuning.
    The key, C, is less than 0.01 cents from piano tuning.

    Held notes move the key in 1 chord, by 0.00 cents in all:
    line 3: held C lowers the key by less than 0.01 cents (4000000000000000000/3999999999999999999).
    """)
}

test "in a conflict, a held root keeps the key where it is" {
  piece = """
    key C
    C E G D A
    D F# ~A ~D
    G B ~D
    C E G
    """

  expect run_on(piece) == printed("""
    line  label  root  drift  slip  key  key drift  tuned from
       2         C      0.00        C         0.00  the key
       3         D     +3.91        C         0.00  held D      CONFLICT
       4         G     +1.96        C         0.00  held D
       5         C      0.00  0.00  C         0.00  the key

    The last root, C, is exactly at piano tuning.
    The key, C, is exactly at piano tuning.

    No held note moves the key.

    Held notes conflict in 1 chord:
    line 3: held D and A disagree by 21.51 cents (81/80). D puts the root at +3.91, A at -17.60.
    """)
}

test "in a conflict, the note that tunes the chord moves the key" {
  piece = """
    key C
    C E G D A
    G B ~A ~D
    G B ~D
    C E G
    """

  expect run_on(piece) == printed("""
    line  label  root   drift    slip  key  key drift  tuned from
       2         C       0.00          C         0.00  the key
       3         G     -19.55          C       -21.51  held A      CONFLICT
       4         G      +1.96  +21.51  C         0.00  held D
       5         C       0.00    0.00  C         0.00  the key

    The last root, C, is exactly at piano tuning.
    The key, C, is exactly at piano tuning.

    Held notes move the key in 2 chords, by 0.00 cents in all:
    line 3: held A lowers the key by 21.51 cents (81/80).
    line 4: held D raises the key by 21.51 cents (81/80).

    Held notes conflict in 1 chord:
    line 3: held A and D disagree by 21.51 cents (81/80). A puts the root at -19.55, D at +1.96.
    """)
}

// Changing key, and coming back.

test "a change of key isn't a move, and one after the last chord isn't shown" {
  piece = """
    key C
    C E G
    G B D
    key G
    ~D F# A
    G B ~D
    key E minor
    E G B
    key change: B D# F#
    key C
    """

  expect run_on(piece) == printed("""
    line  label       root   drift  slip  key  key drift  tuned from
       2              C       0.00        C         0.00  the key
       3              G      +1.96        C         0.00  the key
       5              D      +3.91        G        +1.96  held D
       6              G      +1.96  0.00  G        +1.96  held D
       8              E     -13.69        E       -13.69  the key
       9  key change  B     -11.73        E       -13.69  the key

    The last root, B, is 11.73 cents flat of piano tuning.
    The key, E, is 13.69 cents flat of piano tuning.

    No held note moves the key.
    """)
}

test "a note that's held across a key line can move the new key" {
  piece = """
    key C
    A C E
    key G
    D F# ~A
    key D
    """

  expect run_on(piece) == printed("""
    line  label  root   drift  slip  key  key drift  tuned from
       2         A     -15.64        C         0.00  the key
       4         D     -17.60        G       -19.55  held A

    The last root, D, is 17.60 cents flat of piano tuning.
    The key, G, is 19.55 cents flat of piano tuning.

    Held notes move the key in 1 chord, by -21.51 cents in all:
    line 4: held A lowers the key by 21.51 cents (81/80).
    """)
}

test "a keynote that's spelled anew keeps its pitch" {
  piece = """
    key G# minor
    G# B D#
    key D#
    D# F## A#
    key Eb
    Eb ~G Bb
    Ab C ~Eb
    """

  expect run_on(piece) == printed("""
    line  label  root  drift  slip  key  key drift  tuned from
       2         G#     0.00        G#        0.00  the key
       4         D#    +1.96        D#       +1.96  the key
       6         Eb    +1.96  0.00  Eb       +1.96  held G
       7         Ab     0.00  0.00  Eb       +1.96  held Eb

    The last root, Ab, is exactly at piano tuning.
    The key, Eb, is 1.96 cents sharp of piano tuning.

    No held note moves the key.
    """)
}

test "a key that comes back has its pitch again" {
  piece = """
    key C
    C E G
    key D minor
    D F A
    key C
    C E G
    key D minor
    D F A
    key C
    G B ~D
    """

  expect run_on(piece) == printed("""
    line  label  root  drift  slip  key  key drift  tuned from
       2         C      0.00        C         0.00  the key
       4         D     +3.91        D        +3.91  the key
       6         C      0.00  0.00  C         0.00  the key
       8         D     +3.91  0.00  D        +3.91  the key
      10         G     +1.96        C         0.00  held D

    The last root, G, is 1.96 cents sharp of piano tuning.
    The key, C, is exactly at piano tuning.

    No held note moves the key.
    """)
}

test "a key that comes back, however it's spelled, has moved only as listed" {
  piece = """
    key Db
    Db F Ab
    key Eb
    Eb G Bb
    Ab C ~Eb
    F ~Ab ~C
    key C#
    C# E# G#
    """

  expect run_on(piece) == printed("""
    line  label  root   drift    slip  key  key drift  tuned from
       2         Db      0.00          Db        0.00  the key
       4         Eb     +3.91          Eb       +3.91  the key
       5         Ab     +1.96          Eb       +3.91  held Eb
       6         F     -13.69          Eb      -17.60  held Ab
       8         C#    -21.51  -21.51  C#      -21.51  the key

    The last root, C#, is 21.51 cents flat of piano tuning.
    The key, C#, is 21.51 cents flat of piano tuning.

    Held notes move the key in 1 chord, by -21.51 cents in all:
    line 6: held Ab lowers the key by 21.51 cents (81/80).
    """)
}
