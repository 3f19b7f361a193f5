// Sings a few chords with no key, for the tests of tuning.stet and conflicts.stet.
import ./chord { Chord }
import ./conflicts { Conflict, find_conflicts }
import ./ratios { RatioTable }
import ./source { Line }
import ./tuning { Tuning }

pub const five_limit = "M2 = 9/8\nm3 = 6/5\nM3 = 5/4\nP4 = 4/3\nP5 = 3/2\nM6 = 5/3\nm7 = 9/5"

pub data LastChord { tuning: Tuning, conflicts: List<Conflict> }

// The piece's chords are separated by commas.
pub fn sing(piece: Str, table: Str = five_limit) -> LastChord {
  ratios = RatioTable.parse(table)
  var last = LastChord { tuning: Tuning.start(), conflicts: [] }
  for text in piece.split(',') {
    chord = Chord.parse(Line { number: 1, text }, ratios)
    tuning = last.tuning.next(chord, last.tuning.root)
    last = LastChord { tuning, conflicts: find_conflicts(last.tuning, chord) }
  }

  last
}
