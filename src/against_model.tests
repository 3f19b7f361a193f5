// Compares the program's reports and mistakes with those of the slow model, in model.tests.
import ./model { Bend, ChordTypo, Cues, ModelPiece, ModelTable, TableTypo }
import ./ratios { RatioTable }
import ./report { report_on }
import ./source { Mistake }

// Each table gets many pieces, since few of them have the rarer kinds of gap and ending.
type Pieces = [ModelPiece; 25]

fn table_file(table: ModelTable) -> Text { table.map((_, ratio) => ratio.line()).join("\n") }

fn piece_file(chords: [model.Written]) -> List<u8> {
  chords.flat_map(chord => chord.lines(chord.notes()))
}

fn check_reports(bends: [Bend], pieces: Pieces) {
  table = model.ratio_table(bends)
  ratios = RatioTable.parse(table_file(table))
  for piece in pieces {
    for cues in Cues.all {
      chords = model.write_out(piece, cues)
      expect report_on(piece_file(chords), ratios) == model.report(table, chords)
    }
  }
}

test "the report matches a model with exact fractions" (bends: [Bend; 69], pieces: Pieces) {
  check_reports(bends, pieces)
}

// With no bends by commas, held notes often agree exactly, or miss by very little.
test "so it does with large terms alone" (bends: [Bend; 69], pieces: Pieces) {
  check_reports(bends.map(bend => Bend { ..bend, syntonic: 0, septimal: 0 }), pieces)
}

test "so it does with small terms" (bends: [Bend; 69], pieces: Pieces) {
  check_reports(bends.map(bend => Bend { ..bend, terms: :lowest }), pieces)
}

// The report, or the mistake with its line.
fn outcome(table: [u8], piece: [u8]) -> Text {
  report_on(piece, RatioTable.parse(table)) catch Mistake(e) { "{e.line}: {e.message}" }
}

type TablePlace = Int where -34 <= it <= 34

test "the earliest mistake in a table is reported" (
  bends: [Bend; 69],
  typos: [(TablePlace, TableTypo); 3],
) {
  var lines = List<Text>(), mistakes = List<Text>()
  for fifths, ratio in model.ratio_table(bends) {
    lines.push(ratio.line())
    for (_, typo) in typos.filter(((place, _)) => place == fifths) {
      (line, message) = model.spoil_ratio(fifths, ratio, typo)
      lines.push(line)
      mistakes.push("{lines.size}: {message}")
    }
  }

  expect outcome(lines.join("\n"), "C C") == mistakes[0]
}

test "the earliest mistake in a piece is reported" (
  bends: [Bend; 69],
  piece: ModelPiece,
  typos: [(u8, ChordTypo); 2],
) {
  (table, chords) = (model.ratio_table(bends), model.write_out(piece, each(Cues.all)))
  var file = List<u8>(), mistakes = List<Text>()
  for at, chord in chords {
    typo = typos.first_where(((place, _)) => Int(place) % chords.size == at)
    if typo is some((_, kind)) and model.spoil_chord(chords, at, kind) is some((notes, message)) {
      file.append(chord.lines(notes))
      mistakes.push("{chord.line}: {message}")
    } else {
      file.append(chord.lines(chord.notes()))
    }
  }

  expect outcome(table_file(table), file) == (mistakes.first() else model.report(table, chords))
}

test "a missing interval is never worked out from the others" (
  bends: [Bend; 69],
  piece: ModelPiece,
  pick: u8,
) {
  var table = model.ratio_table(bends)
  chords = model.write_out(piece, each(Cues.all))
  needs = model.needs(chords)
  missing = needs[Int(pick) % needs.size].fifths
  expected = if missing == 0 {
    model.report(table, chords)
  } else {
    needs.first_where(need => need.fifths == missing)?.mistake() else panic("it's used")
  }

  table.retain((fifths, _) => fifths != missing)
  expect outcome(table_file(table), piece_file(chords)) == expected
}

test "a piece needs no other intervals, so coming back to a key needs none" (
  bends: [Bend; 69],
  piece: ModelPiece,
) {
  var table = model.ratio_table(bends)
  chords = model.write_out(piece, each(Cues.all))
  needs = model.needs(chords)
  table.retain((fifths, _) => needs.any(need => need.fifths == fifths))
  expect outcome(table_file(table), piece_file(chords)) == model.report(table, chords)
}

test "every kind of space that doesn't break the line is as good as a plain one" (
  bends: [Bend; 69],
  piece: ModelPiece,
) {
  (table, chords) = (model.ratio_table(bends), model.write_out(piece, each(Cues.all)))
  ratios = table.map((_, ratio) => " {ratio.name} = {ratio.top} / {ratio.bottom} ").join("\n")
  notes = piece_file(chords).utf8_lossy()
  expected = model.report(table, chords)
  for space in "\t\u{a0}\u{1680}\u{2003}\u{2009}\u{202f}\u{205f}\u{3000}".chars {
    expect outcome(ratios.replace(" ", "{space}"), notes.replace(" ", "{space}")) == expected
  }
}
