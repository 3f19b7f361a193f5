import cli
import io
import system
import ./ratios { RatioTable }
import ./report { NoChords, report_on }
import ./source { Mistake }

// Predicts how far a purely tuned choir drifts from the piano, in cents, at the root of each chord.
//
// RATIOS has a line for each interval above a root, such as `M3 = 5/4`. PIECE has a line for each
// chord, such as `bar 2: A ~C ~E`, where the label is optional, the root comes first, and ~ marks a
// note that's held from the chord before. Just one note with no ~ is a mistake, so write a unison
// twice, as in `C C`. In both files, // starts a comment.
//
// To follow the key, put a line such as `key C` or `key F# minor` before the first chord, and
// another wherever the key changes. A chord with nothing held is then tuned from the keynote, and
// the report lists each held note that moves the key. A key that comes back has its earlier pitch,
// changed only by those moves, unless the piano has given the pitch in between.
//
// Where the piano gives the pitch again, put the word `piano` alone on a line. The next chord's
// root, or in a key its keynote, is then the piano's, and slips start afresh. No note can be held
// across that line, so a ~ in that chord is a mistake.
data Options {
  ratios: cli.File,       // the table of interval ratios
  piece: cli.FileOrDash,  // the chord sequence, or - for standard input
}

Options is cli.Cli { ratios as "RATIOS", piece as "PIECE" }

// Each case holds the message for the user.
type Failure = mistake(Text) | read_failed(Text) | write_failed(Text)

fn mistake_in(file: Str, mistake: Mistake) -> Failure {
  :mistake("{file}:{mistake.line}: {mistake.message}")
}

fn read_all(path: Path?) -> List<u8> {
  io.reader_or_stdin(path).read_all() catch e { fail Failure.read_failed("{e}") }
}

fn run(options: Options) {
  ratios = RatioTable.parse(read_all(options.ratios.path())) catch Mistake(mistake) {
    fail mistake_in("{options.ratios}", mistake)
  }

  piece = read_all(options.piece.path())
  piece_name = if options.piece.file() is some(file) { "{file}" } else { "standard input" }
  report = report_on(piece, ratios) catch e {
    fail match e {
      Mistake(mistake) => mistake_in(piece_name, mistake)
      NoChords(_) => Failure.mistake("{piece_name}: there are no chords")
    }
  }

  io.with_stdout(add => add(report)) catch e {
    fail Failure.write_failed("the report is incomplete: {e.text()}")
  }
}

fn report_error(exit_code: u8, message: Str) -> u8 {
  io.report(exit_code, "pitch-drift: {system.unquoted_line(message)}")
}

fn main() -> u8 {
  options = cli.read<Options>("pitch-drift") catch e { return cli.report(e) }
  run(options) catch failure {
    return match failure {
      :mistake(message) => report_error(1, message)
      :read_failed(message) => report_error(2, message)
      :write_failed(message) => report_error(3, message)
    }
  }

  0
}
