// The report's table, which has a row for each chord. Only this module knows its layout.
import unicode
import ./cents
import ./choir { TunedFrom }
import ./key { Key }
import ./notation { Note }
import ./offset { Offset }

pub data Row {
  line: Int,
  label: Str,
  root: Note,
  drift: read Offset,
  slip: read Offset?,
  key: read Key?,  // once the chord is tuned
  tuned_from: TunedFrom,
  is_flagged: Bool,
}

// The columns, from left to right. A flagged row has one more cell, which has no heading.
table Column | heading: Str | align: unicode.Align | needs_key: Bool {
  line       | "line"       | :right               | false
  label      | "label"      | :left                | false
  root       | "root"       | :left                | false
  drift      | "drift"      | :right               | false
  slip       | "slip"       | :right               | false
  key        | "key"        | :left                | true
  key_drift  | "key drift"  | :right               | true
  tuned_from | "tuned from" | :left                | false
}

const columns_without_key = Column.all.filter(column => not column.needs_key)

fn columns_for(row: Row) -> [Column] {
  if row.key is none { columns_without_key } else { Column.all }
}

// A row is worded as it's added, since a long piece's exact pitches would double its memory.
pub type Table {
  cells: List<List<Text>>,  // The headings come first, once there's a row.
  alignments: List<unicode.Align>,
}

pub fn Table.new() -> Table { Table { cells: [], alignments: [] } }

// Either every row has a key or none has, so the first one settles the headings.
pub fn Table.add(edit self, row: Row) {
  columns = columns_for(row)
  if @cells.is_empty() {
    @cells.push(columns.map(column => "{column.heading}"))
    @alignments = columns.map(column => column.align)
  }

  var cells = columns.map(column => row.cell(column))
  if row.is_flagged { cells.push("CONFLICT") }
  @cells.push(cells)
}

pub fn Table.text(self) -> Text { unicode.format_table(@cells, @alignments) }

// The cells below the headings.
pub spec fn Table.rows(self) -> [List<Text>] {
  if @cells.is_empty() { [] } else { @cells[1..] }
}

fn Row.cell(self, column: Column) -> Text {
  match column {
    :line => "{@line}"
    :label => @label
    :root => @root.text()
    :drift => cents.signed(@drift)
    :slip => @slip.map(slip => cents.signed(slip)) else ""
    :key => @key?.note.text() else ""
    :key_drift => @key.map(key => cents.signed(key.pitch)) else ""
    :tuned_from => describe(@tuned_from)
  }
}

fn describe(tuned_from: TunedFrom) -> Text {
  match tuned_from {
    :held(note) => "held {note}"
    :piano => "the piano"
    :key => "the key"
    :nothing_held => "nothing held"
  }
}
