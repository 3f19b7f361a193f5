// The report's table, which has a row for each chord. Only this module knows its layout.
import unicode
import ./cents
import ./choir { TunedFrom }
import ./key { Key }
import ./notation { Note }
import ./offset { Offset }

pub data Row {
  line: Int,
  label: Str,
  root: Note,
  drift: read Offset,
  slip: read Offset?,
  key: read Key?,  // once the chord is tuned
  tuned_from: TunedFrom,
  is_flagged: Bool,
}

// The columns, from left to right.
table Column | heading: Str | align: unicode.Align | needs_key: Bool {
  line       | "line"       | :right               | false
  label      | "label"      | :left                | false
  root       | "root"       | :left                | false
  drift      | "drift"      | :right               | false
  slip       | "slip"       | :right               | false
  key        | "key"        | :left                | true
  key_drift  | "key drift"  | :right               | true
  tuned_from | "tuned from" | :left                | false
  flag       | ""           | :left                | false
}

const columns_without_key = Column.all.filter(column => not column.needs_key)

fn columns(is_in_key: Bool) -> [Column] {
  if is_in_key { Column.all } else { columns_without_key }
}

// Lines up the rows' cells under their headings.
pub fn format_rows(take cells: List<List<Text>>, is_in_key: Bool) -> Text {
  cells.insert(0, columns(is_in_key).map(column => "{column.heading}"))
  unicode.format_table(cells, columns(is_in_key).map(column => column.align))
}

pub fn Row.cells(self) -> List<Text> {
  columns(is_in_key: @key is not none).map(column => @cell(column))
}

fn Row.cell(self, column: Column) -> Text {
  match column {
    :line => "{@line}"
    :label => @label
    :root => @root.text()
    :drift => cents.signed(@drift)
    :slip => @slip.map(slip => cents.signed(slip)) else ""
    :key => @key?.note.text() else ""
    :key_drift => @key.map(key => cents.signed(key.pitch)) else ""
    :tuned_from => describe(@tuned_from)
    :flag => if @is_flagged { "CONFLICT" } else { "" }
  }
}

fn describe(tuned_from: TunedFrom) -> Text {
  match tuned_from {
    :held(note) => "held {note}"
    :piano => "the piano"
    :key => "the key"
    :nothing_held => "nothing held"
  }
}
