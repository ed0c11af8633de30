// Reads CSV files that people may have written, and says where a mistake is.
import csv
import system

// A mistake in one of the job's lists. `origin` is the file, and the line if there is one.
pub data Mistake { origin: Text, message: Text }

pub Mistake is Shown {
  fn text(self) -> LogLine {
    "{system.unquoted_line(@origin)}: {system.unquoted_line(@message)}"
  }
}

pub data Row<T> { origin: Text, cells: T }

// Columns are found by name, and those in `optional` may be left out. Blank rows are skipped.
pub fn read<T: csv.Csv + Owned>(file: Str, text: Str, optional: [Str] = []) -> List<Row<T>>
    fails Mistake {
  if text.is_blank() { return [] }
  var reader = csv.named_reader(text, ',') catch e { fail Mistake { origin: file, message: "{e}" } }
  reader.rename_columns(heading => column_name(heading)) catch e {
    fail Mistake { origin: file, message: "{e}" }
  }

  for column in csv.column_names<T>() {
    if not reader.names.has(column) and not optional.has(column) {
      fail missing_column(file, column)
    }
  }

  options = csv.RecordOptions { allow_missing: optional, trim_cells: true }
  var rows = List<Row<T>>()
  {
    while reader.next() {
      if reader.row.all(cell => cell.is_blank()) { continue }
      rows.push(Row { origin: "{file} line {reader.line}", cells: reader.decode<T>(options) })
    }
  } catch e {
    fail Mistake { origin: file, message: "{e}" }
  }

  rows
}

// A file's rows, or the mistake that kept them from being read. That's only reported once they're
// asked for, so a mistake in a list that's used earlier comes first.
pub type Table<T> = readable(List<Row<T>>) | unreadable(Mistake)

pub fn parse<T: csv.Csv + Owned>(file: Str, text: Str, optional: [Str] = []) -> Table<T> {
  rows = read<T>(file, text, optional) catch mistake { return :unreadable(mistake) }
  :readable(rows)
}

pub fn Table.rows(self) -> [Row<T>] fails Mistake {
  match self {
    :readable(rows) => rows
    :unreadable(mistake) => fail mistake
  }
}

pub fn column_name(heading: Str) -> Text { heading.trim().lower_ascii() }

pub fn missing_column(file: Str, column: Str) -> Mistake {
  Mistake { origin: file, message: "its first line has to name the column \"{column}\"" }
}
