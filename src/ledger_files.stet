// Reads and writes filed.csv, along with whatever the collector has added to it.
import csv
import ./listings { Listing, ledger_file }
import ./tables { Mistake }

// `added` are the cells of the collector's columns. A row that only has those has no listing.
pub data Row { listing: Listing?, added: List<Text>, origin: Text = "" }

// `headings` are those of the collector's columns, as they were typed.
pub data LedgerFile { headings: List<Text> = [], rows: List<Row> = [] }

// Unlike the other lists, this one may repeat the collector's headings, and leave off their cells.
pub fn read(text: Str) -> LedgerFile fails Mistake {
  if text.is_blank() { return LedgerFile {} }
  read_rows(text) catch e {
    match e {
      Mistake(mistake) => fail mistake
      else => fail Mistake { origin: ledger_file, message: "{e}" }
    }
  }
}

fn read_rows(text: Str) -> LedgerFile {
  var reader = csv.reader(text, ',')
  header = if reader.next() { copy reader.row } else { [] }
  own = csv.column_names<Listing>().map(name => find_column(header, name, reader.line))
  added = List.filled_by(header.size, at => at).filter(at => not own.has(at))

  // The program's columns are split off, to be read as listings.
  var rows = List<Row>(), own_columns = csv.Writer.for_programs(',')
  own_columns.write_header<Listing>()
  while reader.next() {
    if reader.row.size > header.size or own.any(at => at >= reader.row.size) {
      fail csv.ParseError { line: reader.line, kind: :wrong_cell_count }
    }

    own_columns.write_row(own.map(at => Text(reader.row[at])))
    cells = added.map(at => Text(reader.row.get(at) else ""))
    rows.push(Row { listing: none, added: cells, origin: "{ledger_file} line {reader.line}" })
  }

  options = csv.RecordOptions { trim_cells: true }
  for at, listing in csv.decode<Listing>(own_columns.take_text(), ',', options) {
    if not "{listing.stock}{listing.front}{listing.back}".is_blank() { rows[at].listing = listing }
  }

  rows.retain(row => row.listing is not none or row.added.any(cell => not cell.is_empty()))
  LedgerFile { headings: added.map(at => Text(header[at])), rows }
}

fn find_column(header: [Text], name: Str, line: Size) -> Size {
  names = header.map(heading => tables.column_name(heading))
  if names.count(each => each == name) > 1 { fail csv.ParseError { line, kind: :duplicate_column } }
  names.find(name) else fail tables.missing_column(ledger_file, name)
}

pub fn LedgerFile.listings(self) -> List<Listing> { @rows.filter_map(row => row.listing) }

pub fn LedgerFile.append(edit self, filed: [Listing]) {
  blanks = List.filled(@headings.size, Text(""))
  @rows.append(filed.map(listing => Row { listing, added: blanks }))
}

pub fn LedgerFile.to_csv(self) -> Text {
  var writer = csv.Writer.for_programs(',', line_ending: :lf)
  writer.write_row(csv.column_names<Listing>() + @headings)
  for row in @rows {
    listing = row.listing else Listing { stock: "", front: "", back: "" }
    writer.write_row([listing.stock, listing.front, listing.back] + row.added)
  }

  writer.take_text()
}
