// Writes an import's rows at the end of the text of crops.csv.
import csv
import ./lists { CropRow }
import ./tables

// Adds rows to the text of crops.csv, under its own headings.
pub fn with_crops(text: Str, rows: [CropRow]) -> Text {
  claim if succeeds and not text.is_blank() { result.starts_with(text) }

  kept = if text.is_blank() { "{csv.column_names<CropRow>().join(",")}\n" } else { Text(text) }
  headings = csv.named_reader(kept, ',').names.map(heading => tables.column_name(heading))
  line_ending: csv.LineEnding = if kept.cut('\n').0.ends_with("\r") { :crlf } else { :lf }
  var writer = csv.Writer.for_programs(',', line_ending)
  for row in rows {
    writer.write_row(headings.map(heading => cell(row, heading)))
  }

  "{kept}{if kept.ends_with("\n") { "" } else { line_ending.text() }}{writer.take_text()}"
}

fn cell(row: CropRow, heading: Str) -> Text {
  match heading {
    "crop" => row.crop
    "batch" => row.batch
    "side" => row.side.name
    "scan" => row.scan.text().without_trailing_zeros()
    "row" => "{row.row}"
    "column" => "{row.column}"
    else => ""
  }
}
