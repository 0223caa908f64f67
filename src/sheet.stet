// Reads the editors' CSV files, keeping each row's line number for messages.
import csv
import unicode

pub data Mistake { line: Int, message: Text }

// Returns each row with its line. Columns that T doesn't have are ignored.
pub fn rows<T: csv.Csv + Owned>(text: Str) -> List<(Int, T)> {
  var rows = List<(Int, T)>()
  {
    var reader = csv.named_reader(text, ',')
    reader.rename_columns(trimmed)
    for column in csv.column_names<T>() {
      if not reader.names.has(column) {
        fail Mistake { line: 1, message: "there's no column named {column}" }
      }
    }

    while reader.next() {
      cells = reader.row.map(cell => trimmed(cell))

      // A spreadsheet writes a blank row as a line of commas.
      if cells.all(cell => cell.is_empty()) { continue }
      row = decode<T>(reader.names, cells) catch csv.RecordError(error) {
        fail Mistake { line: reader.line, message: "{error.column} {error.message}" }
      }

      rows.push((reader.line, row))
    }
  } catch csv.ParseError(error) {
    fail Mistake { line: error.line, message: "{error.kind.message()}" }
  }

  rows
}

// Drops what can't be seen at either end, such as a Chinese keyboard's full-width space.
fn trimmed(cell: Str) -> Text {
  unicode.trim_where(cell, c => c.is_space() or unicode.category(c) is :format)
}

// The library only decodes cells that it has read itself, and only trims ASCII from those.
fn decode<T: csv.Csv + Owned>(columns: [Text], cells: [Text]) -> T {
  var writer = csv.Writer.for_programs(',')
  writer.write_row(columns)
  writer.write_row(cells)
  text = writer.take_text()
  var reader = csv.named_reader(text, ',')
  if not reader.next() { panic("a row was just written") }
  reader.decode<T>()
}
