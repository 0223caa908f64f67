// Reads the editors' CSV files, keeping each row's line number for messages.
import csv
import unicode

pub data Mistake { line: Int, message: Text }

// Returns each row with its line. Columns that T doesn't have are ignored. An `optional` column
// that isn't there is read as blank.
pub fn rows<T: csv.Csv + Owned>(text: Str, optional: [Str] = []) -> List<(Int, T)> {
  columns = csv.column_names<T>()
  var rows = List<(Int, T)>(), reader = csv.reader(text, ',')
  {
    headings = next_cells(edit reader) else []
    positions = columns.map(column => position_of(column, headings, optional.has(column)))
    while next_cells(edit reader) is some(cells) {
      if cells.size != headings.size {
        fail Mistake { line: reader.line, message: "{csv.ErrorKind.wrong_cell_count.message()}" }
      }

      // A spreadsheet writes a blank row as a line of commas.
      if cells.all(cell => cell.is_empty()) { continue }
      wanted: List<Text> =
        positions.map(position => if position is some(at) { cells[at] } else { "" })
      row = decode<T>(columns, wanted) catch csv.RecordError(error) {
        fail Mistake { line: reader.line, message: "{error.column} {error.message}" }
      }

      rows.push((reader.line, row))
    }
  } catch csv.ParseError(error) {
    fail Mistake { line: error.line, message: "{error.kind.message()}" }
  }

  rows
}

fn position_of(column: Text, headings: [Text], is_optional: Bool) -> Size? {
  if headings.count(heading => heading == column) > 1 {
    fail Mistake { line: 1, message: "two columns have the same name" }
  }

  position = headings.find(column)
  if position is none and not is_optional {
    fail Mistake { line: 1, message: "there's no column named {column}" }
  }

  position
}

fn next_cells(edit reader: csv.Reader) -> List<Text>? {
  if reader.next() { reader.row.map(cell => trimmed(cell)) } else { none }
}

// Drops what can't be seen at either end, such as a Chinese keyboard's full-width space.
fn trimmed(cell: Str) -> Text {
  unicode.trim_where(cell, c => c.is_space() or unicode.category(c) is :format)
}

// The library only decodes cells that it has read itself, and only trims ASCII from those.
fn decode<T: csv.Csv + Owned>(columns: [Text], cells: [Text]) -> T {
  var writer = csv.Writer.for_programs(',')
  writer.write_row(columns)
  writer.write_row(cells)
  text = writer.take_text()
  var reader = csv.named_reader(text, ',')
  if not reader.next() { panic("a row was just written") }
  reader.decode<T>()
}
