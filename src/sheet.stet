// Reads the editors' CSV files, keeping each row's line number for messages.
import csv

pub data Mistake { line: Int, message: Text }

// Returns each row with its line. Columns that T doesn't have are ignored.
pub fn rows<T: csv.Csv + Owned>(text: Str) -> List<(Int, T)> {
  var rows = List<(Int, T)>()
  {
    var reader = csv.named_reader(text, ',')
    reader.rename_columns(name => name.trim())
    for column in csv.column_names<T>() {
      if not reader.names.has(column) {
        fail Mistake { line: 1, message: "there's no column named {column}" }
      }
    }

    while reader.next() {
      // A spreadsheet writes a blank row as a line of commas.
      if reader.row.all(cell => cell.is_blank()) { continue }
      rows.push((reader.line, reader.decode<T>(csv.RecordOptions { trim_cells: true })))
    }
  } catch e {
    fail match e {
      Mistake(mistake) => mistake
      csv.ParseError(error) => Mistake { line: error.line, message: "{error.kind.message()}" }
      csv.RecordError(error) => Mistake {
        line: error.line,
        message: "{error.column} {error.message}",
      }
    }
  }

  rows
}
