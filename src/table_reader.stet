// Reads the editors' table of terms from its file.
import csv
import unicode
import ./birth { Seniority }
import ./distance { Distance }
import ./row_faults { why_hidden, why_unusable }
import ./sheet { Mistake }
import ./steps { Kin }
import ./terms { Entry, Pattern, Terms, is_well_formed }

data Row { path: Text, term: Text, distance: Text? }

Row is csv.Csv

// Refuses the first row that can't be read, is unusable by itself, or is hidden by one earlier row
// of its kind. A row that's accepted may still never be used, as when several others take all of
// its paths.
pub fn parse(text: Str) -> Terms {
  var exact = List<Entry>(), general = List<Entry>()
  for (line, row) in sheet.rows<Row>(text, optional: ["distance"]) {
    entry = entry_of(line, row)
    edit rivals = if entry.is_general() { general } else { exact }
    if why_hidden(entry, rivals) is some(message) { fail Mistake { line, message } }
    rivals.push(entry)
  }

  Terms(exact, general)
}

fn entry_of(line: Int, row: Row) -> Entry {
  claim if succeeds { is_well_formed(result) }

  if row.term.is_empty() { fail Mistake { line, message: "the term is missing" } }
  path = read_path(line, row.path)
  distance = row.distance.map(cell => read_distance(line, cell))
  if why_unusable(path, distance) is some(message) { fail Mistake { line, message } }

  is_general = path.any(pattern => pattern.repeats)
  Entry { line, path, term: row.term, distance: if is_general { distance } else { none } }
}

fn read_path(line: Int, cell: Str) -> List<Pattern> {
  cell.split('>').map(step => parse_pattern(step) else fail Mistake {
    line,
    message: "\"{unicode.trim(step)}\" "
      + if step.contains("+") {
        "can't repeat, so write just father+ or son+, with no other word"
      } else {
        "isn't a step such as wife, elder brother or adoptive son"
      },
  })
}

// Reads "[elder | younger] [adoptive] KIN", "father+" or "son+".
fn parse_pattern(text: Str) -> Pattern? {
  var words = unicode.words(text)
  if words is ["father+" | "son+"] {
    kin = try Kin.from_name(words[0].trim_suffix("+"))
    return Pattern { kin, needs_adoption: false, seniority: none, repeats: true }
  }

  kin = try Kin.from_name(try words.pop())
  needs_adoption = words.last() == "adoptive"
  if needs_adoption { _ = words.pop() }

  match words {
    [] => Pattern { kin, needs_adoption, seniority: none }
    [order] => Pattern { kin, needs_adoption, seniority: try Seniority.from_name(order) }
    else => none
  }
}

fn read_distance(line: Int, cell: Str) -> Distance {
  Distance.parse(cell) else fail Mistake {
    line,
    message: "distance must be same, or like 2 above, 1 below or 5+ above, with a number from 1 "
      + "to 999",
  }
}
