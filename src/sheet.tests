import random
import ./records
import ./table_reader
import ./tests/helpers/samples { clan_text, terms_text }

// What a keyboard, or text that's pasted from a web page, can leave in a cell.
const spaces: List<Str> = [" ", "\t", "\u{a0}", "\u{2003}", "\u{3000}"]
const zero_width: List<Str> = ["\u{200b}", "\u{200e}", "\u{2060}", "\u{feff}"]

// Pads each cell and heading, and changes the spaces between words. No sample has a quoted cell.
fn padded(text: Str, seed: u64) -> Text {
  var rng = random.new(seed)
  text.lines()
    .map(
      line => line.split(',')
        .map(cell => {
          words = cell.replace(" ", spaces[rng.below(spaces.size)])
          padding(edit rng) + words + padding(edit rng)
        })
        .join(",")
    )
    .join("\n")
}

fn padding(edit rng: random.Rng) -> Text {
  unseen = spaces + zero_width
  List.filled_by(rng.below(3), _ => unseen[rng.below(unseen.size)]).join("")
}

test "what can't be seen around a cell changes nothing that's read" (seed: u64) {
  clan = clan_text + "41,某,M,5,,,,,,,2 7 8,\n,,,,,,,,,,,\n"
  expect records.parse(padded(clan, seed)) == records.parse(clan)
  expect table_reader.parse(padded(terms_text, seed)).entries
    == table_reader.parse(terms_text).entries
}

data Column { heading: Heading, place: u8 }
type Heading = note | remark | blank

test "extra columns change nothing that's read, wherever they are" (extras: List<Column>) {
  var sheet = clan_text.lines().map(line => line.split(',').map(cell => Text(cell)))
  for extra in extras {
    heading = if extra.heading is :blank { "" } else { extra.heading.name }
    for at, edit row in sheet {
      row.insert(Int(extra.place) % (row.size + 1), if at == 0 { heading } else { "{at}" })
    }
  }

  expect records.parse(sheet.map(row => row.join(",")).join("\n")) == records.parse(clan_text)
}

// Otherwise one of the two would be passed over without a word.
test "a column that's read can't be there twice" {
  expect table_reader.parse(
    "path,term,{each("term", "path", " term")}\nfather,父,爹"
  ) fails Mistake { line: 1, message: "two columns have the same name" }
}

test "nor can one that may be left out" {
  expect table_reader.parse("path,term,distance,distance\nfather,父,,same") fails Mistake {
    line: 1,
    message: "two columns have the same name",
  }
}
