// Says why a file is refused, as in "2: the name is missing", or else that it's "accepted".
import ../../book { Book }
import ../../sheet { Mistake }
import ../../table_reader
import ./samples { clan_file, table_file }

pub fn complaint<T: Owned>(file: Str, parse: fn(Str) -> T fails Mistake) -> Text {
  _ = parse(file) catch mistake { return "{mistake.line}: {mistake.message}" }
  "accepted"
}

pub fn clan_complaint(rows: [Str]) -> Text { complaint(clan_file(rows), Book.parse) }

pub fn table_complaint(rows: [Str]) -> Text { complaint(table_file(rows), table_reader.parse) }
