import ./tests/helpers/complaints { clan_complaint }
import ./tests/helpers/samples { bad_date_message, clan_file }

test "every column is read" {
  expect parse(clan_file(["7, 陈明德 ,M,3,1902-03,2,1,2,3,4,5 6"])) == [
    Record {
      line: 2,
      number: 7,
      name: "陈明德",
      sex: :male,
      generation: 3,
      born: :in_month(1902, 3),
      rank: 2,
      father: 1,
      mother: 2,
      adoptive_father: 3,
      adoptive_mother: 4,
      spouses: [5, 6],
    },
  ]
}

test "what's unknown is left blank" {
  [record] = parse(clan_file(["7,林氏,F,3,,,,,,,"])) else panic("there's one row")
  expect record.born is none and record.rank is none and record.father is none
  expect record.spouses.is_empty()
}

test "a spreadsheet's byte-order mark, blank rows and extra columns are passed over" {
  text = "\u{feff}note," + clan_file([",,,,,,,,,,,\r", "founder,1,甲,M,1,,,,,,,\r\n"])
  expect parse(text).map(record => (record.line, record.number)) == [(3, 1)]
}

test "extra columns may share a heading" {
  text = "备注,备注," + clan_file(["founder,moved south,1,甲,M,1,,,,,,,"])
  expect parse(text).map(record => record.name) == ["甲"]
}

// Otherwise a misspelled heading would lose every adoption.
test "a missing column is refused" {
  expect parse(clan_file([]).replace("adoptive_father", "adoptive father")) fails Mistake {
    line: 1,
    message: "there's no column named adoptive_father",
  }

  expect parse("") fails Mistake { line: 1, message: "there's no column named number" }
}

expect clan_complaint(["1,,M,1,,,,,,,"]) == "2: the name is missing"
expect clan_complaint(["1,甲,X,1,,,,,,,"]) == "2: sex must be M or F"
expect clan_complaint(["1,甲,M,1,c1900,,,,,,"]) == "2: {bad_date_message}"

expect clan_complaint(["1,甲,M,1,,,,,,,2;3"])
  == "2: spouses must be record numbers, with spaces between"

expect clan_complaint(["1,甲,M,1,,0,,,,,"]) == "2: rank must be at least 1"
expect clan_complaint(["one,甲,M,1,,,,,,,"]) == "2: number must be a whole number"
expect clan_complaint(["1,甲,M"]) == "2: a row has a different number of cells than the header"

expect clan_complaint(["1,甲,M,1,,,,,,,2,3"])
  == "2: a row has a different number of cells than the header"
