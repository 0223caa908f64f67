import ./samples { clan_file }

fn complaint(rows: [Str]) -> Text {
  _ = Book.parse(clan_file(rows)) catch mistake { return "{mistake.line}: {mistake.message}" }
  "accepted"
}

test "a record can name a later one, and a marriage can be on either record or both" {
  people = Book.parse(clan_file([
    "5,子,M,2,,,9,8,7,,",
    "9,父,M,1,,,,,,,8",
    "8,母,F,1,,,,,,,9 7",
    "7,叔,M,1,,,,,,,",
  ])).clan.people

  expect people[0].parents(:birth) == Parents { father: 1, mother: 2 }
  expect people[0].parents(:adoptive) == Parents { father: 3, mother: none }
  expect people.map(person => person.spouses) == [[], [2], [1, 3], [2]]
}

expect complaint([]) == "accepted"
expect complaint(["1,甲,M,1,,,,,,,", "1,乙,M,1,,,,,,,"]) == "3: number 1 is also used on line 2"
expect complaint(["1,甲,M,1,,,2,,,,"]) == "2: there's no record 2"
expect complaint(["1,甲,M,1,,,,,,,2"]) == "2: there's no record 2"
expect complaint(["1,甲,M,1,,,,,,,1"]) == "2: a person can't be their own spouse"

test "a parent has to be of the right sex" {
  expect complaint(["1,甲,F,1,,,,,,,", each("2,乙,M,2,,,1,,,,", "2,乙,M,2,,,,,1,,")])
    == "3: record 1 can't be a father, since its sex isn't M"
  expect complaint(["1,甲,M,1,,,,,,,", each("2,乙,M,2,,,,1,,,", "2,乙,M,2,,,,,,1,")])
    == "3: record 1 can't be a mother, since its sex isn't F"
}

test "nobody is their own ancestor" {
  expect complaint(["1,甲,M,1,,,1,,,,"]) == "2: 甲 #1 is their own ancestor in the birth line"
  expect complaint(["1,甲,M,1,,,,,2,,", "2,乙,M,2,,,1,,,,"])
    == "2: 甲 #1 is their own ancestor in the adoptive line"
}

const father = "1,父,M,1,,,,,,,"

test "two sons can't share a rank, but a son and a daughter can" {
  expect complaint([father, "2,甲,M,2,,1,1,,,,", "3,乙,M,2,,1,1,,,,"])
    == "4: 乙 #3 has the same rank as 甲 #2"
  expect complaint([father, "2,甲,M,2,,1,1,,,,", "3,乙,F,2,,1,1,,,,"]) == "accepted"
}

test "ranks have to agree with dates, even past a brother whose date is vague or missing" {
  middle = each("3,乙,M,2,,2,1,,,,", "3,乙,M,2,1900,2,1,,,,")
  expect complaint([father, "4,丙,M,2,1900-02,3,1,,,,", middle, "2,甲,M,2,1900-11,1,1,,,,"])
    == "3: 丙 #4 is ranked after 甲 #2, but was born first"
  expect complaint([father, "4,丙,M,2,1900-11,3,1,,,,", middle, "2,甲,M,2,1900-11,1,1,,,,"])
    == "accepted"
}
