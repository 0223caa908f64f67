import ./book { Book }
import ./tests/helpers/complaints { clan_complaint }
import ./tests/helpers/samples { clan_file }

test "a record can name a later one, and a marriage can be on either record or both" {
  people = Book.parse(clan_file([
    "5,子,M,2,,,9,8,7,,",
    "9,父,M,1,,,,,,,8",
    "8,母,F,1,,,,,,,9 7",
    "7,叔,M,1,,,,,,,",
  ])).clan.people

  expect people[0].parents(:birth) == Parents { father: 1, mother: 2 }
  expect people[0].parents(:adoptive) == Parents { father: 3, mother: none }
  expect people.map(person => person.spouses) == [[], [2], [1, 3], [2]]
}

expect clan_complaint([]) == "accepted"

expect clan_complaint(["1,甲,M,1,,,,,,,", "1,乙,M,1,,,,,,,"])
  == "3: number 1 is also used on line 2"

expect clan_complaint(["1,甲,M,1,,,2,,,,"]) == "2: there's no record 2"
expect clan_complaint(["1,甲,M,1,,,,,,,2"]) == "2: there's no record 2"
expect clan_complaint(["1,甲,M,1,,,,,,,1"]) == "2: a person can't be their own spouse"

test "a parent has to be of the right sex" {
  expect clan_complaint(["1,甲,F,1,,,,,,,", each("2,乙,M,2,,,1,,,,", "2,乙,M,2,,,,,1,,")])
    == "3: record 1 can't be a father, since its sex isn't M"
  expect clan_complaint(["1,甲,M,1,,,,,,,", each("2,乙,M,2,,,,1,,,", "2,乙,M,2,,,,,,1,")])
    == "3: record 1 can't be a mother, since its sex isn't F"
}
