import ./samples { clan_file }

fn complaint(rows: [Str]) -> Text {
  _ = Book.parse(clan_file(rows)) catch mistake { return "{mistake.line}: {mistake.message}" }
  "accepted"
}

test "a record can name a later one, and a marriage can be on either record or both" {
  people = Book.parse(clan_file([
    "5,子,M,2,,,9,8,7,,",
    "9,父,M,1,,,,,,,8",
    "8,母,F,1,,,,,,,9 7",
    "7,叔,M,1,,,,,,,",
  ])).clan.people

  expect people[0].parents(:birth) == Parents { father: 1, mother: 2 }
  expect people[0].parents(:adoptive) == Parents { father: 3, mother: none }
  expect people.map(person => person.spouses) == [[], [2], [1, 3], [2]]
}

expect complaint([]) == "accepted"
expect complaint(["1,甲,M,1,,,,,,,", "1,乙,M,1,,,,,,,"]) == "3: number 1 is also used on line 2"
expect complaint(["1,甲,M,1,,,2,,,,"]) == "2: there's no record 2"
expect complaint(["1,甲,M,1,,,,,,,2"]) == "2: there's no record 2"
expect complaint(["1,甲,M,1,,,,,,,1"]) == "2: a person can't be their own spouse"

test "a parent has to be of the right sex" {
  expect complaint(["1,甲,F,1,,,,,,,", each("2,乙,M,2,,,1,,,,", "2,乙,M,2,,,,,1,,")])
    == "3: record 1 can't be a father, since its sex isn't M"
  expect complaint(["1,甲,M,1,,,,,,,", each("2,乙,M,2,,,,1,,,", "2,乙,M,2,,,,,,1,")])
    == "3: record 1 can't be a mother, since its sex isn't F"
}

test "nobody is their own ancestor" {
  expect complaint(["1,甲,M,1,,,1,,,,"]) == "2: 甲 #1 is their own ancestor in the birth line"
  expect complaint(["1,甲,M,1,,,,,2,,", "2,乙,M,2,,,1,,,,"])
    == "2: 甲 #1 is their own ancestor in the adoptive line"
}

const father = "1,父,M,1,,,,,,,"

test "two sons can't share a rank, but a son and a daughter can" {
  expect complaint([father, "2,甲,M,2,,1,1,,,,", "3,乙,M,2,,1,1,,,,"])
    == "4: 乙 #3 has the same rank as 甲 #2"
  expect complaint([father, "2,甲,M,2,,1,1,,,,", "3,乙,F,2,,1,1,,,,"]) == "accepted"
}

test "ranks have to agree with dates, even past a brother whose date is vague or missing" {
  middle = each("3,乙,M,2,,2,1,,,,", "3,乙,M,2,1900,2,1,,,,")
  expect complaint([father, "4,丙,M,2,1900-02,3,1,,,,", middle, "2,甲,M,2,1900-11,1,1,,,,"])
    == "3: 丙 #4 is ranked after 甲 #2, but was born first"
  expect complaint([father, "4,丙,M,2,1900-11,3,1,,,,", middle, "2,甲,M,2,1900-11,1,1,,,,"])
    == "accepted"
}

// Each date can stand for any month from its first to its last, counted from the start of 1900.
table SampleDate | cell: Str    | first: Int | last: Int {
  blank          | ""           | 0          | 99
  year           | "1900"       | 1          | 12
  spring         | "1900-03"    | 3          | 3
  autumn         | "1900-10"    | 10         | 10
  autumn_day     | "1900-10-20" | 10         | 10
  next_year      | "1901"       | 13         | 24
}

type SampleRank = Int where 1 <= it <= 5
data Child { is_son: Bool, has_other_father: Bool, rank: SampleRank?, born: SampleDate }
type Children = List<Child> where it.size <= 6

fn contradict(a: Child, b: Child) -> Bool {
  a.is_son == b.is_son
    and a.has_other_father == b.has_other_father
    and a.rank is some(first)
    and b.rank is some(second)
    and (first == second or (first < second and b.born.last < a.born.first))
}

fn expect_refused_just_if_contradictory(children: [Child]) {
  var rows: List<Text> = ["-1,父,M,1,,,,,,,", "-2,叔,M,1,,,,,,,"], is_contradictory = false
  for at, child in children {
    sex = if child.is_son { "M" } else { "F" }
    rank = child.rank.map(known => "{known}") else ""
    rows.push(
      "{at},子,{sex},2,{child.born.cell},{rank},{if child.has_other_father { -2 } else { -1 }},,,,"
    )
    if children[..at].any(other => contradict(child, other) or contradict(other, child)) {
      is_contradictory = true
    }
  }

  expect (complaint(rows.map(row => row[..])) != "accepted") == is_contradictory
}

test "a clan is refused just if two siblings' ranks repeat or contradict their dates" (
  children: Children,
) {
  expect_refused_just_if_contradictory(children)
}

test "that's so for any dates of four ranked brothers" {
  count = SampleDate.all.size
  for choice in 0..count.pow(4) {
    expect_refused_just_if_contradictory([3, 1, 4, 2].map(rank => Child {
      is_son: true,
      has_other_father: false,
      rank,
      born: SampleDate.all[choice / count.pow(rank - 1) % count],
    }))
  }
}
