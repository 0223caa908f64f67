import random
import ./invented { Invented, Shape, file_of, invent }
import ./samples { clan_file }

fn complaint_about(file: Str) -> Text {
  _ = Book.parse(file) catch mistake { return "{mistake.line}: {mistake.message}" }
  "accepted"
}

fn complaint(rows: [Str]) -> Text { complaint_about(clan_file(rows)) }

test "a record can name a later one, and a marriage can be on either record or both" {
  people = Book.parse(clan_file([
    "5,子,M,2,,,9,8,7,,",
    "9,父,M,1,,,,,,,8",
    "8,母,F,1,,,,,,,9 7",
    "7,叔,M,1,,,,,,,",
  ])).clan.people

  expect people[0].parents(:birth) == Parents { father: 1, mother: 2 }
  expect people[0].parents(:adoptive) == Parents { father: 3, mother: none }
  expect people.map(person => person.spouses) == [[], [2], [1, 3], [2]]
}

expect complaint([]) == "accepted"
expect complaint(["1,甲,M,1,,,,,,,", "1,乙,M,1,,,,,,,"]) == "3: number 1 is also used on line 2"
expect complaint(["1,甲,M,1,,,2,,,,"]) == "2: there's no record 2"
expect complaint(["1,甲,M,1,,,,,,,2"]) == "2: there's no record 2"
expect complaint(["1,甲,M,1,,,,,,,1"]) == "2: a person can't be their own spouse"

test "a parent has to be of the right sex" {
  expect complaint(["1,甲,F,1,,,,,,,", each("2,乙,M,2,,,1,,,,", "2,乙,M,2,,,,,1,,")])
    == "3: record 1 can't be a father, since its sex isn't M"
  expect complaint(["1,甲,M,1,,,,,,,", each("2,乙,M,2,,,,1,,,", "2,乙,M,2,,,,,,1,")])
    == "3: record 1 can't be a mother, since its sex isn't F"
}

test "nobody is their own ancestor" {
  expect complaint(["1,甲,M,1,,,1,,,,"]) == "2: 甲 #1 is their own ancestor in the birth line"
  expect complaint(["1,甲,M,1,,,,,2,,", "2,乙,M,2,,,1,,,,"])
    == "2: 甲 #1 is their own ancestor in the adoptive line"
}

const father = "1,父,M,1,,,,,,,"

test "two sons can't share a rank, but a son and a daughter can" {
  expect complaint([father, "2,甲,M,2,,1,1,,,,", "3,乙,M,2,,1,1,,,,"])
    == "4: 乙 #3 has the same rank as 甲 #2"
  expect complaint([father, "2,甲,M,2,,1,1,,,,", "3,乙,F,2,,1,1,,,,"]) == "accepted"
}

test "ranks have to agree with dates, even past a brother whose date is vague or missing" {
  middle = each("3,乙,M,2,,2,1,,,,", "3,乙,M,2,1900,2,1,,,,")
  expect complaint([father, "4,丙,M,2,1900-02,3,1,,,,", middle, "2,甲,M,2,1900-11,1,1,,,,"])
    == "3: 丙 #4 is ranked after 甲 #2, but was born first"
  expect complaint([father, "4,丙,M,2,1900-11,3,1,,,,", middle, "2,甲,M,2,1900-11,1,1,,,,"])
    == "accepted"
}

// Each date can stand for any month from its first to its last, counted from the start of 1900.
table SampleDate | cell: Str    | first: Int | last: Int {
  blank          | ""           | 0          | 99
  year           | "1900"       | 1          | 12
  spring         | "1900-03"    | 3          | 3
  autumn         | "1900-10"    | 10         | 10
  autumn_day     | "1900-10-20" | 10         | 10
  next_year      | "1901"       | 13         | 24
}

type SampleRank = Int where 1 <= it <= 5
data Child { is_son: Bool, has_other_father: Bool, rank: SampleRank?, born: SampleDate }
type Children = List<Child> where it.size <= 6

fn contradict(a: Child, b: Child) -> Bool {
  a.is_son == b.is_son
    and a.has_other_father == b.has_other_father
    and a.rank is some(first)
    and b.rank is some(second)
    and (first == second or (first < second and b.born.last < a.born.first))
}

fn expect_refused_just_if_contradictory(children: [Child]) {
  var rows: List<Text> = ["-1,父,M,1,,,,,,,", "-2,叔,M,1,,,,,,,"], is_contradictory = false
  for at, child in children {
    sex = if child.is_son { "M" } else { "F" }
    rank = child.rank.map(known => "{known}") else ""
    rows.push(
      "{at},子,{sex},2,{child.born.cell},{rank},{if child.has_other_father { -2 } else { -1 }},,,,"
    )
    if children[..at].any(other => contradict(child, other) or contradict(other, child)) {
      is_contradictory = true
    }
  }

  expect (complaint(rows.map(row => row[..])) != "accepted") == is_contradictory
}

test "a clan is refused just if two siblings' ranks repeat or contradict their dates" (
  children: Children,
) {
  expect_refused_just_if_contradictory(children)
}

test "that's so for any dates of four ranked brothers" {
  count = SampleDate.all.size
  for choice in 0..count.pow(4) {
    expect_refused_just_if_contradictory([3, 1, 4, 2].map(rank => Child {
      is_son: true,
      has_other_father: false,
      rank,
      born: SampleDate.all[choice / count.pow(rank - 1) % count],
    }))
  }
}

// With these record numbers, the rows are in any order, and each person's number is their line.
fn shuffled_lines(edit rng: random.Rng, count: Size) -> List<Int> {
  var lines = List.filled_by(count, at => at + 2)
  rng.shuffle(edit lines)
  lines
}

fn expect_any_of(complaints: [Text], file: Str) {
  if complaints.is_empty() {
    expect complaint_about(file) == "accepted"
  } else {
    expect complaints.has(complaint_about(file))
  }
}

fn written_year(person: Invented) -> Int? { person.born.cut('-').0.to_int() }

// Each date in turn is moved to just inside and just outside the limits from someone else's.
test "a clan is refused just if a child isn't 10 to 100 years after a birth parent" (
  shape: Shape,
  seed: u64,
) {
  var rng = random.new(seed)
  sound = invent(shape, seed, 8).map(person => Invented { ..person, rank: none })
  lines = shuffled_lines(edit rng, sound.size)
  for moved in 0..sound.size {
    for gap in [-101, -100, -10, -9, 0, 9, 10, 100, 101] {
      var people = copy sound, complaints = List<Text>()
      base = written_year(sound[rng.below(sound.size)]) else 1900
      people[moved].born = "{base + gap}{["", "-01-01", "-06", "-12-31"][rng.below(4)]}"
      for at, child in people {
        year = written_year(child) else continue
        for parent in [child.father, child.mother].filter_map(each => each) {
          parent_year = written_year(people[parent]) else continue
          if parent_year + 10 <= year <= parent_year + 100 { continue }
          complaints.push(
            "{lines[at]}: {at} #{lines[at]}, born in {year}, must be born 10 to 100 years after "
              + "their parent {parent} #{lines[parent]}, born in {parent_year}"
          )
        }
      }

      expect_any_of(complaints, file_of(people, lines))
    }
  }
}

test "nothing is checked across a parent who has no date" {
  expect complaint(["1,祖,M,1,1900,,,,,,", "2,父,M,2,,,1,,,,", "3,子,M,3,1800,,2,,,,"])
    == "accepted"
}

// Each person in turn lists each of the others, of whatever sex and however they're related.
test "a marriage is refused just if it's to a birth parent, on a line that lists it" (
  shape: Shape,
  seed: u64,
) {
  var rng = random.new(seed)
  sound = invent(shape, seed, 8)
  lines = shuffled_lines(edit rng, sound.size)
  for lister in 0..sound.size {
    for listed in 0..sound.size {
      if listed == lister { continue }
      var people = copy sound, complaints = List<Text>()
      people[lister].spouses.push(listed)
      for (child, parent) in [(lister, listed), (listed, lister)] {
        if people[child].father != parent and people[child].mother != parent { continue }
        complaints.push(
          "{lines[lister]}: {child} #{lines[child]} can't be married to their parent "
            + "{parent} #{lines[parent]}"
        )
      }

      expect_any_of(complaints, file_of(people, lines))
    }
  }
}
