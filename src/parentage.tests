import random
import server/scenarios { run_command, write_file }
import ./book { Book }
import ./tests/helpers/commands { expect_clan_refused, printed, with_book }
import ./tests/helpers/complaints { clan_complaint, complaint }
import ./tests/helpers/invented { Invented, Shape, file_of, invent }
import ./tests/helpers/samples { clan_file }

test "a date that a birth parent's rules out decides no order" with scenarios {
  with_book(() => {
    expect_clan_refused(
      ["1,陈父,M,1,1875,,,,,,", "2,甲,M,2,1905,,1,,,,", "3,乙,M,2,1092,,1,,,,"],
      "4: 乙 #3, born in 1092, must be born 10 to 100 years after their parent 陈父 #1, born in 1875",
    )
    expect_clan_refused(
      [
        "1,陈父,M,1,,,,,,,4",
        "2,甲,M,2,1905,,1,4,,,",
        "3,乙,M,2,1981-01-01,,1,4,,,",
        "4,王氏,F,1,1880-12-31,,,,,,",
      ],
      "4: 乙 #3, born in 1981, must be born 10 to 100 years after their parent 王氏 #4, born in 1880",
    )
  })
}

test "a father can be 10 or 100, going by the years alone" with scenarios {
  with_book(() => {
    write_file("sons", clan_file([
      "1,陈父,M,1,1875-06-15,,,,,,",
      "2,甲,M,2,1885-01-01,,1,,,,",
      "3,乙,M,2,1975-12-31,,1,,,,",
    ]))
    expect run_command("term sons terms 2 3") == printed([
      "甲 #2 → 乙 #3",
      "  both lines: 弟, same generation",
      "    brother 乙 #3 (younger than 甲 #2)",
    ])
  })
}

test "an heir can be given to a man who is long dead" with scenarios {
  with_book(() => {
    write_file("heir", clan_file([
      "1,陈父,M,1,0618,,,,,,",
      "2,甲,M,2,640-05,,1,,3,,",
      "3,乙,M,1,038,,,,,,",
    ]))
    expect run_command("term heir terms 2 3") == printed([
      "甲 #2 → 乙 #3",
      "  birth line: no recorded relation",
      "  adoptive line: 嗣父, 1 generation above",
      "    adoptive father 乙 #3",
    ])
  })
}

test "nothing is checked across a parent who has no date" {
  expect clan_complaint(["1,祖,M,1,1900,,,,,,", "2,父,M,2,,,1,,,,", "3,子,M,3,1800,,2,,,,"])
    == "accepted"
}

// With these record numbers, the rows are in any order, and each person's number is their line.
fn shuffled_lines(edit rng: random.Rng, count: Size) -> List<Int> {
  var lines = List.filled_by(count, at => at + 2)
  rng.shuffle(edit lines)
  lines
}

fn expect_any_of(complaints: [Text], file: Str) {
  if complaints.is_empty() {
    expect complaint(file, Book.parse) == "accepted"
  } else {
    expect complaints.has(complaint(file, Book.parse))
  }
}

fn written_year(person: Invented) -> Int? { person.born.cut('-').0.to_int() }

// Each date in turn is moved to just inside and just outside the limits from someone else's.
test "a clan is refused just if a child isn't 10 to 100 years after a birth parent" (
  shape: Shape,
  seed: u64,
) {
  var rng = random.new(seed)
  sound = invent(shape, seed, 8).map(person => Invented { ..person, rank: none })
  lines = shuffled_lines(edit rng, sound.size)
  for moved in 0..sound.size {
    for gap in [-101, -100, -10, -9, 0, 9, 10, 100, 101] {
      var people = copy sound, complaints = List<Text>()
      base = written_year(sound[rng.below(sound.size)]) else 1900
      people[moved].born = "{base + gap}{["", "-01-01", "-06", "-12-31"][rng.below(4)]}"
      for at, child in people {
        year = written_year(child) else continue
        for parent in [child.father, child.mother].filter_map(each => each) {
          parent_year = written_year(people[parent]) else continue
          if parent_year + 10 <= year <= parent_year + 100 { continue }
          complaints.push(
            "{lines[at]}: {at} #{lines[at]}, born in {year}, must be born 10 to 100 years after "
              + "their parent {parent} #{lines[parent]}, born in {parent_year}"
          )
        }
      }

      expect_any_of(complaints, file_of(people, lines))
    }
  }
}

test "a daughter doesn't call her father 丈夫, whichever record has the marriage" with scenarios {
  message = "甲 #2 can't be married to their parent 陈父 #1"
  with_book(() => {
    expect_clan_refused(["1,陈父,M,1,1875,,,,,,2", "2,甲,F,2,1905,,1,,,,"], "2: {message}")
    expect_clan_refused(["1,陈父,M,1,1875,,,,,,", "2,甲,F,2,1905,,1,,,,1"], "3: {message}")
  })
}

test "an adopted daughter can marry a son of the house" with scenarios {
  with_book(() => {
    write_file("house", clan_file([
      "1,陈父,M,1,1875,,,,,,",
      "2,甲,F,2,1907,,,,1,,3",
      "3,乙,M,2,1905,,1,,,,",
    ]))
    expect run_command("term house terms 2 3") == printed([
      "甲 #2 → 乙 #3",
      "  birth line: 丈夫, same generation",
      "    husband 乙 #3",
      "  adoptive line: 丈夫, same generation",
      "    husband 乙 #3",
      "  adoptive line: 兄, same generation",
      "    adoptive brother 乙 #3 (older than 甲 #2)",
    ])
  })
}

// Each person in turn lists each of the others, of whatever sex and however they're related.
test "a marriage is refused just if it's to a birth parent, on a line that lists it" (
  shape: Shape,
  seed: u64,
) {
  var rng = random.new(seed)
  sound = invent(shape, seed, 8)
  lines = shuffled_lines(edit rng, sound.size)
  for lister in 0..sound.size {
    for listed in 0..sound.size {
      if listed == lister { continue }
      var people = copy sound, complaints = List<Text>()
      people[lister].spouses.push(listed)
      for (child, parent) in [(lister, listed), (listed, lister)] {
        if people[child].father != parent and people[child].mother != parent { continue }
        complaints.push(
          "{lines[lister]}: {child} #{lines[child]} can't be married to their parent "
            + "{parent} #{lines[parent]}"
        )
      }

      expect_any_of(complaints, file_of(people, lines))
    }
  }
}

test "nobody is their own ancestor" {
  expect clan_complaint(["1,甲,M,1,,,1,,,,"]) == "2: 甲 #1 is their own ancestor in the birth line"
  expect clan_complaint(["1,甲,M,1,,,,,2,,", "2,乙,M,2,,,1,,,,"])
    == "2: 甲 #1 is their own ancestor in the adoptive line"
}

test "an adoption can't make a man his own ancestor" with scenarios {
  with_book(
    () => expect_clan_refused(
      ["1,甲,M,1,,,,,2,,", "2,乙,M,2,,,1,,,,"],
      "2: 甲 #1 is their own ancestor in the adoptive line",
    )
  )
}
