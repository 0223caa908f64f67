import random
import server/scenarios { run_command, write_file }
import ./tests/helpers/commands { refused, with_book }
import ./tests/helpers/complaints { table_complaint }

expect table_complaint(["adoptive husband,甲{each("", ",same")}"])
  == "2: a spouse can't be adoptive"

expect table_complaint(["father > son,甲"]) == "2: write brother or sister for a father's child"

test "an order with nobody to compare to is refused" {
  path = each("elder son", "elder wife", "elder father", "brother > younger son")
  expect table_complaint(["{path},甲"])
    == "2: only a sibling, or a child on the way back down, can be elder or younger"
}

test "a row that an earlier one hides is refused" {
  expect table_complaint([
    "brother,甲",
    "{each("brother", "elder brother", "adoptive brother")},乙",
  ]) == "3: this row is never used, since line 2 covers it"
}

test "an exact row is refused at any other distance" {
  expect table_complaint(["father,甲,{each("same", "2 above", "2+ above", "1 below", "1+ below")}"])
    == "2: these steps never end at that distance, so change one of the two"
}

test "each repeats once at most, and father+ comes first" {
  path = each(
    "father+ > father+",
    "son+ > son+",
    "son+ > wife > father+",
    "father+ > brother > son+ > son+",
  )
  expect table_complaint(["{path},甲,1+ above"])
    == "2: a row may have father+ once and son+ once, in that order"
}

test "a general row needs a distance" {
  expect table_complaint(["{each("father+", "son+")},甲{each("", ",")}"])
    == "2: a row with father+ or son+ needs a distance, such as same, 1 below or 5+ above, in a "
      + "column named distance"
}

test "a general row is refused at a distance that its steps can't reach" {
  row = each(
    "father+,甲,1 below",
    "father+,甲,same",
    "son+,甲,1+ above",
    "mother > father+,甲,1 above",
    "father > brother > son+,甲,1 above",
  )
  expect table_complaint([row])
    == "2: these steps never end at that distance, so change one of the two"
}

expect table_complaint(["father+ > {each("son", "son+", "daughter")},甲,same"])
  == "2: this row can never fit at its distance: write brother or sister for a father's child"

expect table_complaint(["father+ > brother > son+ > elder son,甲,{each("1 below", "1+ below")}"])
  == "2: this row can never fit at its distance: only a sibling, or a child on the way back down, "
    + "can be elder or younger"

test "one acceptable spelling is enough, even if it isn't the shortest or the longest" {
  row = each(
    "father+ > brother > son+ > elder son,甲,999 above",
    "father+ > brother > son+,甲,999 below",
    "father+ > brother > son > son > elder son > son+,甲,1+ below",
    "father+ > brother > son > elder son > son > son > wife > mother > mother > son+ > elder son,"
      + "甲,2 below",
  )
  expect table_complaint([row]) == "accepted"
}

test "a general row that an earlier one hides is refused" {
  later = each("son", "elder son", "adoptive son")
  distance = each("2 above", "2+ above", "999 above", "3+ above")
  expect table_complaint([
    "father+ > brother > son+ > son,甲,2+ above",
    "father+ > brother > son+ > elder son,乙,1+ above",
    "father+ > brother > son+ > {later},丙,{distance}",
  ]) == "4: this row is never used, since line 2 covers it"
}

test "other overlaps with a general row are accepted" {
  expect table_complaint(["father+,甲,1+ above", "father,乙,"]) == "accepted"
  expect table_complaint(["father,甲,", "father+,乙,1 above"]) == "accepted"
  expect table_complaint(["father+,甲,2 above", "father+,乙,2+ above"]) == "accepted"
  expect table_complaint(["father+,甲,1 above", "father+,乙,2+ above", "father+,丙,1+ above"])
    == "accepted"
  expect table_complaint(["father+ > father,甲,2+ above", "father > father+,乙,2+ above"])
    == "accepted"
  expect table_complaint(["father+ > elder brother,甲,1+ above", "father+ > brother,乙,1+ above"])
    == "accepted"
}

fn some_steps(edit rng: random.Rng) -> List<Text> {
  words = ["father", "mother", "mother", "son", "son", "elder son", "elder son", "brother", "wife"]
  List.filled_by(rng.below(4), _ => words[rng.below(words.size)])
}

test "a general row is accepted just if an exact row that it stands for is" (seed: u64) {
  var rng = random.new(seed)
  path = [
    some_steps(edit rng),
    [["father+", "father+", "wife"][rng.below(3)]],
    some_steps(edit rng),
    [["son+", "son+", "wife"][rng.below(3)]],
    some_steps(edit rng),
  ]
    .flat_map(steps => steps)
    .join(" > ")
  spellings = Set.of(
    List.filled_by(
      16 * 16,
      at => path
        .replace("father+", "father > ".repeat(at / 16) + "father")
        .replace("son+", "son > ".repeat(at % 16) + "son"),
    )
  )
  reached = spellings.keys()
    .filter(exact => table_complaint(["{exact},甲"]) == "accepted")
    .map(exact => exact.count("father") + exact.count("mother") - exact.count("son"))

  expect (table_complaint(["{path},甲,same"]) == "accepted") == reached.has(0)
  for count in 1..=3 {
    for (sign, word) in [(1, "above"), (-1, "below")] {
      expect (table_complaint(["{path},甲,{count} {word}"]) == "accepted")
        == reached.has(sign * count)
      expect (table_complaint(["{path},甲,{count}+ {word}"]) == "accepted")
        == reached.any(rise => sign * rise >= count)
    }
  }
}

fn expect_table_refused(rows: [Str], message: Str) {
  write_file("bad", rows.join("\n"))
  for command in ["term clan bad 3 1", "compare clan bad"] {
    expect run_command(command) == refused("bad:{message}")
  }
}

test "a father's son has to be written as a brother" with scenarios {
  with_book(
    () => expect_table_refused(
      ["path,term", "father,父亲", "father > son,兄弟"],
      "3: write brother or sister for a father's child",
    )
  )
}

test "a general row is refused if it has no distance, could never fit or is hidden" with scenarios {
  with_book(() => {
    expect_table_refused(
      ["path,term", "father,父亲", "father+,远祖"],
      "3: a row with father+ or son+ needs a distance, such as same, 1 below or 5+ above, in a "
        + "column named distance",
    )
    expect_table_refused(
      [
        "path,term,distance",
        "father,父亲,",
        "father+ > brother > son+ > elder son,族兄,same",
        "father+ > brother > son+ > elder son,族侄,1 below",
      ],
      "4: this row can never fit at its distance: only a sibling, or a child on the way back down, "
        + "can be elder or younger",
    )
    expect_table_refused(
      [
        "path,term,distance",
        "father+ > brother > son+ > son,族祖,2+ above",
        "father+ > brother > son+ > elder son,族伯,1+ above",
        "father+ > brother > son+ > younger son,族叔祖,2 above",
        "father,父亲,",
      ],
      "4: this row is never used, since line 2 covers it",
    )
  })
}
