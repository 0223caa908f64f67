import random
import ./tests/helpers/answers { HopLimit, all_answers, in_order, path_words }
import ./tests/helpers/complaints { table_complaint }
import ./tests/helpers/invented { Shape, invent }
import ./tests/helpers/invented_rows { terms_up_to }
import ./tests/helpers/tables { path_of, table_of, text_for }

const uncles: List<Str> = ["father > elder brother,伯父", "father>younger  brother,叔父"]

test "a known order chooses the row" {
  expect text_for(table_of(uncles), "father > elder brother") == "伯父"
  expect text_for(table_of(uncles), "father > younger brother") == "叔父"
  expect text_for(table_of(uncles), "mother > elder brother") is none
  expect text_for(table_of(uncles), "father") is none
}

test "an unknown order gets a row that names no order, or else no term" {
  path = "father > brother"
  expect text_for(table_of(uncles), path) is none
  expect text_for(table_of(uncles + ["father > brother,伯叔父"]), path) == "伯叔父"
}

test "an adoptive step takes the ordinary term unless the table has one for it" {
  terms = table_of(["adoptive father,嗣父", "father,父亲", "mother,母亲"])
  expect text_for(terms, "adoptive father") == "嗣父"
  expect text_for(terms, "father") == "父亲"
  expect text_for(terms, "adoptive mother") == "母亲"
}

expect table_complaint(["father,"]) == "2: the term is missing"
expect table_complaint(["father > brother > elder adoptive son,甲"]) == "accepted"

expect table_complaint(["adoptive husband,甲{each("", ",same")}"])
  == "2: a spouse can't be adoptive"

expect table_complaint(["father > son,甲"]) == "2: write brother or sister for a father's child"

test "an unknown step is refused" {
  word = each("", "uncle", "eldest brother", "adoptive elder brother", "elder")
  expect table_complaint(["father > {word},甲"])
    == "2: \"{word}\" isn't a step such as wife, elder brother or adoptive son"
}

test "an order with nobody to compare to is refused" {
  path = each("elder son", "elder wife", "elder father", "brother > younger son")
  expect table_complaint(["{path},甲"])
    == "2: only a sibling, or a child on the way back down, can be elder or younger"
}

test "a row that an earlier one hides is refused" {
  expect table_complaint([
    "brother,甲",
    "{each("brother", "elder brother", "adoptive brother")},乙",
  ]) == "3: this row is never used, since line 2 covers it"
}

test "an exact row may give its distance, or leave it blank" {
  terms = table_of(["father > father,祖父,{each("", "2 above", "1+ above", "2+ above")}"])
  expect text_for(terms, "father > father") == "祖父"
  expect text_for(terms, "father > father > father") is none
}

test "an exact row is refused at any other distance" {
  expect table_complaint(["father,甲,{each("same", "2 above", "2+ above", "1 below", "1+ below")}"])
    == "2: these steps never end at that distance, so change one of the two"
}

expect table_complaint(["father,甲,1 up"])
  == "2: distance must be same, or like 2 above, 1 below or 5+ above, with a number from 1 to 999"

test "a repeated step is one or more, by birth or adoption, at the row's distance" {
  terms = table_of(["father+ > brother > son+,甲,1+ above"])
  expect text_for(terms, "father > father > brother > son") == "甲"
  expect text_for(terms, "father > adoptive father > father > brother > adoptive son") == "甲"
  expect text_for(terms, "father > brother") is none
  expect text_for(terms, "father > brother > son") is none
  expect text_for(terms, "father > mother > father > brother > son") is none
  expect text_for(terms, "father > father > brother > son > wife") is none
}

test "a repeated step leaves the others of its kin their own" {
  terms = table_of(["adoptive father > father+ > adoptive father,甲,1+ above"])
  expect text_for(terms, "adoptive father > father > father > adoptive father") == "甲"
  expect text_for(terms, "adoptive father > father > adoptive father > father") is none
  expect text_for(terms, "adoptive father > adoptive father") is none
}

test "an exact row wins from anywhere, and otherwise the first general row does" {
  terms = table_of(["father+,甲,3+ above", "father+,乙,2+ above", "father > father > father,丙,"])
  expect terms.term_for(path_of("father > father")) == Term { text: "乙", general_line: 3 }
  expect terms.term_for(path_of("father > father > father"))
    == Term { text: "丙", general_line: none }
  expect terms.term_for(path_of("father > father > father > father"))
    == Term { text: "甲", general_line: 2 }
}

test "only father and son repeat, and with no other word" {
  word = each("mother+", "brother+", "elder son+", "adoptive father+", "father +", "son++", "+")
  expect table_complaint(["{word},甲,1+ above"])
    == "2: \"{word}\" can't repeat, so write just father+ or son+, with no other word"
}

test "each repeats once at most, and father+ comes first" {
  path = each(
    "father+ > father+",
    "son+ > son+",
    "son+ > wife > father+",
    "father+ > brother > son+ > son+",
  )
  expect table_complaint(["{path},甲,1+ above"])
    == "2: a row may have father+ once and son+ once, in that order"
}

test "a general row needs a distance" {
  expect table_complaint(["{each("father+", "son+")},甲{each("", ",")}"])
    == "2: a row with father+ or son+ needs a distance, such as same, 1 below or 5+ above, in a "
      + "column named distance"
}

test "a general row is refused at a distance that its steps can't reach" {
  row = each(
    "father+,甲,1 below",
    "father+,甲,same",
    "son+,甲,1+ above",
    "mother > father+,甲,1 above",
    "father > brother > son+,甲,1 above",
  )
  expect table_complaint([row])
    == "2: these steps never end at that distance, so change one of the two"
}

expect table_complaint(["father+ > {each("son", "son+", "daughter")},甲,same"])
  == "2: this row can never fit at its distance: write brother or sister for a father's child"

expect table_complaint(["father+ > brother > son+ > elder son,甲,{each("1 below", "1+ below")}"])
  == "2: this row can never fit at its distance: only a sibling, or a child on the way back down, "
    + "can be elder or younger"

test "one acceptable spelling is enough, even if it isn't the shortest or the longest" {
  row = each(
    "father+ > brother > son+ > elder son,甲,999 above",
    "father+ > brother > son+,甲,999 below",
    "father+ > brother > son > son > elder son > son+,甲,1+ below",
    "father+ > brother > son > elder son > son > son > wife > mother > mother > son+ > elder son,"
      + "甲,2 below",
  )
  expect table_complaint([row]) == "accepted"
}

test "a general row that an earlier one hides is refused" {
  later = each("son", "elder son", "adoptive son")
  distance = each("2 above", "2+ above", "999 above", "3+ above")
  expect table_complaint([
    "father+ > brother > son+ > son,甲,2+ above",
    "father+ > brother > son+ > elder son,乙,1+ above",
    "father+ > brother > son+ > {later},丙,{distance}",
  ]) == "4: this row is never used, since line 2 covers it"
}

test "other overlaps with a general row are accepted" {
  expect table_complaint(["father+,甲,1+ above", "father,乙,"]) == "accepted"
  expect table_complaint(["father,甲,", "father+,乙,1 above"]) == "accepted"
  expect table_complaint(["father+,甲,2 above", "father+,乙,2+ above"]) == "accepted"
  expect table_complaint(["father+,甲,1 above", "father+,乙,2+ above", "father+,丙,1+ above"])
    == "accepted"
  expect table_complaint(["father+ > father,甲,2+ above", "father > father+,乙,2+ above"])
    == "accepted"
  expect table_complaint(["father+ > elder brother,甲,1+ above", "father+ > brother,乙,1+ above"])
    == "accepted"
}

fn some_steps(edit rng: random.Rng) -> List<Text> {
  words = ["father", "mother", "mother", "son", "son", "elder son", "elder son", "brother", "wife"]
  List.filled_by(rng.below(4), _ => words[rng.below(words.size)])
}

test "a general row is accepted just if an exact row that it stands for is" (seed: u64) {
  var rng = random.new(seed)
  path = [
    some_steps(edit rng),
    [["father+", "father+", "wife"][rng.below(3)]],
    some_steps(edit rng),
    [["son+", "son+", "wife"][rng.below(3)]],
    some_steps(edit rng),
  ]
    .flat_map(steps => steps)
    .join(" > ")
  spellings = Set.of(
    List.filled_by(
      16 * 16,
      at => path
        .replace("father+", "father > ".repeat(at / 16) + "father")
        .replace("son+", "son > ".repeat(at % 16) + "son"),
    )
  )
  reached = spellings.keys()
    .filter(exact => table_complaint(["{exact},甲"]) == "accepted")
    .map(exact => exact.count("father") + exact.count("mother") - exact.count("son"))

  expect (table_complaint(["{path},甲,same"]) == "accepted") == reached.has(0)
  for count in 1..=3 {
    for (sign, word) in [(1, "above"), (-1, "below")] {
      expect (table_complaint(["{path},甲,{count} {word}"]) == "accepted")
        == reached.has(sign * count)
      expect (table_complaint(["{path},甲,{count}+ {word}"]) == "accepted")
        == reached.any(rise => sign * rise >= count)
    }
  }
}

test "a row that's written as a path is shown is accepted, and names that path" (
  shape: Shape,
  seed: u64,
  limit: HopLimit,
) {
  people = invent(shape, seed, 14)
  for _, answer in all_answers(people, in_order(people), terms_up_to(limit, people)) {
    for relation in answer.birth + answer.adoptive {
      expect relation.term?.text
        == if relation.route.size <= limit { path_words(relation) } else { none }
    }
  }
}
