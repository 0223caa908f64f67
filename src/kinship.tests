// These tests use the table in book/, first with the clan there and then with generated ones.
import random
import ./book { Book }
import ./tests/helpers/answers { HopLimit, all_answers, in_order, path_words }
import ./tests/helpers/invented { Shape, invent }
import ./tests/helpers/invented_rows { terms_up_to }
import ./tests/helpers/model { PlainRow }
import ./tests/helpers/model_check { bare_path, expect_paths_of_model }
import ./tests/helpers/samples { clan_text, terms_text }
import ./tests/helpers/tables { shipped_terms }

fn calls(speaker: Str, relative: Str, line: Line = :birth) -> Text {
  book = Book.parse(clan_text)
  from = book.records.find_where(record => record.name == speaker) else panic("no {speaker}")
  to = book.records.find_where(record => record.name == relative) else panic("no {relative}")
  kinship = Kinship(book.clan, shipped_terms)
  answer = kinship.viewpoint(from).answer(to)
  found = if line is :birth { answer.birth } else { answer.adoptive }
  found.map(relation => relation.term?.text else "?").join(" ")
}

test "an uncle is elder or younger by birth, whatever his record number" {
  expect calls("陈世安", "陈文仁") == "伯父" and calls("陈世安", "林月娥") == "伯母"
  expect calls("陈世平", "陈文礼") == "叔父" and calls("陈世平", "张氏") == "婶母"
}

test "cousins are told apart by the side of the family" {
  expect calls("陈世平", "陈世安") == "堂弟"
  expect calls("陈世平", "周家栋") == "姑表弟"
  expect calls("陈世平", "林有福") == "舅表弟"
  expect calls("陈世平", "吴玉梅") == "姨表妹"
  expect calls("周家栋", "陈世平") == "舅表兄"
}

test "the youngest branch's son can be the elder cousin" {
  expect calls("陈世康", "陈世安") == "堂兄"
  expect calls("陈永丰", "陈永泰") == "再从兄"
}

test "twins go by their ranks" { expect calls("陈永年", "陈永丰") == "兄" }

test "an unknown order gets a term that doesn't give one" {
  expect calls("陈永清", "陈永明") == "兄弟"
  expect calls("陈世康", "林有福") == "舅表兄弟"
  expect calls("陈文仁", "陈文淑") == "姐妹"
}

test "an adopted heir and his son have a term in each line" {
  expect calls("陈世宁", "陈文义") == "伯父" and calls("陈世宁", "陈文义", :adoptive) == "嗣父"
  expect calls("陈世宁", "陈文礼") == "父亲" and calls("陈世宁", "陈文礼", :adoptive) == "叔父"
  expect calls("陈世宁", "陈世兰") == "堂姐" and calls("陈世宁", "陈世兰", :adoptive) == "姐"
  expect calls("陈永和", "陈文义") == "伯祖父" and calls("陈永和", "陈文义", :adoptive) == "祖父"
}

test "a cousin marriage gives both terms, the closer first" {
  expect calls("陈世康", "周秀云") == "妻子 姑表妹"
  expect calls("陈世康", "陈文淑") == "岳母 姑母"
}

test "a row that's written as a path is shown is accepted, and names that path" (
  shape: Shape,
  seed: u64,
  limit: HopLimit,
) {
  people = invent(shape, seed, 14)
  for _, answer in all_answers(people, in_order(people), terms_up_to(limit, people)) {
    for relation in answer.birth + answer.adoptive {
      expect relation.term?.text
        == if relation.route.size <= limit { path_words(relation) } else { none }
    }
  }
}

type RowLength = Int where 0 <= it <= 20

// A brother's father is one's own, so no closest path begins as this row does.
test "a row that fits no path changes no answer, however long it is" (
  seed: u64,
  length: RowLength,
) {
  people = invent(:intermarried, seed, 32)
  var rng = random.new(seed)
  kin = ["father", "mother", "brother", "sister", "husband", "wife"]
  row = List.filled_by(length, _ => " > {kin[rng.below(kin.size)]}").join("")
  longer = Terms.parse("{terms_text}brother > father{row},某,\n")
  before = all_answers(people, in_order(people))
  for pair, answer in all_answers(people, in_order(people), longer) {
    expect answer == before[pair]
  }
}

test "the paths are those that a plain search of every walk finds" (
  shape: Shape,
  seed: u64,
  line: Line,
) {
  // No path among eight people has more than seven hops, so every tie is kept.
  expect_paths_of_model(invent(shape, seed, 8), line, 7)
}

test "with no terms, only the ties over the limit are dropped" (
  shape: Shape,
  seed: u64,
  line: Line,
  limit: HopLimit,
) {
  expect_paths_of_model(invent(shape, seed, 8), line, limit)
}

test "a tie over the limit is kept just if it begins a row, or stands for the others" (
  shape: Shape,
  seed: u64,
  line: Line,
  limit: HopLimit,
) {
  people = invent(shape, seed, 8)
  var rng = random.new(seed)
  paths = model.paths_from(people, line, rng.below(8)).flat_map(each => each)
  named = Set.of(paths.filter(_ => rng.below(2) == 0).map(bare_path))
  rows = named.keys().map(path => PlainRow { path, term: "某", distance: "" })
  expect_paths_of_model(people, line, limit, rows)
}
