import ./tests/helpers/answers { HopLimit, all_answers, in_order, path_words }
import ./tests/helpers/invented { Shape, invent }
import ./tests/helpers/invented_rows { terms_up_to }
import ./tests/helpers/tables { path_of, table_of, text_for }

const uncles: List<Str> = ["father > elder brother,伯父", "father>younger  brother,叔父"]

test "a known order chooses the row" {
  expect text_for(table_of(uncles), "father > elder brother") == "伯父"
  expect text_for(table_of(uncles), "father > younger brother") == "叔父"
  expect text_for(table_of(uncles), "mother > elder brother") is none
  expect text_for(table_of(uncles), "father") is none
}

test "an unknown order gets a row that names no order, or else no term" {
  path = "father > brother"
  expect text_for(table_of(uncles), path) is none
  expect text_for(table_of(uncles + ["father > brother,伯叔父"]), path) == "伯叔父"
}

test "an adoptive step takes the ordinary term unless the table has one for it" {
  terms = table_of(["adoptive father,嗣父", "father,父亲", "mother,母亲"])
  expect text_for(terms, "adoptive father") == "嗣父"
  expect text_for(terms, "father") == "父亲"
  expect text_for(terms, "adoptive mother") == "母亲"
}

test "an exact row may give its distance, or leave it blank" {
  terms = table_of(["father > father,祖父,{each("", "2 above", "1+ above", "2+ above")}"])
  expect text_for(terms, "father > father") == "祖父"
  expect text_for(terms, "father > father > father") is none
}

test "a repeated step is one or more, by birth or adoption, at the row's distance" {
  terms = table_of(["father+ > brother > son+,甲,1+ above"])
  expect text_for(terms, "father > father > brother > son") == "甲"
  expect text_for(terms, "father > adoptive father > father > brother > adoptive son") == "甲"
  expect text_for(terms, "father > brother") is none
  expect text_for(terms, "father > brother > son") is none
  expect text_for(terms, "father > mother > father > brother > son") is none
  expect text_for(terms, "father > father > brother > son > wife") is none
}

test "a repeated step leaves the others of its kin their own" {
  terms = table_of(["adoptive father > father+ > adoptive father,甲,1+ above"])
  expect text_for(terms, "adoptive father > father > father > adoptive father") == "甲"
  expect text_for(terms, "adoptive father > father > adoptive father > father") is none
  expect text_for(terms, "adoptive father > adoptive father") is none
}

test "an exact row wins from anywhere, and otherwise the first general row does" {
  terms = table_of(["father+,甲,3+ above", "father+,乙,2+ above", "father > father > father,丙,"])
  expect terms.term_for(path_of("father > father")) == Term { text: "乙", general_line: 3 }
  expect terms.term_for(path_of("father > father > father"))
    == Term { text: "丙", general_line: none }
  expect terms.term_for(path_of("father > father > father > father"))
    == Term { text: "甲", general_line: 2 }
}

test "a row that's written as a path is shown is accepted, and names that path" (
  shape: Shape,
  seed: u64,
  limit: HopLimit,
) {
  people = invent(shape, seed, 14)
  for _, answer in all_answers(people, in_order(people), terms_up_to(limit, people)) {
    for relation in answer.birth + answer.adoptive {
      expect relation.term?.text
        == if relation.route.size <= limit { path_words(relation) } else { none }
    }
  }
}
