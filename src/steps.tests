import ./book { Book }
import ./clan { Line }
import ./search { Search }
import ./tests/helpers/samples { clan_file }
import ./tests/helpers/tables { no_terms }
import ./ties { Ties }
import ./tree { Tree }

// Each record's number is its position.
const family: List<Str> = [
  "0,grandfather,M,1,,,,,,,",
  "1,father,M,2,,2,0,,,,3",
  "2,uncle,M,2,,1,0,,,,",
  "3,mother,F,2,,,,,,,",
  "4,me,M,3,1900,1,1,3,,,",
  "5,cousin,M,3,1905,1,2,,,,8",
  "6,sister,F,3,,1,1,3,,,",
  "7,half-brother,M,3,1895,,,3,,,",
  "8,cousin's wife,F,3,1890,,,,,,",
  "9,heir,M,3,,2,1,3,2,,",
]

fn steps_between(start: Id, end: Id, line: Line = :birth) -> List<Step> {
  tree = Tree(Book.parse(clan_file(family)).clan, line)
  ties = Ties(no_terms, 9)
  along(tree, Search(tree, start, ties).routes_to(end)[0])
}

fn path(start: Id, end: Id, line: Line = :birth) -> Text {
  steps_between(start, end, line).map(step => step.words()).join(" > ")
}

expect path(4, 0) == "father > father"
expect path(0, 6) == "son > daughter"
expect path(3, 2) == "husband > elder brother"

test "a cousin's order is his own, and not his father's or his wife's" {
  expect path(4, 8) == "father > elder brother > younger son > wife"
  expect steps_between(4, 8).map(step => step.peer) == [none, 1, 4, none]
}

test "an unknown order is left out" { expect path(4, 6) == "sister" }

test "a child of the same mother isn't a brother if either has a father" {
  expect path(4, 7) == "mother > elder son" and path(7, 4) == "mother > younger son"
}

test "a step is adoptive if either of its links is" {
  expect path(9, 2, :adoptive) == "adoptive father"
  expect path(2, 9, :adoptive) == "adoptive son"
  expect path(5, 9, :adoptive) == "adoptive brother"
  expect path(9, 5, :adoptive) == "adoptive brother"
}

test "an adopted son keeps his order among the brothers that he was born with" {
  expect path(4, 9) == "younger brother"
  expect path(4, 9, :adoptive) == "father > elder brother > younger adoptive son"
}
