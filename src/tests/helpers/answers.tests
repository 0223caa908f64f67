// Looks up every pair in an invented clan.
import ../../book { Book }
import ../../kinship { Answer, Kinship, Relation }
import ../../terms { Term, Terms }
import ../../ties { usual_limit }
import ../../tree
import ./invented { Invented, file_of }
import ./tables { shipped_terms }

pub type HopLimit = Int where 0 <= it <= 5

// Returns the answer for every pair, keyed by their positions in `people`.
pub fn all_answers(
  people: [Invented],
  numbers: [Int],
  terms: Terms = shipped_terms,
  tie_limit: Size = usual_limit,
) -> Map<(Int, Int), Answer> {
  book = Book.parse(file_of(people, numbers))
  positions = book.records.map(record => record.name.to_int() else panic("names are positions"))
  kinship = Kinship(book.clan, terms, tie_limit)
  var answers = Map<(Int, Int), Answer>()
  for speaker, from in positions {
    viewpoint = kinship.viewpoint(speaker)
    for relative, to in positions {
      if from != to { answers[(from, to)] = viewpoint.answer(relative) }
    }
  }

  answers
}

// With these record numbers, a person's id is their position in the true order of birth.
pub fn in_order(people: [Invented]) -> List<Int> { List.filled_by(people.size, at => at) }

pub fn terms_of(found: [Relation]) -> List<Term?> { found.map(relation => relation.term) }

// The generations that the paths go up, or with a sign of -1, down.
pub fn distances(found: [Relation], sign: Int) -> Set<Int> {
  Set.of(found.map(relation => sign * tree.generations(relation.route)))
}

// The path as a row of the table would write it.
pub fn path_words(relation: Relation) -> Text {
  relation.steps.map(step => step.words()).join(" > ")
}
