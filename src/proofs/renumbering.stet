// Proves the rules that no term depends on the records' numbers or order, and none in the birth
// line on an adoption. None of this runs.
part renumbering_lemmas

import ../book { Book }
import ../clan { Clan, Id, Line, Parents }
import ../kinship { Answer, Kinship, Relation, are_relations, is_given, is_sound }
import ../linking { has_unique_numbers, refers_to }
import ../records { Record, RecordNumber }
import ../steps { Step, describes, latest_below }
import ../terms { Terms, fits, is_term_for, like_paths_fit_same_rows, reads_the_same }
import ../ties { Ties, like_routes_are_both_spare, spare_route_fits_no_row }
import ../tree { Hop, Tree, is_recorded }
import ./routes {
  gives_way, generations_above, is_closest, is_descent, is_route, is_through_mother, mothers,
}

// A lookup in one book.
pub spec data Lookup { book: Book, kinship: Kinship, speaker: Id, relative: Id, answer: Answer }

pub spec fn Lookup.is_real(self) -> Bool {
  @kinship.birth.clan == @book.clan
    and @kinship.adoptive.clan == @book.clan
    and @kinship.is_answer(@speaker, @relative, @answer)
}

// If the records are renumbered and reordered, two people have the same terms at the same
// distances. In the birth line, that's so even if adoptions are added or removed.
pub proof fn renumbering_changes_no_term(
  before: Lookup,
  after: Lookup,
  line: Line,
  shuffle: Shuffle,
) {
  require before.is_real() and after.is_real() and after.kinship.terms == before.kinship.terms
  require say_the_same(before.book.records, after.book.records, line, shuffle)
  require after.speaker == shuffle.moved(before.speaker)
    and after.relative == shuffle.moved(before.relative)
  claim are_among(before.answer.in_line(line), after.answer.in_line(line))
  claim are_among(after.answer.in_line(line), before.answer.in_line(line))

  same_records_make_same_clan(before.book, after.book, line, shuffle)

  // The same goes the other way, so the second clan has no closer route that the first lacks.
  same_records_make_same_clan(after.book, before.book, line, shuffle.undone())
  a = if line is :birth { before.kinship.birth } else { before.kinship.adoptive }
  b = if line is :birth { after.kinship.birth } else { after.kinship.adoptive }
  (terms, was, now) =
    (before.kinship.terms, before.answer.in_line(line), after.answer.in_line(line))
  both = (before.kinship.ties, after.kinship.ties)
  same_tree_has_same_terms(a, b, shuffle, terms, both, before.speaker, before.relative, was, now)
  same_tree_has_same_terms(
    b,
    a,
    shuffle.undone(),
    terms,
    (both.1, both.0),
    after.speaker,
    after.relative,
    now,
    was,
  )
}

// Whether the rows say the same of the same people, whatever their numbers. The birth line doesn't
// ask about adoptions.
pub spec fn say_the_same(a: [Record], b: [Record], line: Line, shuffle: Shuffle) -> Bool {
  b.size == a.size and shuffle.has_size(a.size) and every id, record in a {
    twin = b[shuffle.moved(id)]
    twin.sex == record.sex
      and twin.born == record.born
      and twin.rank == record.rank
      and every other in 0..a.size {
        (was, now) = (a[other].number, b[shuffle.moved(other)].number)
        (record.father == was) == (twin.father == now)
          and (record.mother == was) == (twin.mother == now)
          and record.spouses.has(was) == twin.spouses.has(now)
          and if line is :adoptive {
            (record.adoptive_father == was) == (twin.adoptive_father == now)
              and (record.adoptive_mother == was) == (twin.adoptive_mother == now)
          }
      }
  }
}

// Whether each of these relations has one among the others with its term, at its distance.
pub spec fn are_among(relations: [Relation], others: [Relation]) -> Bool {
  every relation in relations {
    any other in others {
      other.term == relation.term
        and generations_above(other.route) == generations_above(relation.route)
    }
  }
}

// Where each row has gone, and where each came from.
pub spec data Shuffle { to: [Id], from: [Id] }

spec fn Shuffle.moved(self, id: Id) -> Id { @to.get(id) else id }

spec fn Shuffle.has_size(self, size: Int) -> Bool {
  @to.size == size
    and @from.size == size
    and (every id, place in @to { place < size and @from[place] == id })
    and every place, id in @from { id < size and @to[id] == place }
}
