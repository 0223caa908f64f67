// Proves that the checks in src/parentage.stet rule out what they're meant to. None of this runs.
import ../book { Book }
import ../clan { Id, Line }
import ../tree { Hop, is_recorded }

// Where both have dates, nobody in a book could be as old as their birth father or mother.
pub proof fn parents_are_born_first(book: Book, child: Id, parent: Id) {
  require child < book.clan.people.size and book.clan.people[child].born_to.has(parent)
  claim if book.clan.people[child].birth.date is some(date)
      and book.clan.people[parent].birth.date is some(parent_date) {
    parent_date.is_surely_before(date)
  }
}

// No step to a husband or a wife, in either line, is between a birth parent and their child.
pub proof fn spouses_are_not_parent_and_child(book: Book, line: Line, hop: Hop) {
  require hop.link is :spouse and is_recorded(book.clan, line, hop)
  claim not is_recorded(book.clan, :birth, Hop { ..hop, link: :parent })
  claim not is_recorded(book.clan, :birth, Hop { ..hop, link: :child })
}
