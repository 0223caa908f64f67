// Joins the records into a Clan, and refuses a book that contradicts itself.
import graph
import unicode
import ./birth { BirthDate, Rank, Sex }
import ./clan { Clan, Id, Line, Person }
import ./linking { are_married, is_transcript, link }
import ./ranks
import ./records { Record, RecordNumber }
import ./tree { Hop, is_recorded }

// A person has the same position in `records` and in `clan.people`.
pub type Book { pub readonly records: List<Record>, pub readonly clan: Clan }
  claim is_transcript(@records, @clan.people)
  claim every child in @records { has_possible_date(@records, child) }
  claim every child in @records { has_possible_marriages(@records, child) }

spec fn is_born_to(child: Record, parent: Record) -> Bool {
  child.father == parent.number or child.mother == parent.number
}

spec fn has_possible_date(all: [Record], child: Record) -> Bool {
  every parent in all {
    if is_born_to(child, parent) and child.born is some(date) and parent.born is some(parent_date) {
      10 <= birth.earliest(date).0 - birth.earliest(parent_date).0 <= 100
    }
  }
}

// Where both have dates, nobody in a book could be as old as their birth father or mother.
pub proof fn parents_are_born_first(book: Book, child: Id, parent: Id) {
  require child < book.clan.people.size and book.clan.people[child].born_to.has(parent)
  claim if book.clan.people[child].birth.date is some(date)
      and book.clan.people[parent].birth.date is some(parent_date) {
    parent_date.is_surely_before(date)
  }
}

spec fn has_possible_marriages(all: [Record], child: Record) -> Bool {
  every parent in all {
    not (is_born_to(child, parent) and are_married(child, parent))
  }
}

// No step to a husband or a wife, in either line, is between a birth parent and their child.
pub proof fn spouses_are_not_parent_and_child(book: Book, line: Line, hop: Hop) {
  require hop.link is :spouse and is_recorded(book.clan, line, hop)
  claim not is_recorded(book.clan, :birth, Hop { ..hop, link: :parent })
  claim not is_recorded(book.clan, :birth, Hop { ..hop, link: :child })
}

pub fn Book.parse(text: Str) -> Book {
  claim if succeeds { result.records == records.parse(text) }

  all = records.parse(text)
  linked = link(all)
  check_dates(all, linked.people)
  check_marriages(all, linked.people)
  book = Book { clan: linked, records: all }
  for line in Line.all { book.check_ancestry(line) }
  book.check_ranks()
  book
}

pub fn Book.label(self, id: Id) -> Text { @records[id].label() }

// Returns the person with this record number, or else everyone with this name.
pub fn Book.matches(self, who: Str) -> List<Id> {
  if who.to_int() is some(number)
      and @records.find_where(record => record.number == RecordNumber(number)) is some(id) {
    return [id]
  }

  name = unicode.name_key(who)
  var ids = List<Id>()
  for id, record in @records {
    if unicode.name_key(record.name) == name { ids.push(id) }
  }

  ids
}

// Adoptive parents aren't checked, since an heir may be given to a man who is long dead.
fn check_dates(all: [Record], people: [Person]) {
  proved require is_transcript(all, people)
  claim succeeds == every child in all { has_possible_date(all, child) }

  for id, person in people {
    for parent in person.born_to.list() { check_age(all[parent], all[id]) }
  }
}

const min_parent_age = 10
const max_parent_age = 100

fn check_age(parent: Record, child: Record) {
  parent_year = parent.born?.year() else return
  year = child.born?.year() else return
  if min_parent_age <= year - parent_year <= max_parent_age { return }

  fail child.mistake(
    "{child.label()}, born in {year}, must be born {min_parent_age} to {max_parent_age} years "
      + "after their parent {parent.label()}, born in {parent_year}"
  )
}

fn check_marriages(all: [Record], people: [Person]) {
  proved require is_transcript(all, people)
  claim succeeds == every child in all { has_possible_marriages(all, child) }

  for id, person in people {
    for parent_id in person.born_to.list() {
      if not person.spouses.has(parent_id) { continue }
      (child, parent) = (all[id], all[parent_id])
      message = "{child.label()} can't be married to their parent {parent.label()}"
      lister = if child.spouses.has(parent.number) { child } else { parent }
      fail lister.mistake(message)
    }
  }
}

fn Book.check_ancestry(self, line: Line) {
  ancestry = graph.Graph.of(@clan.people, (edit edges, person) => {
    for parent in person.parents(line).list() { edges.add(parent) }
  })

  _ = ancestry.reverse_toposort() catch cycle {
    id = Int(cycle.nodes[0])
    fail @records[id].mistake("{@label(id)} is their own ancestor in the {line.name} line")
  }
}

// One father's sons, or his daughters, need different ranks, which agree with their dates. That
// goes for the ranks that are blank too.
fn Book.check_ranks(self) {
  var ranked = Map<(Id, Sex), List<(Rank, Id)>>(), unranked = Map<(Id, Sex), List<Id>>()
  for id, person in @clan.people {
    family = (person.birth.father else continue, person.birth.sex)
    match person.birth.rank {
      some(rank) => ranked.get_or_insert(family, []).push((rank, id))
      none => unranked.get_or_insert(family, []).push(id)
    }
  }

  for _, siblings in ranked { @check_given_ranks(siblings.sorted().map(((_, id)) => id)) }
  for family, siblings in ranked {
    if unranked.get(family) is some(others) {
      @check_blank_ranks(siblings.map(((_, id)) => id) + others)
    }
  }
}

fn Book.check_blank_ranks(self, siblings: [Id]) {
  by_date = siblings.sorted_by(id => @clan.people[id].birth.born_by())
  id = by_date[ranks.misfit(by_date.map(each => @clan.people[each].birth)) else return]
  fail @records[id].mistake("{@label(id)} has no rank, and no free rank fits their date")
}

fn Book.check_given_ranks(self, by_rank: [Id]) {
  // Of the siblings so far, this is the one whose date begins last.
  var last_born: (BirthDate, Id)? = none
  for at, id in by_rank {
    record = @records[id]
    if at > 0 and @records[by_rank[at - 1]].rank == record.rank {
      fail record.mistake("{@label(id)} has the same rank as {@label(by_rank[at - 1])}")
    }

    born = record.born else continue
    if last_born is some((date, elder)) {
      if born.is_surely_before(date) {
        fail record.mistake("{@label(id)} is ranked after {@label(elder)}, but was born first")
      }

      if birth.earliest(born) < birth.earliest(date) { continue }
    }

    last_born = (born, id)
  }
}
