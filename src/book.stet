// Joins the records into a Clan, and refuses a book that contradicts itself.
import graph
import unicode
import ./birth { Birth, BirthDate, Rank, Sex }
import ./clan { Clan, Id, Line, Parents, Person, are_marriages_mutual, has_real_parents }
import ./ranks
import ./records { Record, RecordNumber }
import ./sheet { Mistake }
import ./tree { Hop, is_recorded }

// A person has the same position in `records` and in `clan.people`.
pub type Book { pub readonly records: List<Record>, pub readonly clan: Clan }
  claim is_transcript(@records, @clan.people)
  claim every child in @records { has_possible_date(@records, child) }
  claim every child in @records { has_possible_marriages(@records, child) }

// Whether the people have all that the records say of births, parents and marriages, and no more.
pub spec fn is_transcript(all: [Record], people: [Person]) -> Bool {
  people.size == all.size
    and has_unique_numbers(all)
    and (every id, record in all { is_person_of(all, record, people[id]) })
    and every id in 0..all.size {
      every other in 0..all.size {
        people[id].spouses.has(other) == are_married(all[id], all[other])
      }
    }
}

pub spec fn has_unique_numbers(all: [Record]) -> Bool {
  every id in 0..all.size {
    every other in 0..id { all[other].number != all[id].number }
  }
}

spec fn is_person_of(all: [Record], record: Record, person: Person) -> Bool {
  adopters = person.adopted_by else Parents { father: none, mother: none }
  person.birth.sex == record.sex
    and person.birth.date == record.born
    and person.birth.rank == record.rank
    and refers_to(all, record.father, person.birth.father)
    and refers_to(all, record.father, person.born_to.father)
    and refers_to(all, record.mother, person.born_to.mother)
    and refers_to(all, record.adoptive_father, adopters.father)
    and refers_to(all, record.adoptive_mother, adopters.mother)
    and (person.adopted_by is none)
      == (record.adoptive_father is none and record.adoptive_mother is none)
}

// Whether the cell has that person's record number, or else is blank and there's no such person.
pub spec fn refers_to(all: [Record], cell: RecordNumber?, person: Id?) -> Bool {
  id = person else return cell is none
  id < all.size and cell == all[id].number
}

spec fn are_married(a: Record, b: Record) -> Bool {
  a.spouses.has(b.number) or b.spouses.has(a.number)
}

spec fn is_born_to(child: Record, parent: Record) -> Bool {
  child.father == parent.number or child.mother == parent.number
}

spec fn has_possible_date(all: [Record], child: Record) -> Bool {
  every parent in all {
    if is_born_to(child, parent) and child.born is some(date) and parent.born is some(parent_date) {
      10 <= birth.earliest(date).0 - birth.earliest(parent_date).0 <= 100
    }
  }
}

// Where both have dates, nobody in a book could be as old as their birth father or mother.
pub proof fn parents_are_born_first(book: Book, child: Id, parent: Id) {
  require child < book.clan.people.size and book.clan.people[child].born_to.has(parent)
  claim if book.clan.people[child].birth.date is some(date)
      and book.clan.people[parent].birth.date is some(parent_date) {
    parent_date.is_surely_before(date)
  }
}

spec fn has_possible_marriages(all: [Record], child: Record) -> Bool {
  every parent in all {
    not (is_born_to(child, parent) and are_married(child, parent))
  }
}

// No step to a husband or a wife, in either line, is between a birth parent and their child.
pub proof fn spouses_are_not_parent_and_child(book: Book, line: Line, hop: Hop) {
  require hop.link is :spouse and is_recorded(book.clan, line, hop)
  claim not is_recorded(book.clan, :birth, Hop { ..hop, link: :parent })
  claim not is_recorded(book.clan, :birth, Hop { ..hop, link: :child })
}

pub fn Book.parse(text: Str) -> Book {
  claim if succeeds { result.records == records.parse(text) }

  all = records.parse(text)
  linked = link(all)
  check_dates(all, linked.people)
  check_marriages(all, linked.people)
  book = Book { clan: linked, records: all }
  for line in Line.all { book.check_ancestry(line) }
  book.check_ranks()
  book
}

pub fn Book.label(self, id: Id) -> Text { @records[id].label() }

// Returns the person with this record number, or else everyone with this name.
pub fn Book.matches(self, who: Str) -> List<Id> {
  if who.to_int() is some(number)
      and @records.find_where(record => record.number == RecordNumber(number)) is some(id) {
    return [id]
  }

  name = unicode.name_key(who)
  var ids = List<Id>()
  for id, record in @records {
    if unicode.name_key(record.name) == name { ids.push(id) }
  }

  ids
}

// Finds records by their numbers.
type Index { records: [Record], ids: Map<RecordNumber, Id> }
  claim every number, id in @ids { id < @records.size and @records[id].number == number }
  claim every id, record in @records { @ids.get(record.number) == id }

fn Index.new(all: [Record]) -> Index {
  claim if succeeds { result.records == all }

  var ids = Map<RecordNumber, Id>()
  for id, record in all {
    if ids.get(record.number) is some(first) {
      fail mistake(record, "number {record.number} is also used on line {all[first].line}")
    }

    ids[record.number] = id
  }

  Index { records: all, ids }
}

fn mistake(record: Record, message: Str) -> Mistake { Mistake { line: record.line, message } }

fn Index.find(self, referrer: Record, number: RecordNumber) -> Id {
  @ids.get(number) else fail mistake(referrer, "there's no record {number}")
}

fn Index.parent(self, child: Record, cell: RecordNumber?, sex: Sex) -> Id? {
  number = try cell
  id = @find(child, number)
  if @records[id].sex != sex {
    role = if sex is :male { "father" } else { "mother" }
    fail mistake(child, "record {number} can't be a {role}, since its sex isn't {sex.letter}")
  }

  id
}

fn Index.parents(self, child: Record, father: RecordNumber?, mother: RecordNumber?) -> Parents {
  Parents { father: @parent(child, father, :male), mother: @parent(child, mother, :female) }
}

fn Index.person(self, record: Record) -> Person {
  claim if succeeds {
    is_person_of(@records, record, result) and result.spouses.is_empty()
  }

  born_to = @parents(record, record.father, record.mother)
  adopters = @parents(record, record.adoptive_father, record.adoptive_mother)
  Person {
    birth: Birth { sex: record.sex, father: born_to.father, rank: record.rank, date: record.born },
    born_to,
    adopted_by: if adopters.list().is_empty() { none } else { adopters },
    spouses: [],
  }
}

fn link(all: [Record]) -> Clan {
  claim if succeeds { is_transcript(all, result.people) }

  index = Index.new(all)
  var people = all.map(record => index.person(record))
  for id, record in all {
    invariant people.size == all.size
    invariant every at in 0..all.size { is_person_of(all, all[at], people[at]) }
    invariant has_only_recorded_marriages(all, people)

    for next, number in record.spouses {
      invariant are_marriages_mutual(people)
      invariant has_only_recorded_marriages(all, people)
      invariant every done in 0..id { has_marriages(all, people[done], all[done].spouses) }
      invariant has_marriages(all, people[id], record.spouses[..next])

      spouse = index.find(record, number)
      if spouse == id { fail mistake(record, "a person can't be their own spouse") }
      people[id].spouses.push_unique(spouse)
      people[spouse].spouses.push_unique(id)
    }
  }

  Clan(people)
}

spec fn has_only_recorded_marriages(all: [Record], people: [Person]) -> Bool {
  people.size == all.size and every id, person in people {
    every spouse in person.spouses { spouse < all.size and are_married(all[id], all[spouse]) }
  }
}

spec fn has_marriages(all: [Record], person: Person, numbers: [RecordNumber]) -> Bool {
  every id, record in all {
    if numbers.has(record.number) { person.spouses.has(id) }
  }
}

// Adoptive parents aren't checked, since an heir may be given to a man who is long dead.
fn check_dates(all: [Record], people: [Person]) {
  proved require is_transcript(all, people)
  claim succeeds == every child in all { has_possible_date(all, child) }

  for id, person in people {
    for parent in person.born_to.list() { check_age(all[parent], all[id]) }
  }
}

const min_parent_age = 10
const max_parent_age = 100

fn check_age(parent: Record, child: Record) {
  parent_year = parent.born?.year() else return
  year = child.born?.year() else return
  if min_parent_age <= year - parent_year <= max_parent_age { return }

  fail mistake(
    child,
    "{child.label()}, born in {year}, must be born {min_parent_age} to {max_parent_age} years "
      + "after their parent {parent.label()}, born in {parent_year}",
  )
}

fn check_marriages(all: [Record], people: [Person]) {
  proved require is_transcript(all, people)
  claim succeeds == every child in all { has_possible_marriages(all, child) }

  for id, person in people {
    for parent_id in person.born_to.list() {
      if not person.spouses.has(parent_id) { continue }
      (child, parent) = (all[id], all[parent_id])
      message = "{child.label()} can't be married to their parent {parent.label()}"
      fail mistake(if child.spouses.has(parent.number) { child } else { parent }, message)
    }
  }
}

fn Book.check_ancestry(self, line: Line) {
  ancestry = graph.Graph.of(@clan.people, (edit edges, person) => {
    for parent in person.parents(line).list() { edges.add(parent) }
  })

  _ = ancestry.reverse_toposort() catch cycle {
    id = Int(cycle.nodes[0])
    fail mistake(@records[id], "{@label(id)} is their own ancestor in the {line.name} line")
  }
}

// One father's sons, or his daughters, need different ranks, which agree with their dates. That
// goes for the ranks that are blank too.
fn Book.check_ranks(self) {
  var ranked = Map<(Id, Sex), List<(Rank, Id)>>(), unranked = Map<(Id, Sex), List<Id>>()
  for id, person in @clan.people {
    family = (person.birth.father else continue, person.birth.sex)
    match person.birth.rank {
      some(rank) => ranked.get_or_insert(family, []).push((rank, id))
      none => unranked.get_or_insert(family, []).push(id)
    }
  }

  for _, siblings in ranked { @check_given_ranks(siblings.sorted().map(((_, id)) => id)) }
  for family, siblings in ranked {
    if unranked.get(family) is some(others) {
      @check_blank_ranks(siblings.map(((_, id)) => id) + others)
    }
  }
}

fn Book.check_blank_ranks(self, siblings: [Id]) {
  by_date = siblings.sorted_by(id => @clan.people[id].birth.born_by())
  id = by_date[ranks.misfit(by_date.map(each => @clan.people[each].birth)) else return]
  fail mistake(@records[id], "{@label(id)} has no rank, and no free rank fits their date")
}

fn Book.check_given_ranks(self, by_rank: [Id]) {
  // Of the siblings so far, this is the one whose date begins last.
  var last_born: (BirthDate, Id)? = none
  for at, id in by_rank {
    record = @records[id]
    if at > 0 and @records[by_rank[at - 1]].rank == record.rank {
      fail mistake(record, "{@label(id)} has the same rank as {@label(by_rank[at - 1])}")
    }

    born = record.born else continue
    if last_born is some((date, elder)) {
      if born.is_surely_before(date) {
        fail mistake(record, "{@label(id)} is ranked after {@label(elder)}, but was born first")
      }

      if birth.earliest(born) < birth.earliest(date) { continue }
    }

    last_born = (born, id)
  }
}
