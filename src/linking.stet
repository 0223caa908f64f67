// Joins the records into a Clan, by following their record numbers. A number that's repeated or
// missing is refused here, and so is one that names a parent of the wrong sex or one's own record
// as a spouse.
import ./birth { Birth, Sex }
import ./clan { Clan, Id, Parents, Person, are_marriages_mutual }
import ./records { Record, RecordNumber }

// Whether the people have all that the records say of births, parents and marriages, and no more.
pub spec fn is_transcript(all: [Record], people: [Person]) -> Bool {
  people.size == all.size
    and has_unique_numbers(all)
    and (every id, record in all { is_person_of(all, record, people[id]) })
    and every id in 0..all.size {
      every other in 0..all.size {
        people[id].spouses.has(other) == are_married(all[id], all[other])
      }
    }
}

pub spec fn has_unique_numbers(all: [Record]) -> Bool {
  every id in 0..all.size {
    every other in 0..id { all[other].number != all[id].number }
  }
}

spec fn is_person_of(all: [Record], record: Record, person: Person) -> Bool {
  adopters = person.adopted_by else Parents { father: none, mother: none }
  person.birth.sex == record.sex
    and person.birth.date == record.born
    and person.birth.rank == record.rank
    and refers_to(all, record.father, person.birth.father)
    and refers_to(all, record.father, person.born_to.father)
    and refers_to(all, record.mother, person.born_to.mother)
    and refers_to(all, record.adoptive_father, adopters.father)
    and refers_to(all, record.adoptive_mother, adopters.mother)
    and (person.adopted_by is none)
      == (record.adoptive_father is none and record.adoptive_mother is none)
}

// Whether the cell has that person's record number, or else is blank and there's no such person.
pub spec fn refers_to(all: [Record], cell: RecordNumber?, person: Id?) -> Bool {
  id = person else return cell is none
  id < all.size and cell == all[id].number
}

pub spec fn are_married(a: Record, b: Record) -> Bool {
  a.spouses.has(b.number) or b.spouses.has(a.number)
}

pub fn link(all: [Record]) -> Clan {
  claim if succeeds { is_transcript(all, result.people) }

  index = Index.new(all)
  var people = all.map(record => index.person(record))
  for id, record in all {
    invariant people.size == all.size
    invariant every at in 0..all.size { is_person_of(all, all[at], people[at]) }
    invariant has_only_recorded_marriages(all, people)

    for next, number in record.spouses {
      invariant are_marriages_mutual(people)
      invariant has_only_recorded_marriages(all, people)
      invariant every done in 0..id { has_marriages(all, people[done], all[done].spouses) }
      invariant has_marriages(all, people[id], record.spouses[..next])

      spouse = index.find(record, number)
      if spouse == id { fail record.mistake("a person can't be their own spouse") }
      people[id].spouses.push_unique(spouse)
      people[spouse].spouses.push_unique(id)
    }
  }

  Clan(people)
}

spec fn has_only_recorded_marriages(all: [Record], people: [Person]) -> Bool {
  people.size == all.size and every id, person in people {
    every spouse in person.spouses { spouse < all.size and are_married(all[id], all[spouse]) }
  }
}

spec fn has_marriages(all: [Record], person: Person, numbers: [RecordNumber]) -> Bool {
  every id, record in all {
    if numbers.has(record.number) { person.spouses.has(id) }
  }
}

// Finds records by their numbers.
type Index { records: [Record], ids: Map<RecordNumber, Id> }
  claim every number, id in @ids { id < @records.size and @records[id].number == number }
  claim every id, record in @records { @ids.get(record.number) == id }

fn Index.new(all: [Record]) -> Index {
  claim if succeeds { result.records == all }

  var ids = Map<RecordNumber, Id>()
  for id, record in all {
    if ids.get(record.number) is some(first) {
      fail record.mistake("number {record.number} is also used on line {all[first].line}")
    }

    ids[record.number] = id
  }

  Index { records: all, ids }
}

fn Index.find(self, referrer: Record, number: RecordNumber) -> Id {
  @ids.get(number) else fail referrer.mistake("there's no record {number}")
}

fn Index.parent(self, child: Record, cell: RecordNumber?, sex: Sex) -> Id? {
  number = try cell
  id = @find(child, number)
  if @records[id].sex != sex {
    role = if sex is :male { "father" } else { "mother" }
    fail child.mistake("record {number} can't be a {role}, since its sex isn't {sex.letter}")
  }

  id
}

fn Index.parents(self, child: Record, father: RecordNumber?, mother: RecordNumber?) -> Parents {
  Parents { father: @parent(child, father, :male), mother: @parent(child, mother, :female) }
}

fn Index.person(self, record: Record) -> Person {
  claim if succeeds {
    is_person_of(@records, record, result) and result.spouses.is_empty()
  }

  born_to = @parents(record, record.father, record.mother)
  adopters = @parents(record, record.adoptive_father, record.adoptive_mother)
  Person {
    birth: Birth { sex: record.sex, father: born_to.father, rank: record.rank, date: record.born },
    born_to,
    adopted_by: if adopters.list().is_empty() { none } else { adopters },
    spouses: [],
  }
}
