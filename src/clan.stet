// Who is whose parent or spouse. There are no record numbers here, so no term can depend on one.
import ./birth { Birth, Sex }

// A position in `Clan.people`.
pub type Id = Size

pub type Line = birth | adoptive

pub data Parents { father: Id?, mother: Id? }

pub data Person { birth: Birth, born_to: Parents, adopted_by: Parents?, spouses: List<Id> }

pub type Clan { pub readonly people: List<Person> }
  claim every person in @people { has_real_parents(@people, person) }
  claim are_marriages_mutual(@people)

pub fn Clan.new(take people: List<Person>) -> Clan {
  proved require every person in people { has_real_parents(people, person) }
  proved require are_marriages_mutual(people)
  claim result.people == old people

  Clan { people }
}

// Each parent is in the clan and of the right sex, and a rank is counted under the birth father.
pub spec fn has_real_parents(people: [Person], person: Person) -> Bool {
  person.birth.father == person.born_to.father
    and could_be_parents(people, person.born_to)
    and if person.adopted_by is some(adopters) { could_be_parents(people, adopters) }
}

spec fn could_be_parents(people: [Person], parents: Parents) -> Bool {
  has_sex(people, parents.father, :male) and has_sex(people, parents.mother, :female)
}

spec fn has_sex(people: [Person], parent: Id?, sex: Sex) -> Bool {
  if parent is some(id) { id < people.size and people[id].birth.sex == sex }
}

pub spec fn are_marriages_mutual(people: [Person]) -> Bool {
  every id, person in people {
    every spouse in person.spouses { spouse < people.size and people[spouse].spouses.has(id) }
  }
}

pub fn Parents.has(self, id: Id) -> Bool { @father == id or @mother == id }

pub fn Parents.list(self) -> List<Id> {
  claim every id: Id { result.has(id) == (@father == id or @mother == id) }

  [@father, @mother].filter_map(parent => parent)
}

// In the adoptive line, the adoptive parents take the place of both birth parents.
pub fn Person.parents(self, line: Line) -> Parents {
  match line {
    :birth => @born_to
    :adoptive => @adopted_by else @born_to
  }
}
