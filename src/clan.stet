// Who is whose parent or spouse. There are no record numbers here, so no term can depend on one.
import ./birth { Birth }

// A position in `Clan.people`.
pub type Id = Size

pub type Line = birth | adoptive

pub data Parents { father: Id?, mother: Id? }

pub data Person {
  birth: Birth,
  born_to: Parents,
  adopted_by: Parents?,
  spouses: List<Id>,  // A marriage is listed on both sides.
}

pub data Clan { people: List<Person> }

pub fn Parents.has(self, id: Id) -> Bool { @father == id or @mother == id }

pub fn Parents.list(self) -> List<Id> { [@father, @mother].filter_map(parent => parent) }

// In the adoptive line, the adoptive parents take the place of both birth parents.
pub fn Person.parents(self, line: Line) -> Parents {
  match line {
    :birth => @born_to
    :adoptive => @adopted_by else @born_to
  }
}
