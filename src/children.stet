// Finds a person's sons and daughters in one line, and puts them in order of birth.
import ./birth { Sex }
import ./birth_order
import ./clan { Clan, Id, Line }

// `is_adopted` is true if the child wasn't born to the parent whose list this is.
pub data Child { id: Id, is_adopted: Bool }

// A person's sons, or their daughters. `is_eldest_first` is false if the records leave some of the
// order open.
pub data Siblings { list: List<Child>, is_eldest_first: Bool }

pub data Children { sons: Siblings, daughters: Siblings }

pub fn of(clan: Clan, line: Line, parent: Id) -> Children {
  Children {
    sons: siblings(clan, line, parent, :male),
    daughters: siblings(clan, line, parent, :female),
  }
}

fn siblings(clan: Clan, line: Line, parent: Id, sex: Sex) -> Siblings {
  var ids = List<Id>()
  for id, person in clan.people {
    if person.birth.sex == sex and person.parents(line).has(parent) { ids.push(id) }
  }

  order = birth_order.sorted(clan.people, ids)
  Siblings {
    list: order.map(id => Child { id, is_adopted: not clan.people[id].born_to.has(parent) }),
    is_eldest_first: birth_order.is_eldest_first(clan.people, order),
  }
}
