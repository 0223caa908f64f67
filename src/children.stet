// Finds a person's sons and daughters in one line, and puts them in order of birth.
import ./birth { Sex }
import ./birth_order { is_each_elder_than_next }
import ./clan { Clan, Id, Line }
import ./tree { is_child }

// `is_adopted` is true if the child wasn't born to the parent whose list this is.
pub data Child { id: Id, is_adopted: Bool }

// A person's sons, or their daughters. `is_eldest_first` is false if the records leave some of the
// order open.
pub data Siblings { list: List<Child>, is_eldest_first: Bool }

pub data Children { sons: Siblings, daughters: Siblings }

pub spec fn are_children(clan: Clan, line: Line, parent: Id, found: Children) -> Bool {
  are_siblings(clan, line, parent, :male, found.sons)
    and are_siblings(clan, line, parent, :female, found.daughters)
}

// Each child of that sex is listed once, and nobody else. The marks and the heading are true.
spec fn are_siblings(clan: Clan, line: Line, parent: Id, sex: Sex, found: Siblings) -> Bool {
  ids = found.list.map(child => child.id)
  (every id: Id {
    ids.count(each => each == id) == if belongs(clan, line, parent, sex, id) { 1 } else { 0 }
  })
    and (every child in found.list {
      child.is_adopted == not is_child(clan, :birth, child.id, parent)
    })
    and found.is_eldest_first == is_each_elder_than_next(clan.people, ids)
}

spec fn belongs(clan: Clan, line: Line, parent: Id, sex: Sex, id: Id) -> Bool {
  is_child(clan, line, id, parent) and clan.people[id].birth.sex == sex
}

pub fn of(clan: Clan, line: Line, parent: Id) -> Children {
  claim are_children(clan, line, parent, result)

  Children {
    sons: siblings(clan, line, parent, :male),
    daughters: siblings(clan, line, parent, :female),
  }
}

fn siblings(clan: Clan, line: Line, parent: Id, sex: Sex) -> Siblings {
  claim are_siblings(clan, line, parent, sex, result)

  var ids = List<Id>()
  for id, person in clan.people {
    invariant every other: Id {
      ids.count(each => each == other)
        == if other < id and belongs(clan, line, parent, sex, other) { 1 } else { 0 }
    }

    if person.birth.sex == sex and person.parents(line).has(parent) { ids.push(id) }
  }

  order = birth_order.sorted(clan.people, ids)
  Siblings {
    list: order.map(id => Child { id, is_adopted: not clan.people[id].born_to.has(parent) }),
    is_eldest_first: birth_order.is_eldest_first(clan.people, order),
  }
}
