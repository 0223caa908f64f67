// One line of the clan, birth or adoptive, as the hops that lead from each person to the next.
import ./clan { Clan, Id, Line }

// `rise` is how many generations a link goes up.
pub table Link | rise: Int {
  parent       | 1
  child        | -1
  spouse       | 0
}

// `to` is the parent, the child or the spouse of `from`.
pub data Hop { from: Id, link: Link, to: Id }

// Whether the records make `child` a child of `parent` in this line.
pub spec fn is_child(clan: Clan, line: Line, child: Id, parent: Id) -> Bool {
  person = clan.people.get(child) else return false
  if line is :adoptive and person.adopted_by is some(adopters) {
    adopters.father == parent or adopters.mother == parent
  } else {
    person.born_to.father == parent or person.born_to.mother == parent
  }
}

pub spec fn is_recorded(clan: Clan, line: Line, hop: Hop) -> Bool {
  match hop.link {
    :parent => is_child(clan, line, hop.from, hop.to)
    :child => is_child(clan, line, hop.to, hop.from)
    :spouse => clan.people.get(hop.from) is some(person) and person.spouses.has(hop.to)
  }
}

pub type Tree {
  pub readonly clan: Clan,
  pub readonly line: Line,
  pub readonly hops: List<List<Hop>>,
}
  // No hop is made up, or taken from the other line.
  claim every id, hops in @hops {
    every hop in hops { hop.from == id and is_recorded(@clan, @line, hop) }
  }
  // No recorded link is left out.
  claim @hops.size == @clan.people.size
  claim every hop: Hop {
    if is_recorded(@clan, @line, hop) { is_listed(@hops, hop) }
  }

spec fn is_listed(hops: [List<Hop>], hop: Hop) -> Bool {
  hop.from < hops.size and hops[hop.from].has(hop)
}

// The person whose record shows the hop.
spec fn recorded_on(hop: Hop) -> Id {
  if hop.link is :child { hop.to } else { hop.from }
}

spec fn lists_records_before(clan: Clan, line: Line, hops: [List<Hop>], end: Int) -> Bool {
  every hop: Hop {
    if is_recorded(clan, line, hop) and recorded_on(hop) < end { is_listed(hops, hop) }
  }
}

spec fn lists_parents(hops: [List<Hop>], id: Id, parents: [Id]) -> Bool {
  every parent in parents {
    is_listed(hops, Hop { from: id, link: :parent, to: parent })
      and is_listed(hops, Hop { from: parent, link: :child, to: id })
  }
}

spec fn lists_only_recorded(clan: Clan, line: Line, all: [List<Hop>]) -> Bool {
  every id, hops in all {
    every hop in hops { hop.from == id and is_recorded(clan, line, hop) }
  }
}

pub fn Tree.new(clan: Clan, line: Line) -> Tree {
  claim result.clan == clan and result.line == line

  var hops = List.filled(clan.people.size, List<Hop>())
  for id, person in clan.people {
    invariant lists_only_recorded(clan, line, hops)
    invariant lists_records_before(clan, line, hops, id)

    parents = person.parents(line).list()
    for done, parent in parents {
      invariant lists_only_recorded(clan, line, hops)
      invariant lists_records_before(clan, line, hops, id)
      invariant lists_parents(hops, id, parents[..done])

      hops[id].push(Hop { from: id, link: :parent, to: parent })
      hops[parent].push(Hop { from: parent, link: :child, to: id })
    }

    for done, spouse in person.spouses {
      invariant lists_parents(hops, id, parents)
      invariant every earlier in person.spouses[..done] {
        is_listed(hops, Hop { from: id, link: :spouse, to: earlier })
      }

      hops[id].push(Hop { from: id, link: :spouse, to: spouse })
    }
  }

  Tree { clan, line, hops }
}

// How many generations the end of a route is above its start. Below is negative.
pub fn generations(route: [Hop]) -> Int {
  claim result == route.count(hop => hop.link is :parent) - route.count(hop => hop.link is :child)

  route.sum(hop => hop.link.rise)
}
