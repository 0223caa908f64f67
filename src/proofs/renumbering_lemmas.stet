// Why renumbering changes no term. Records that say the same make the same clan, with its people
// moved. A closest route in one is then a closest route in the other, and its steps fit the same
// rows.
part of renumbering

spec fn Shuffle.undone(self) -> Shuffle { Shuffle { to: @from, from: @to } }

spec fn Shuffle.moved_if_any(self, person: Id?) -> Id? {
  if person is some(id) { @moved(id) } else { none }
}

spec fn Shuffle.parents(self, parents: Parents) -> Parents {
  Parents { father: @moved_if_any(parents.father), mother: @moved_if_any(parents.mother) }
}

spec fn Shuffle.hop(self, hop: Hop) -> Hop {
  Hop { from: @moved(hop.from), link: hop.link, to: @moved(hop.to) }
}

spec fn Shuffle.route(self, route: [Hop]) -> [Hop] {
  claim result.size == route.size
  claim every at in 0..route.size { result[at] == @hop(route[at]) }

  last = route.last() else return []
  @route(route[..route.size - 1]) + [@hop(last)]
}

// Whether the two clans have the same people, as far as this line can tell.
spec fn is_same_clan(a: Clan, b: Clan, line: Line, shuffle: Shuffle) -> Bool {
  b.people.size == a.people.size
    and shuffle.has_size(a.people.size)
    and every id, person in a.people {
      twin = b.people[shuffle.moved(id)]
      twin.birth.sex == person.birth.sex
        and twin.birth.rank == person.birth.rank
        and twin.birth.date == person.birth.date
        and twin.born_to == shuffle.parents(person.born_to)
        and twin.parents(line) == shuffle.parents(person.parents(line))
        and every spouse in person.spouses { twin.spouses.has(shuffle.moved(spouse)) }
    }
}

spec fn is_same_tree(a: Tree, b: Tree, shuffle: Shuffle) -> Bool {
  a.line == b.line and is_same_clan(a.clan, b.clan, a.line, shuffle)
}

proof fn moved_route_is_route(
  a: Tree,
  b: Tree,
  shuffle: Shuffle,
  start: Id,
  end: Id,
  route: [Hop],
) {
  require is_same_tree(a, b, shuffle) and is_route(a, start, end, route)
  claim is_route(b, shuffle.moved(start), shuffle.moved(end), shuffle.route(route))

  prove every hop in route { is_recorded(b.clan, b.line, shuffle.hop(hop)) }
}

proof fn moved_route_has_same_measure(a: Tree, b: Tree, shuffle: Shuffle, route: [Hop]) {
  require is_same_tree(a, b, shuffle)
  claim mothers(b, shuffle.route(route)) == mothers(a, route)
  claim generations_above(shuffle.route(route)) == generations_above(route)
  claim is_descent(shuffle.route(route)) == is_descent(route)

  if route.last() is some(hop) {
    moved_route_has_same_measure(a, b, shuffle, route[..route.size - 1])
    prove is_through_mother(b, shuffle.hop(hop)) == is_through_mother(a, hop)
  }
}

proof fn moved_route_is_closest(
  a: Tree,
  b: Tree,
  shuffle: Shuffle,
  start: Id,
  end: Id,
  route: [Hop],
) {
  require is_same_tree(a, b, shuffle) and is_same_tree(b, a, shuffle.undone())
  require is_closest(a, start, end, route)
  claim is_closest(b, shuffle.moved(start), shuffle.moved(end), shuffle.route(route))

  moved_route_is_route(a, b, shuffle, start, end, route)
  moved_route_has_same_measure(a, b, shuffle, route)
  prove every other: List<Hop> {
    if is_route(b, shuffle.moved(start), shuffle.moved(end), other) {
      not gives_way(b, shuffle.route(route), other)
    }
  } by {
    moved_route_is_route(b, a, shuffle.undone(), shuffle.moved(start), shuffle.moved(end), other)
    moved_route_has_same_measure(b, a, shuffle.undone(), other)
    prove not gives_way(a, route, shuffle.undone().route(other))
  }
}

proof fn moved_route_has_moved_peer(shuffle: Shuffle, route: [Hop], depth: Int) {
  claim latest_below(shuffle.route(route), depth)
    == shuffle.moved_if_any(latest_below(route, depth))
}

proof fn moved_route_has_same_steps(
  a: Tree,
  b: Tree,
  shuffle: Shuffle,
  route: [Hop],
  before: [Step],
  after: [Step],
) {
  require is_same_tree(a, b, shuffle)
  require describes(a, route, before) and describes(b, shuffle.route(route), after)
  claim after.size == before.size
    and every at in 0..before.size { reads_the_same(before[at], after[at]) }

  if before.last() is some(step) and after.last() is some(twin) {
    moved_route_has_moved_peer(shuffle, route, 0)
    prove step.kin == twin.kin
    prove step.is_adoptive == twin.is_adoptive
    prove step.seniority == twin.seniority
    rest = route[..route.size - step.kin.hop_count]
    prove shuffle.route(rest) == shuffle.route(route)[..rest.size]
    moved_route_has_same_steps(
      a,
      b,
      shuffle,
      rest,
      before[..before.size - 1],
      after[..after.size - 1],
    )
  }
}

proof fn moved_route_follows_same_outlines(
  a: Tree,
  b: Tree,
  shuffle: Shuffle,
  ties: Ties,
  route: [Hop],
) {
  require is_same_tree(a, b, shuffle)
  claim ties.is_spare(b, shuffle.route(route)) == ties.is_spare(a, route)

  like_routes_are_both_spare(ties, a, route, b, shuffle.route(route))
}

proof fn same_tree_has_same_terms(
  a: Tree,
  b: Tree,
  shuffle: Shuffle,
  terms: Terms,
  ties: (Ties, Ties),
  start: Id,
  end: Id,
  before: [Relation],
  after: [Relation],
) {
  require is_same_tree(a, b, shuffle) and is_same_tree(b, a, shuffle.undone())
  require ties.1.is_for(terms)
  require are_relations(a, terms, ties.0, start, end, before)
  require are_relations(b, terms, ties.1, shuffle.moved(start), shuffle.moved(end), after)
  claim are_among(before, after)

  prove every relation in before {
    any other in after {
      other.term == relation.term
        and generations_above(other.route) == generations_above(relation.route)
    }
  } by {
    moved = shuffle.route(relation.route)
    moved_route_is_closest(a, b, shuffle, start, end, relation.route)
    moved_route_has_same_measure(a, b, shuffle, relation.route)
    moved_route_follows_same_outlines(a, b, shuffle, ties.1, relation.route)
    if ties.1.is_spare(a, relation.route) {
      spare_route_fits_no_row(ties.1, terms, a, relation.route, relation.steps)
    }

    prove every other in after {
      if other.route == moved { other.term == relation.term }
    } by {
      moved_route_has_same_steps(a, b, shuffle, relation.route, relation.steps, other.steps)
      prove every entry in terms.entries {
        fits(entry, relation.steps) == fits(entry, other.steps)
      } by {
        like_paths_fit_same_rows(relation.steps, other.steps, entry)
      }
    }

    prove every other in after {
      if ties.1.is_spare(b, other.route) { other.term is none }
    } by {
      spare_route_fits_no_row(ties.1, terms, b, other.route, other.steps)
    }
  }
}

proof fn same_records_make_same_clan(a: Book, b: Book, line: Line, shuffle: Shuffle) {
  require say_the_same(a.records, b.records, line, shuffle)
  claim is_same_clan(a.clan, b.clan, line, shuffle)

  prove every id in 0..a.records.size {
    (person, twin) = (a.clan.people[id], b.clan.people[shuffle.moved(id)])
    twin.born_to == shuffle.parents(person.born_to)
      and twin.parents(line) == shuffle.parents(person.parents(line))
  } by {
    (was, now) = (a.records[id], b.records[shuffle.moved(id)])
    (x, y) = (a.clan.people[id], b.clan.people[shuffle.moved(id)])
    same_cell_has_same_parent(
      a.records,
      b.records,
      shuffle,
      (was.father, now.father),
      (x.born_to.father, y.born_to.father),
    )
    same_cell_has_same_parent(
      a.records,
      b.records,
      shuffle,
      (was.mother, now.mother),
      (x.born_to.mother, y.born_to.mother),
    )
    if line is :adoptive {
      same_cell_has_same_parent(
        a.records,
        b.records,
        shuffle,
        (was.adoptive_father, now.adoptive_father),
        (x.adopted_by?.father, y.adopted_by?.father),
      )
      same_cell_has_same_parent(
        a.records,
        b.records,
        shuffle,
        (was.adoptive_mother, now.adoptive_mother),
        (x.adopted_by?.mother, y.adopted_by?.mother),
      )
    }
  }
}

proof fn same_cell_has_same_parent(
  a: [Record],
  b: [Record],
  shuffle: Shuffle,
  cells: (RecordNumber?, RecordNumber?),
  parents: (Id?, Id?),
) {
  require b.size == a.size and shuffle.has_size(a.size)
  require has_unique_numbers(b)
  require refers_to(a, cells.0, parents.0) and refers_to(b, cells.1, parents.1)
  require every id in 0..a.size {
    (cells.0 == a[id].number) == (cells.1 == b[shuffle.moved(id)].number)
  }

  claim parents.1 == shuffle.moved_if_any(parents.0)

  if parents.1 is some(id) { prove cells.0 == a[shuffle.from[id]].number }
}
