// Proves the rule that the reverse lookup finds the way back. None of this runs.
import ../clan { Id, Line }
import ../kinship { Answer, Kinship, Relation, are_relations, is_given }
import ../terms { Terms }
import ../ties { Ties }
import ../tree { Hop, Link, Tree, generations, is_recorded }
import ./routes { gives_way, generations_above, is_closest, is_descent, is_route, mothers }

// For each path in a lookup, the reverse lookup has one in the same line that goes down as many
// generations as it went up. It's that very path walked backwards, unless that's spare.
pub proof fn reverse_lookup_finds_the_way_back(
  kinship: Kinship,
  a: Id,
  b: Id,
  there: Answer,
  back: Answer,
  line: Line,
) {
  require kinship.is_answer(a, b, there) and kinship.is_answer(b, a, back)
  claim every relation in there.in_line(line) {
    any opposite in back.in_line(line) {
      generations(opposite.route) == -generations(relation.route)
    }
  }

  claim every relation in there.in_line(line) {
    is_given(
      if line is :birth { kinship.birth } else { kinship.adoptive },
      kinship.ties,
      back.in_line(line),
      way_back(relation.route),
    )
  }

  match line {
    :birth =>
      way_back_is_given(kinship.birth, kinship.terms, kinship.ties, a, b, there.birth, back.birth)
    :adoptive => way_back_is_given(
      kinship.adoptive, kinship.terms, kinship.ties, a, b, there.adoptive, back.adoptive,
    )
  }
}

proof fn way_back_is_given(
  tree: Tree,
  terms: Terms,
  ties: Ties,
  a: Id,
  b: Id,
  there: [Relation],
  back: [Relation],
) {
  require are_relations(tree, terms, ties, a, b, there)
    and are_relations(tree, terms, ties, b, a, back)
  claim every relation in there {
    is_given(tree, ties, back, way_back(relation.route))
      and generations_above(way_back(relation.route)) == -generations_above(relation.route)
  } by {
    way_back_is_closest(tree, a, b, relation.route)
    way_back_has_same_measure(tree, relation.route)
  }
}

spec fn turned(hop: Hop) -> Hop {
  link = match hop.link {
    :parent => Link.child
    :child => :parent
    :spouse => :spouse
  }

  Hop { from: hop.to, link, to: hop.from }
}

spec fn way_back(route: [Hop]) -> [Hop] {
  claim result.size == route.size
  claim every at in 0..route.size { result[at] == turned(route[route.size - 1 - at]) }

  last = route.last() else return []
  [turned(last)] + way_back(route[..route.size - 1])
}

proof fn way_back_is_route(tree: Tree, start: Id, end: Id, route: [Hop]) {
  require is_route(tree, start, end, route)
  claim is_route(tree, end, start, way_back(route))

  prove every hop in route { is_recorded(tree.clan, tree.line, turned(hop)) }
}

proof fn way_back_has_same_measure(tree: Tree, route: [Hop]) {
  claim mothers(tree, way_back(route)) == mothers(tree, route)
  claim generations_above(way_back(route)) == -generations_above(route)

  if route.size > 0 { way_back_has_same_measure(tree, route[..route.size - 1]) }
}

proof fn way_back_is_of_same_kind(route: [Hop]) {
  claim is_descent(way_back(route)) == is_descent(route)
}

// A closer way back would be a closer way there, when walked backwards.
proof fn way_back_is_closest(tree: Tree, start: Id, end: Id, route: [Hop]) {
  require is_closest(tree, start, end, route)
  claim is_closest(tree, end, start, way_back(route))

  way_back_is_route(tree, start, end, route)
  way_back_has_same_measure(tree, route)
  way_back_is_of_same_kind(route)
  prove every other: List<Hop> {
    if is_route(tree, end, start, other) { not gives_way(tree, way_back(route), other) }
  } by {
    // Walked backwards, the rival is a route there,
    way_back_is_route(tree, end, start, other)

    // and it's just as close, and of the same kind.
    way_back_has_same_measure(tree, other)
  }
}
