// Proves the rules about general rows. None of this runs: src/terms.stet matches them to paths.
import ../clan { Id }
import ../distance { is_at }
import ../kinship { Relation, are_relations, is_sound }
import ../steps { Step, describes }
import ../terms { Terms, fits, has_steps }
import ../ties { Ties, spare_route_fits_no_row }
import ../tree { Hop, Tree }
import ./routes { generations_above, is_closest }

// The distance here is the route's, which is the one that's printed beside the term.
pub proof fn general_term_has_its_rows_steps_and_distance(
  tree: Tree,
  terms: Terms,
  speaker: Id,
  relative: Id,
  relation: Relation,
) {
  require is_sound(tree, terms, speaker, relative, relation)
  claim if relation.term is some(term) and term.general_line is some(line) {
    any entry in terms.entries {
      entry.line == line
        and entry.term == term.text
        and has_steps(relation.steps, entry.path)
        and entry.distance is some(distance)
        and is_at(generations_above(relation.route), distance)
    }
  }

  steps_rise_with_route(tree, relation.route, relation.steps)
}

// A closest path that any row names is given, however long it is and however many tie with it.
pub proof fn named_path_is_given(
  tree: Tree,
  terms: Terms,
  ties: Ties,
  speaker: Id,
  relative: Id,
  found: [Relation],
  route: List<Hop>,
  path: [Step],
) {
  require ties.is_for(terms) and are_relations(tree, terms, ties, speaker, relative, found)
  require is_closest(tree, speaker, relative, route) and describes(tree, route, path)
  require any entry in terms.entries { fits(entry, path) }
  claim any relation in found {
    relation.route == route and relation.steps == path and relation.term is not none
  }

  if ties.is_spare(tree, route) { spare_route_fits_no_row(ties, terms, tree, route, path) }

  prove every relation in found {
    if relation.route == route { relation.steps == path }
  } by {
    route_has_one_description(tree, route, relation.steps, path)
  }
}

// Whether the later table has the earlier one's exact rows in the same order, on whatever lines.
pub spec fn keeps_exact_rows(earlier: Terms, later: Terms) -> Bool {
  every at, entry in earlier.entries {
    entry.is_general()
      or (later.entries.get(at) is some(twin)
        and not twin.is_general()
        and twin.path == entry.path
        and twin.term == entry.term)
  }
}

// Whatever general rows are added, a path that an exact row named is still given with that term.
pub proof fn general_rows_change_no_exact_term(
  tree: Tree,
  terms: (Terms, Terms),
  ties: (Ties, Ties),
  speaker: Id,
  relative: Id,
  before: [Relation],
  after: [Relation],
) {
  require keeps_exact_rows(terms.0, terms.1) and ties.1.is_for(terms.1)
  require are_relations(tree, terms.0, ties.0, speaker, relative, before)
  require are_relations(tree, terms.1, ties.1, speaker, relative, after)
  claim every relation in before {
    if relation.term is some(term) and term.general_line is none {
      any other in after {
        other.route == relation.route and other.term == relation.term
      }
    }
  } by {
    named_path_is_given(
      tree, terms.1, ties.1, speaker, relative, after, relation.route, relation.steps,
    )
  }
}

proof fn steps_rise_with_route(tree: Tree, route: [Hop], path: [Step]) {
  require describes(tree, route, path)
  claim path.sum(step => step.kin.rise) == generations_above(route)

  if path.last() is some(step) {
    steps_rise_with_route(tree, route[..route.size - step.kin.hop_count], path[..path.size - 1])
  }
}

proof fn route_has_one_description(tree: Tree, route: [Hop], a: [Step], b: [Step]) {
  require describes(tree, route, a) and describes(tree, route, b)
  claim a == b

  if a.last() is some(step) and b.last() is some(twin) {
    rest = route[..route.size - step.kin.hop_count]
    route_has_one_description(tree, rest, a[..a.size - 1], b[..b.size - 1])
  }
}
