// Why dropping a spare route loses no term, and why renumbering can't make a route spare.
part of ties

pub proof fn spare_route_stays_spare(ties: Ties, tree: Tree, route: [Hop], hop: Hop) {
  claim if ties.is_spare(tree, route) { ties.is_spare(tree, route + [hop]) }
}

pub proof fn spare_route_fits_no_row(
  ties: Ties,
  terms: Terms,
  tree: Tree,
  route: [Hop],
  path: [Step],
) {
  require ties.is_for(terms) and ties.is_spare(tree, route) and describes(tree, route, path)
  claim every entry in terms.entries { not fits(entry, path) } by {
    if fits(entry, path) { route_follows_its_row(tree, route, path, entry.path) }
  }
}

proof fn route_follows_its_row(tree: Tree, route: [Hop], path: [Step], row: [Pattern]) {
  require describes(tree, route, path) and has_steps(path, row)
  require every pattern in row { not pattern.repeats or pattern.kin is :father | :son }
  claim takes(tree, route, outline_of(row))
  claim if (every pattern in row { not pattern.repeats }) { outline_of(row).size == route.size }

  if path.last() is some(step) {
    (rest, before) = (route[..route.size - step.kin.hop_count], path[..path.size - 1])
    if has_steps(before, row[..row.size - 1]) {
      route_follows_its_row(tree, rest, before, row[..row.size - 1])
    } else {
      route_follows_its_row(tree, rest, before, row)
    }
  }
}

// Whether the two routes have the same links, between people who agree in their sex and in having a
// father.
pub spec fn look_alike(a: Tree, route: [Hop], b: Tree, other: [Hop]) -> Bool {
  other.size == route.size and every at, hop in route {
    other[at].link == hop.link
      and is_male(b.clan, other[at].to) == is_male(a.clan, hop.to)
      and has_father(b, other[at].from) == has_father(a, hop.from)
      and has_father(b, other[at].to) == has_father(a, hop.to)
  }
}

pub proof fn like_routes_are_both_spare(ties: Ties, a: Tree, route: [Hop], b: Tree, other: [Hop]) {
  require look_alike(a, route, b, other)
  claim ties.is_spare(b, other) == ties.is_spare(a, route)
}
