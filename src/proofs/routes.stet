// Says, for the claims, what a route is and which routes are the closest. None of this runs.
import ../clan { Id }
import ../ties { Ties }
import ../tree { Hop, Tree, is_recorded }

// Whether the hops lead from `start` to `end`, and each is recorded in the tree's line.
pub spec fn is_route(tree: Tree, start: Id, end: Id, hops: [Hop]) -> Bool {
  if hops.size == 0 { return start == end }
  hops[0].from == start
    and hops[hops.size - 1].to == end
    and every at in 1..hops.size { hops[at - 1].to == hops[at].from }
    and every hop in hops { is_recorded(tree.clan, tree.line, hop) }
}

// A route by descent crosses no marriage, and never goes up again once it has gone down.
pub spec fn is_descent(route: [Hop]) -> Bool {
  (every hop in route { hop.link is not :spouse }) and every at in 1..route.size {
    not (route[at - 1].link is :child and route[at].link is :parent)
  }
}

pub spec fn is_through_mother(tree: Tree, hop: Hop) -> Bool {
  hop.link is not :spouse
    and tree.clan.people.get(if hop.link is :parent { hop.to } else { hop.from }) is some(parent)
    and parent.birth.sex is :female
}

pub spec fn mothers(tree: Tree, route: [Hop]) -> Int {
  route.count(hop => is_through_mother(tree, hop))
}

// The claims' own count of what `tree.generations` returns. Below is negative.
pub spec fn generations_above(route: [Hop]) -> Int {
  route.count(hop => hop.link is :parent) - route.count(hop => hop.link is :child)
}

pub spec fn is_closer(tree: Tree, a: [Hop], b: [Hop]) -> Bool {
  a.size < b.size or (a.size == b.size and mothers(tree, a) < mothers(tree, b))
}

// A route gives way to a closer one of its own kind. One by marriage also gives way to any that's
// shorter.
pub spec fn gives_way(tree: Tree, route: [Hop], other: [Hop]) -> Bool {
  (is_descent(route) == is_descent(other) and is_closer(tree, other, route))
    or (not is_descent(route) and other.size < route.size)
}

pub spec fn is_closest(tree: Tree, start: Id, end: Id, route: [Hop]) -> Bool {
  is_route(tree, start, end, route) and every other: List<Hop> {
    if is_route(tree, start, end, other) { not gives_way(tree, route, other) }
  }
}

// A route is given as it is, unless it's spare. Then a spare tie at its distance will do.
pub spec fn represents(tree: Tree, ties: Ties, given: [Hop], route: [Hop]) -> Bool {
  given.size == route.size
    and generations_above(given) == generations_above(route)
    and (given == route or (ties.is_spare(tree, given) and ties.is_spare(tree, route)))
}

// Whether `given` has only the closest routes, stands for all of them, and is empty only if there's
// no route at all.
pub spec fn are_closest_routes(
  tree: Tree,
  start: Id,
  end: Id,
  ties: Ties,
  given: [List<Hop>],
) -> Bool {
  (every route in given { is_closest(tree, start, end, route) })
    and (every route: List<Hop> {
      if is_closest(tree, start, end, route) {
        any each in given { represents(tree, ties, each, route) }
      }
    })
    and every route: List<Hop> {
      if is_route(tree, start, end, route) { given.size > 0 }
    }
}
