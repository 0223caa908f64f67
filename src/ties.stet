// Says which of the routes that tie have to be given. Intermarriage, or a couple who are linked
// only through their children, can multiply them at each generation, so not all can be.
part proofs/ties

import ./siblings { reaches_shared_parent }
import ./steps { Kin, Step, describes, ends_at_sibling, has_father, is_male, kin_after, names_kin }
import ./terms { Entry, Pattern, Terms, fits, has_steps }
import ./tree { Hop, Tree }

// Ties are all given up to this many hops, which reaches a second cousin.
pub const usual_limit = 6

// An outline is a row of the table with a leg for each hop, so a brother or a sister takes two.
type Leg =
  | shared_parent  // the father or the mother on the way to a brother or a sister
  | one(Kin)
  | one_or_more(Kin)  // father+ or son+

// The first legs of one or more outlines. `last` has the position of the stem that it extends, and
// its last leg. `next` has the positions of the stems that extend it.
data Stem { last: (Size, Leg)?, next: List<Size>, legs: ProofOnly<List<Leg>> }

// `stems` is a trie of the outlines, apart from those of exact rows of no more than `limit` hops.
// Its first stem has no legs.
pub type Ties { pub readonly limit: Size, stems: List<Stem> }
  claim is_trie(@stems)

spec fn is_trie(stems: [Stem]) -> Bool {
  stems.size > 0 and every at, stem in stems {
    (every later in stem.next {
      later < stems.size and stems[later].last is some((earlier, _)) and earlier == at
    })
      and if stem.last is some((earlier, leg)) {
        earlier < at and stems[earlier].next.has(at) and stem.legs == stems[earlier].legs + [leg]
      } else {
        at == 0 and stem.legs.size == 0
      }
  }
}

spec fn outline_of(path: [Pattern]) -> [Leg] {
  last = path.last() else return []
  outline_of(path[..path.size - 1]) + match last.kin {
    :brother | :sister => [Leg.shared_parent, :one(last.kin)]
    else => [if last.repeats { Leg.one_or_more(last.kin) } else { :one(last.kin) }]
  }
}

pub spec fn Ties.is_for(self, terms: Terms) -> Bool {
  every entry in terms.entries { has_outline(@stems, @limit, entry) }
}

spec fn has_outline(stems: [Stem], limit: Size, entry: Entry) -> Bool {
  (not entry.is_general() and outline_of(entry.path).size <= limit)
    or any stem in stems { stem.legs == outline_of(entry.path) }
}

pub fn Ties.new(terms: Terms, limit: Size) -> Ties {
  claim result.limit == limit and result.is_for(terms)

  var stems: List<Stem> = [Stem { last: none, next: [], legs: proof_only([]) }]
  for entry in terms.entries {
    legs = outline(entry.path)
    if entry.is_general() or legs.size > limit { add_outline(edit stems, legs) }
  }

  Ties { limit, stems }
}

fn outline(path: [Pattern]) -> List<Leg> {
  claim result == outline_of(path)

  var legs = List<Leg>()
  for pattern in path {
    match pattern.kin {
      :brother | :sister => legs.extend([Leg.shared_parent, :one(pattern.kin)])
      else => legs.push(if pattern.repeats { :one_or_more(pattern.kin) } else { :one(pattern.kin) })
    }
  }

  legs
}

spec fn are_kept(before: [Stem], after: [Stem]) -> Bool {
  before.size <= after.size and every at, stem in before { after[at].legs == stem.legs }
}

fn add_outline(edit stems: List<Stem>, legs: [Leg]) {
  proved require is_trie(stems)
  claim is_trie(stems) and are_kept(old stems, stems)
  claim any stem in stems { stem.legs == legs }

  var at: Size = 0
  for done, leg in legs {
    invariant is_trie(stems) and are_kept(old stems, stems)
    invariant at < stems.size and stems[at].legs == legs[..done]

    if stems[at].next.first_where(later => stems[later].last == (at, leg)) is some(existing) {
      at = existing
    } else {
      added = stems.size
      stems.push(Stem { last: (at, leg), next: [], legs: proof_only(stems[at].legs + [leg]) })
      stems[at].next.push(added)
      at = added
    }
  }
}

spec fn ends_with(tree: Tree, route: [Hop], leg: Leg) -> Bool {
  hop = route.last() else return false
  is_man = is_male(tree.clan, hop.to)
  match leg {
    :shared_parent => hop.link is :parent and (is_man or not has_father(tree, hop.from))
    :one(kin) | :one_or_more(kin) => names_kin(kin, hop.link, is_man, ends_at_sibling(tree, route))
  }
}

// Whether the route takes each of the legs in turn, and goes no further.
spec fn takes(tree: Tree, route: [Hop], legs: [Leg]) -> Bool {
  if route.size == 0 { return legs.size == 0 }
  leg = legs.last() else return false
  before = route[..route.size - 1]
  ends_with(tree, route, leg)
    and (takes(tree, before, legs[..legs.size - 1])
      or (leg is :one_or_more(_) and takes(tree, before, legs)))
}

// Whether the route is long, and neither it nor any route that continues it can have a term. One
// such route may stand for all that tie with it at its distance.
pub spec fn Ties.is_spare(self, tree: Tree, route: [Hop]) -> Bool {
  route.size > @limit and every stem in @stems { not takes(tree, route, stem.legs) }
}

// Whether these are the positions of just the stems that the route takes.
pub spec fn Ties.are_stems_of(self, tree: Tree, route: [Hop], positions: [Size]) -> Bool {
  (every at in positions { at < @stems.size })
    and every at, stem in @stems { positions.has(at) == takes(tree, route, stem.legs) }
}

// The stems that a route with no hops takes.
pub fn Ties.first_stems(self) -> List<Size> { [0] }

// All that a leg can ask about a hop.
pub type Arrival { kin: Kin, is_at_shared_parent: Bool }

pub fn Arrival.new(tree: Tree, previous: Hop?, hop: Hop) -> Arrival {
  Arrival {
    kin: kin_after(tree, previous, hop),
    is_at_shared_parent: reaches_shared_parent(tree, hop),
  }
}

fn Leg.accepts(self, arrival: Arrival) -> Bool {
  match self {
    :shared_parent => arrival.is_at_shared_parent
    :one(kin) | :one_or_more(kin) => kin == arrival.kin
  }
}

spec fn is_reached(positions: [Size], arrival: Arrival, at: Int, stem: Stem) -> Bool {
  stem.last is some((earlier, leg))
    and leg.accepts(arrival)
    and (positions.has(earlier)
      or (leg is :one_or_more(_) and any each in positions { each == at }))
}

// Given the stems that a route takes, returns those that it takes with one more hop.
pub fn Ties.continuing(self, positions: [Size], arrival: Arrival) -> List<Size> {
  claim every at in result { at < @stems.size }
  claim every at, stem in @stems { result.has(at) == is_reached(positions, arrival, at, stem) }

  var found = List<Size>()
  for done, at in positions {
    for tried, later in @stems[at].next {
      invariant every position, stem in @stems {
        found.has(position)
          == (is_reached(positions[..done], arrival, position, stem)
            or (@stems[at].next[..tried].has(position)
              and is_reached([at], arrival, position, stem)))
      }

      if @stems[later].last is some((_, leg)) and leg.accepts(arrival) { found.push_unique(later) }
    }

    if @stems[at].last is some((_, leg)) and leg.accepts(arrival) and leg is :one_or_more(_) {
      found.push_unique(at)
    }
  }

  found
}
