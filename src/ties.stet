// Says which of the routes that tie have to be given. Intermarriage, or a couple who are linked
// only through their children, can multiply them at each generation, so not all can be.
import ./clan { Clan }
import ./steps { Kin, Step, describes, is_male, names_kin }
import ./terms { Entry, Pattern, Terms, fits }
import ./tree { Hop }

// Ties are all given up to this many hops, which reaches a second cousin.
pub const usual_limit = 6

// An outline is a row of the table with one leg for each hop, so `brother` is `father > son`.
// A leg that repeats stands for one hop or more.
data Leg { kin: Kin, repeats: Bool = false }

// The first legs of one or more outlines. `last` has the position of the stem that it extends, and
// its last leg. `next` has the positions of the stems that extend it.
data Stem { last: (Size, Leg)?, next: List<Size>, legs: ProofOnly<List<Leg>> }

// `stems` is a trie of the outlines, apart from those of exact rows of no more than `limit` hops.
// Its first stem has no legs.
pub type Ties { pub readonly limit: Size, stems: List<Stem> }
  claim is_trie(@stems)

spec fn is_trie(stems: [Stem]) -> Bool {
  stems.size > 0 and every at, stem in stems {
    (every later in stem.next {
      later < stems.size and stems[later].last is some((earlier, _)) and earlier == at
    })
      and if stem.last is some((earlier, leg)) {
        earlier < at and stems[earlier].next.has(at) and stem.legs == stems[earlier].legs + [leg]
      } else {
        at == 0 and stem.legs.size == 0
      }
  }
}

spec fn outline_of(path: [Pattern]) -> [Leg] {
  last = path.last() else return []
  outline_of(path[..path.size - 1]) + match last.kin {
    :brother => [Leg { kin: :father }, Leg { kin: :son }]
    :sister => [Leg { kin: :father }, Leg { kin: :daughter }]
    else => [Leg { kin: last.kin, repeats: last.repeats }]
  }
}

pub spec fn Ties.is_for(self, terms: Terms) -> Bool {
  every entry in terms.entries {
    (not entry.is_general() and outline_of(entry.path).size <= @limit)
      or any stem in @stems { stem.legs == outline_of(entry.path) }
  }
}

pub fn Ties.new(terms: Terms, limit: Size) -> Ties {
  claim result.limit == limit and result.is_for(terms)

  var stems: List<Stem> = [Stem { last: none, next: [], legs: proof_only([]) }]
  for entry in terms.entries {
    legs = outline(entry.path)
    if entry.is_general() or legs.size > limit { add_outline(edit stems, legs) }
  }

  Ties { limit, stems }
}

fn outline(path: [Pattern]) -> List<Leg> {
  claim result == outline_of(path)

  var legs = List<Leg>()
  for pattern in path {
    match pattern.kin {
      :brother => legs.extend([Leg { kin: :father }, Leg { kin: :son }])
      :sister => legs.extend([Leg { kin: :father }, Leg { kin: :daughter }])
      else => legs.push(Leg { kin: pattern.kin, repeats: pattern.repeats })
    }
  }

  legs
}

fn add_outline(edit stems: List<Stem>, legs: [Leg]) {
  var at: Size = 0
  for leg in legs {
    if stems[at].next.first_where(later => stems[later].last == (at, leg)) is some(existing) {
      at = existing
    } else {
      added = stems.size
      stems.push(Stem { last: (at, leg), next: [], legs: proof_only(stems[at].legs + [leg]) })
      stems[at].next.push(added)
      at = added
    }
  }
}

// Whether the route takes each of the legs in turn, and goes no further.
spec fn takes(clan: Clan, route: [Hop], legs: [Leg]) -> Bool {
  hop = route.last() else return legs.size == 0
  leg = legs.last() else return false
  before = route[..route.size - 1]
  names_kin(leg.kin, hop.link, is_male(clan, hop.to), false)
    and (takes(clan, before, legs[..legs.size - 1]) or (leg.repeats and takes(clan, before, legs)))
}

// Whether the route is long, and neither it nor any route that continues it can have a term. One
// such route may stand for all that tie with it at its distance.
pub spec fn Ties.is_spare(self, clan: Clan, route: [Hop]) -> Bool {
  route.size > @limit and every stem in @stems { not takes(clan, route, stem.legs) }
}

// Whether these are the positions of just the stems that the route takes.
pub spec fn Ties.are_stems_of(self, clan: Clan, route: [Hop], positions: [Size]) -> Bool {
  (every at in positions { at < @stems.size })
    and every at, stem in @stems { positions.has(at) == takes(clan, route, stem.legs) }
}

// The stems that a route with no hops takes.
pub fn Ties.first_stems(self) -> List<Size> { [0] }

// Given the stems that a route takes, returns those that it takes with one more hop, to this kin.
pub fn Ties.continuing(self, positions: [Size], kin: Kin) -> List<Size> {
  var found = List<Size>()
  for at in positions {
    if @stems[at].last is some((_, leg)) and leg.kin == kin and leg.repeats {
      found.push_unique(at)
    }

    for later in @stems[at].next {
      if @stems[later].last is some((_, leg)) and leg.kin == kin { found.push_unique(later) }
    }
  }

  found
}

pub proof fn spare_route_fits_no_row(
  ties: Ties,
  terms: Terms,
  clan: Clan,
  route: [Hop],
  path: [Step],
) {
  require ties.is_for(terms) and ties.is_spare(clan, route) and describes(clan, route, path)
  claim every entry in terms.entries { not fits(entry, path) } by {
    if fits(entry, path) { route_follows_its_row(clan, route, path, entry.path) }
  }
}

proof fn route_follows_its_row(clan: Clan, route: [Hop], path: [Step], row: [Pattern]) {
  require describes(clan, route, path)
  require row.size == path.size and every at, pattern in row { pattern.kin == path[at].kin }
  claim outline_of(row).size == route.size and takes(clan, route, outline_of(row))

  if path.last() is some(step) {
    rest = route[..route.size - step.kin.hop_count]
    route_follows_its_row(clan, rest, path[..path.size - 1], row[..row.size - 1])
  }
}
