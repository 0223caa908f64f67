// Says which of the routes that tie have to be given. Intermarriage, or a couple who are linked
// only through their children, can multiply them at each generation, so not all can be.
import ./clan { Clan }
import ./steps { Kin, Step, describes, is_male, names_kin }
import ./terms { Entry, Pattern, Terms, fits }
import ./tree { Hop }

// Ties are all given up to this many hops, which reaches a second cousin.
pub const usual_limit = 6

// An outline is a row of the table with one step for each hop, so `brother` is `father > son`.
// Those of no more than `limit` hops are left out.
pub type Ties { pub readonly limit: Size, pub readonly outlines: List<List<Kin>> }

spec fn outline_of(path: [Pattern]) -> [Kin] {
  last = path.last() else return []
  outline_of(path[..path.size - 1]) + match last.kin {
    :brother => [Kin.father, Kin.son]
    :sister => [Kin.father, Kin.daughter]
    else => [last.kin]
  }
}

pub spec fn Ties.is_for(self, terms: Terms) -> Bool {
  every entry in terms.entries {
    outline_of(entry.path).size <= @limit
      or any outline in @outlines { outline == outline_of(entry.path) }
  }
}

pub fn Ties.new(terms: Terms, limit: Size) -> Ties {
  claim result.limit == limit and result.is_for(terms)

  outlines = terms.entries.map(entry => outline(entry.path))
  Ties { limit, outlines: outlines.filter(each => each.size > limit) }
}

fn outline(path: [Pattern]) -> List<Kin> {
  claim result == outline_of(path)

  var hops = List<Kin>()
  for pattern in path {
    match pattern.kin {
      :brother => hops.extend([:father, :son])
      :sister => hops.extend([:father, :daughter])
      else => hops.push(pattern.kin)
    }
  }

  hops
}

// Whether the route follows the outline, as far as the route goes.
pub spec fn begins(clan: Clan, outline: [Kin], route: [Hop]) -> Bool {
  route.size <= outline.size and every at, hop in route {
    names_kin(outline[at], hop.link, is_male(clan, hop.to), false)
  }
}

// Whether the route is long, and neither it nor any route that continues it can have a term. One
// such route may stand for all that tie with it at its distance.
pub spec fn Ties.is_spare(self, clan: Clan, route: [Hop]) -> Bool {
  route.size > @limit and every outline in @outlines { not begins(clan, outline, route) }
}

// Finds an outline that has the first `done` hops of this one, and then `next`.
pub fn Ties.continuing(self, position: Size, done: Size, next: Kin) -> Size? {
  so_far = @outlines[position][..done]
  @outlines.find_where(outline => outline.get(done) == next and outline.starts_with(so_far))
}

pub proof fn spare_route_fits_no_row(
  ties: Ties,
  terms: Terms,
  clan: Clan,
  route: [Hop],
  path: [Step],
) {
  require ties.is_for(terms) and ties.is_spare(clan, route) and describes(clan, route, path)
  claim every entry in terms.entries { not fits(entry, path) } by {
    if fits(entry, path) { route_follows_its_row(clan, route, path, entry.path) }
  }
}

proof fn route_follows_its_row(clan: Clan, route: [Hop], path: [Step], row: [Pattern]) {
  require describes(clan, route, path)
  require row.size == path.size and every at, pattern in row { pattern.kin == path[at].kin }
  claim outline_of(row).size == route.size and begins(clan, outline_of(row), route)

  if path.last() is some(step) {
    rest = route[..route.size - step.kin.hop_count]
    route_follows_its_row(clan, rest, path[..path.size - 1], row[..row.size - 1])
  }
}
