// Finds the closest routes from one person to everyone else, in one line of the clan.
//
// A route by descent goes up to a common ancestor and then down. Any other is by marriage. Of two
// routes, the closer has fewer hops, or else fewer links between a mother and her child. Neither
// count depends on the direction or on the order of the records. Routes that tie are all kept,
// except that one spare route stands for the others at its distance.
part proofs/search

import ./clan { Id }
import ./proofs/routes {
  are_closest_routes, represents, gives_way, generations_above, is_closer, is_closest, is_descent,
  is_route, is_through_mother, mothers,
}
import ./ties { Arrival, Ties, spare_route_stays_spare }
import ./tree { Hop, Link, Tree, is_recorded }

table Phase {
  rising
  falling
  by_marriage
}

// Going down to a child and up to its other parent isn't descent, even with no marriage recorded.
table phase_after(phase: Phase, link: Link) -> Phase {
  :rising             | :parent => :rising
  :rising or :falling | :child  => :falling
  _                   | _       => :by_marriage
}

// A route from the start. `last` has the position of the trail that it extends, and its last hop.
// `stems` has the positions of the stems that the route takes, which say what rows it begins.
data Trail {
  last: (Size, Hop)?,
  end: Id,
  phase: Phase,
  hop_count: Int,
  mother_count: Int,
  generations: Int,
  stems: List<Size>,
  route: ProofOnly<List<Hop>>,
}

fn Trail.last_hop(self) -> Hop? { @last.map(((_, hop)) => hop) }

fn Trail.cost(self) -> (Int, Int) { (@hop_count, @mother_count) }

fn Trail.is_spare(self, ties: Ties) -> Bool { @hop_count > ties.limit and @stems.is_empty() }

// Whether the trail adds one hop to an earlier trail, or else has none.
spec fn follows(trails: [Trail], at: Int, trail: Trail) -> Bool {
  (earlier, hop) = trail.last else return trail.route.size == 0
  earlier < at <= trails.size and trail.route == trails[earlier].route + [hop]
}

pub type Search {
  pub readonly tree: read Tree,
  pub readonly start: Id,
  pub readonly ties: read Ties,
  trails: List<Trail>,
  // The positions of the closest trails, for each person and phase.
  closest: List<[List<Size>; 3]>,
}
  claim every at, trail in @trails { follows(@trails, at, trail) }
  claim every trail in @trails { is_measured(@tree, @ties, @start, trail) }
  claim every id, phases in @closest {
    every phase, positions in phases {
      every at in positions {
        at < @trails.size and @trails[at].end == id and Int(@trails[at].phase) == phase
      }
    }
  }
  // A trail is kept just as long as no rival is closer.
  claim every at, trail in @trails {
    trail.end < @closest.size
      and @closest[trail.end][Int(trail.phase)].first() is some(best)
      and best < @trails.size
      and if @closest[trail.end][Int(trail.phase)].any(kept => kept == at) {
        @trails[best].cost() == trail.cost()
      } else {
        @trails[best].cost() < trail.cost()
      }
  }
  // No trail by marriage is longer than another to the same person.
  claim every trail in @trails {
    every other in @trails {
      if trail.phase is :by_marriage and other.end == trail.end {
        trail.hop_count <= other.hop_count
      }
    }
  }

// Whether the search has begun at the start, and has extended every trail that it kept.
pub spec fn Search.is_finished(self) -> Bool {
  covers(@tree, @ties, @trails, @start, []) and @has_extended(@trails.size)
}

pub fn Search.new(tree: Tree, start: Id, ties: Ties) -> Search {
  claim identical(result.tree, tree) and result.start == start
  claim identical(result.ties, ties) and result.is_finished()

  var search = Search {
    tree,
    start,
    ties,
    trails: [],
    closest: List.filled_by(tree.clan.people.size, _ => [[], [], []]),
  }

  search.offer(Trail {
    last: none,
    end: start,
    phase: :rising,
    hop_count: 0,
    mother_count: 0,
    generations: 0,
    stems: ties.first_stems(),
    route: proof_only([]),
  })

  // This is breadth first, so a trail has met all of its rivals before it's extended.
  var next = 0
  while next < search.trails.size {
    // Once `next` reaches the end, these two say that the search is finished.
    invariant covers(tree, ties, search.trails, start, [])
    invariant search.has_extended(next)  // Each kept trail before `next` has been extended.

    // So no trail by marriage is kept before a shorter one to the same person has been offered.
    invariant is_breadth_first(search.trails, next)

    trail = search.trails[next]
    if search.closest[trail.end][Int(trail.phase)].has(next) {
      for done, hop in tree.hops[trail.end] {
        invariant next < search.trails.size and identical(search.trails[next], trail)

        // An offer may drop a trail, but never brings back one that wasn't extended.
        invariant search.has_extended(next)
        invariant is_breadth_first(search.trails, next)
        invariant search.has_tried(next, tree.hops[trail.end][..done])

        search.offer(extended(tree, ties, trail, next, hop))
      }
    }

    next += 1
  }

  search
}

fn extended(tree: Tree, ties: Ties, trail: Trail, position: Size, hop: Hop) -> Trail {
  claim every start: Id {
    if is_measured(tree, ties, start, trail)
        and hop.from == trail.end
        and is_recorded(tree.clan, tree.line, hop) {
      is_measured(tree, ties, start, result)
    }
  }

  Trail {
    last: (position, hop),
    end: hop.to,
    phase: phase_after(trail.phase, hop.link),
    hop_count: trail.hop_count + 1,
    mother_count: trail.mother_count + if joins_mother_and_child(tree, hop) { 1 } else { 0 },
    generations: trail.generations + hop.link.rise,
    stems: ties.continuing(trail.stems, Arrival(tree, trail.last_hop(), hop)),
    route: proof_only(trail.route + [hop]),
  }
}

fn joins_mother_and_child(tree: Tree, hop: Hop) -> Bool {
  match hop.link {
    :parent => tree.clan.people[hop.to].birth.sex is :female
    :child => tree.clan.people[hop.from].birth.sex is :female
    :spouse => false
  }
}

// Keeps the trail, unless it's beaten by one that ends at the same person in the same phase.
fn Search.offer(edit self, trail: Trail) {
  proved require follows(@trails, @trails.size, trail) and is_measured(@tree, @ties, @start, trail)
  proved require every earlier in @trails { earlier.hop_count <= trail.hop_count }
  claim identical(@trails, old @trails) or identical(@trails, old @trails + [trail])
  claim covers(@tree, @ties, @trails, trail.end, trail.route)
  claim every at in 0..(old @trails).size {
    if @is_kept(at) { (old self).is_kept(at) }
  }

  if trail.phase is :by_marriage and @is_detour(trail) { return }

  edit rivals = @closest[trail.end][Int(trail.phase)]
  if rivals.first() is some(first) {
    best = @trails[first].cost()
    if trail.cost() > best { return }
    if trail.cost() < best { rivals.clear() }
  }

  if trail.is_spare(@ties)
      and rivals.any(
        at => @trails[at].is_spare(@ties) and @trails[at].generations == trail.generations
      ) {
    return
  }

  rivals.push(@trails.size)
  @trails.push(trail)
}

// Whether a shorter trail reaches the same person. One by marriage can then never lead to an
// answer. Without this, a trail would come back to a father through each child, and then fan out
// again.
fn Search.is_detour(self, trail: Trail) -> Bool {
  claim result
    == any other in @trails { other.end == trail.end and other.hop_count < trail.hop_count }

  @closest[trail.end].any(
    positions => positions.first() is some(at) and @trails[at].hop_count < trail.hop_count
  )
}

// Returns the closest routes by descent, and then the closest by marriage unless they're longer.
pub fn Search.routes_to(self, end: Id) -> List<List<Hop>> {
  proved require @is_finished()
  claim are_closest_routes(@tree, @start, end, @ties, result)

  [rising, falling, by_marriage] = @closest[end]
  var found = rising + falling
  if found.map(at => @trails[at].cost()).min() is some(best) {
    found.retain(at => @trails[at].cost() == best)
  }

  // Any that were longer have been dropped as detours.
  found.extend(by_marriage)

  prove every at in found { @is_answer(end, at) }
  prove every at in 0..@trails.size {
    if @is_answer(end, at) { found.has(at) }
  }

  prove every at in found { is_closest(@tree, @start, end, @trails[at].route) } by {
    answer_is_closest(self, end, at)
  }

  prove every route: List<Hop> {
    if is_closest(@tree, @start, end, route) {
      any at in found { represents(@tree, @ties, @trails[at].route, route) }
    }
  } by {
    closest_is_answered(self, end, route)
  }

  prove every route: List<Hop> {
    if is_route(@tree, @start, end, route) { found.size > 0 }
  } by {
    covers_every_route(self, end, route)
  }

  found.map(at => @route(at))
}

fn Search.route(self, position: Size) -> List<Hop> {
  require position < @trails.size
  claim result == @trails[position].route

  var hops = List<Hop>(), at = position
  while @trails[at].last is some((earlier, hop)) {
    invariant @trails[at].route + hops.reversed() == @trails[position].route

    hops.push(hop)
    at = earlier
  }

  hops.reverse()
  hops
}
