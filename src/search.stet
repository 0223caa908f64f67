// Finds the closest routes from one person to everyone else, in one line of the clan.
//
// A route by descent goes up to a common ancestor and then down. Any other is by marriage. Of two
// routes, the closer has fewer hops, or else fewer links between a mother and her child. Neither
// count depends on the direction or on the order of the records, and routes that tie are all kept.
import ./clan { Id }
import ./tree { Hop, Link, Tree, is_recorded }

table Phase {
  rising
  falling
  by_marriage
}

// Going down to a child and up to its other parent isn't descent, even with no marriage recorded.
table phase_after(phase: Phase, link: Link) -> Phase {
  :rising             | :parent => :rising
  :rising or :falling | :child  => :falling
  _                   | _       => :by_marriage
}

// A route from the start. `last` has the position of the trail that it extends, and its last hop.
data Trail {
  last: (Size, Hop)?,
  end: Id,
  phase: Phase,
  hop_count: Int,
  mother_count: Int,
  generations: Int,
}

fn Trail.cost(self) -> (Int, Int) { (@hop_count, @mother_count) }

// Whether the trail adds one recorded hop to an earlier trail, or else stays at the start.
spec fn follows(tree: Tree, start: Id, trails: [Trail], at: Int, trail: Trail) -> Bool {
  (earlier, hop) = trail.last else return trail.end == start
  earlier < at <= trails.size
    and hop.from == trails[earlier].end
    and hop.to == trail.end
    and is_recorded(tree.clan, tree.line, hop)
}

// Whether the hops lead from `start` to `end`, and each is recorded in the tree's line.
pub spec fn is_route(tree: Tree, start: Id, end: Id, hops: [Hop]) -> Bool {
  if hops.size == 0 { return start == end }
  hops[0].from == start
    and hops[hops.size - 1].to == end
    and every at in 1..hops.size { hops[at - 1].to == hops[at].from }
    and every hop in hops { is_recorded(tree.clan, tree.line, hop) }
}

pub type Search {
  pub readonly tree: read Tree,
  pub readonly start: Id,
  longest_named: Size,
  trails: List<Trail>,
  // The positions of the closest trails, for each person and phase.
  closest: List<[List<Size>; 3]>,
}
  claim every at, trail in @trails { follows(@tree, @start, @trails, at, trail) }
  claim every id, phases in @closest {
    every positions in phases {
      every at in positions { at < @trails.size and @trails[at].end == id }
    }
  }

// No route of more than `longest_named` hops can have a term. Past that, ties are kept only if they
// end in different generations, since intermarriage can double their number at each generation.
pub fn Search.new(tree: Tree, start: Id, longest_named: Size) -> Search {
  claim identical(result.tree, tree) and result.start == start

  var search = Search {
    tree,
    start,
    longest_named,
    trails: [],
    closest: List.filled_by(tree.clan.people.size, _ => [[], [], []]),
  }

  search.offer(Trail {
    last: none,
    end: start,
    phase: :rising,
    hop_count: 0,
    mother_count: 0,
    generations: 0,
  })

  // This is breadth first, so a trail has met all of its rivals before it's extended.
  var next = 0
  while next < search.trails.size {
    trail = search.trails[next]
    if search.closest[trail.end][Int(trail.phase)].has(next) {
      for hop in tree.hops[trail.end] { search.offer(extended(tree, trail, next, hop)) }
    }

    next += 1
  }

  search
}

fn extended(tree: Tree, trail: Trail, position: Size, hop: Hop) -> Trail {
  Trail {
    last: (position, hop),
    end: hop.to,
    phase: phase_after(trail.phase, hop.link),
    hop_count: trail.hop_count + 1,
    mother_count: trail.mother_count + if joins_mother_and_child(tree, hop) { 1 } else { 0 },
    generations: trail.generations + hop.link.rise,
  }
}

fn joins_mother_and_child(tree: Tree, hop: Hop) -> Bool {
  match hop.link {
    :parent => tree.clan.people[hop.to].birth.sex is :female
    :child => tree.clan.people[hop.from].birth.sex is :female
    :spouse => false
  }
}

// Keeps the trail, unless it's beaten by one that ends at the same person in the same phase.
fn Search.offer(edit self, trail: Trail) {
  proved require follows(@tree, @start, @trails, @trails.size, trail)

  if trail.phase is :by_marriage and @is_detour(trail) { return }

  edit rivals = @closest[trail.end][Int(trail.phase)]
  if rivals.first() is some(first) {
    best = @trails[first].cost()
    if trail.cost() > best { return }
    if trail.cost() < best { rivals.clear() }
  }

  if trail.hop_count > @longest_named
      and rivals.any(at => @trails[at].generations == trail.generations) {
    return
  }

  rivals.push(@trails.size)
  @trails.push(trail)
}

// Whether a shorter trail reaches the same person. One by marriage can then never lead to an
// answer. Without this, a trail would come back to a father through each child, and then fan out
// again.
fn Search.is_detour(self, trail: Trail) -> Bool {
  @closest[trail.end].any(
    positions => positions.first() is some(at) and @trails[at].hop_count < trail.hop_count
  )
}

// Returns the closest routes by descent, and then the closest by marriage unless they're longer.
pub fn Search.routes_to(self, end: Id) -> List<List<Hop>> {
  claim every route in result { is_route(@tree, @start, end, route) }

  [rising, falling, by_marriage] = @closest[end]
  var found = rising + falling
  if found.map(at => @trails[at].cost()).min() is some(best) {
    found.retain(at => @trails[at].cost() == best)
  }

  // Any that were longer have been dropped as detours.
  found.extend(by_marriage)

  found.map(at => @route(at))
}

fn Search.route(self, position: Size) -> List<Hop> {
  require position < @trails.size
  claim is_route(@tree, @start, @trails[position].end, result)

  var hops = List<Hop>(), at = position
  while @trails[at].last is some((earlier, hop)) {
    invariant is_route(@tree, @trails[at].end, @trails[position].end, hops.reversed())

    hops.push(hop)
    at = earlier
  }

  hops.reverse()
  hops
}
