// Why the search misses no route. Each offer is kept, or else a kept trail stands in for it. That
// still holds after one more hop, so in the end some kept trail stands in for every route.
part of search

spec fn phase_of(route: [Hop]) -> Phase {
  if not is_descent(route) { return :by_marriage }
  if route.last() is some(hop) and hop.link is :child { :falling } else { :rising }
}

// Whether the trail's last hop, phase, counts and stems are those of its route.
spec fn is_measured(tree: Tree, ties: Ties, start: Id, trail: Trail) -> Bool {
  is_route(tree, start, trail.end, trail.route)
    and trail.last_hop() == trail.route.last()
    and trail.phase == phase_of(trail.route)
    and trail.hop_count == trail.route.size
    and trail.mother_count == mothers(tree, trail.route)
    and trail.generations == generations_above(trail.route)
    and ties.are_stems_of(tree, trail.route, trail.stems)
}

// Whether a search that has `kept` has no need of `route`, if the two end at the same person.
spec fn stands_in(tree: Tree, ties: Ties, kept: [Hop], route: [Hop]) -> Bool {
  if phase_of(route) is :by_marriage and kept.size < route.size { return true }
  phase_of(kept) == phase_of(route)
    and (is_closer(tree, kept, route)
      or (mothers(tree, kept) == mothers(tree, route) and represents(tree, ties, kept, route)))
}

spec fn covers(tree: Tree, ties: Ties, trails: [Trail], end: Id, route: [Hop]) -> Bool {
  any trail in trails {
    trail.end == end and stands_in(tree, ties, trail.route, route)
  }
}

spec fn Search.is_kept(self, at: Int) -> Bool {
  0 <= at < @trails.size
    and @trails[at].end < @closest.size
    and any kept in @closest[@trails[at].end][Int(@trails[at].phase)] { kept == at }
}

// Whether the trail at this position has been offered with each of these hops added.
spec fn Search.has_tried(self, at: Int, hops: [Hop]) -> Bool {
  0 <= at < @trails.size and every hop in hops {
    covers(@tree, @ties, @trails, hop.to, @trails[at].route + [hop])
  }
}

spec fn Search.has_extended(self, count: Int) -> Bool {
  every at in 0..count {
    if @is_kept(at) {
      @trails[at].end < @tree.hops.size and @has_tried(at, @tree.hops[@trails[at].end])
    }
  }
}

proof fn one_more_hop(tree: Tree, route: [Hop], hop: Hop) {
  claim phase_of(route + [hop]) == phase_after(phase_of(route), hop.link)
  claim mothers(tree, route + [hop])
    == mothers(tree, route) + if is_through_mother(tree, hop) { 1 } else { 0 }
  claim generations_above(route + [hop]) == generations_above(route) + hop.link.rise
}

// Returns the position of a kept trail that stands in for the route.
spec fn Search.stand_in(self, end: Id, route: [Hop]) -> Int {
  require covers(@tree, @ties, @trails, end, route)
  claim @is_kept(result) and @trails[result].end == end
  claim stands_in(@tree, @ties, @trails[result].route, route)

  at = @trails.find_where(trail => trail.end == end and stands_in(@tree, @ties, trail.route, route))
    else return 0
  if @is_kept(at) { at } else { @closest[end][Int(@trails[at].phase)][0] }
}

proof fn covers_every_route(search: Search, end: Id, route: [Hop]) {
  require search.is_finished() and is_route(search.tree, search.start, end, route)
  claim covers(search.tree, search.ties, search.trails, end, route)

  if route.last() is some(hop) {
    before = route[..route.size - 1]
    covers_every_route(search, hop.from, before)
    at = search.stand_in(hop.from, before)
    kept = search.trails[at].route
    prove search.tree.hops[hop.from].has(hop)
    one_more_hop(search.tree, before, hop)
    one_more_hop(search.tree, kept, hop)

    // If one spare route stood in for another, it still does.
    spare_route_stays_spare(search.ties, search.tree, before, hop)
    spare_route_stays_spare(search.ties, search.tree, kept, hop)
    prove stands_in(search.tree, search.ties, kept + [hop], route)
  }
}

// The trails are in order of length, and none is more than one hop longer than the one at `next`.
spec fn is_breadth_first(trails: [Trail], next: Int) -> Bool {
  every later in 0..trails.size {
    (every at in 0..later { trails[at].hop_count <= trails[later].hop_count })
      and if 0 <= next < trails.size { trails[later].hop_count <= trails[next].hop_count + 1 }
  }
}

// Whether the trail is kept, and if it's by descent, no kept trail by descent is closer.
spec fn Search.is_answer(self, end: Id, at: Int) -> Bool {
  @is_kept(at)
    and @trails[at].end == end
    and (@trails[at].phase is :by_marriage or every other in 0..@trails.size {
      if @is_kept(other)
          and @trails[other].end == end
          and @trails[other].phase is not :by_marriage {
        @trails[at].cost() <= @trails[other].cost()
      }
    })
}

proof fn answer_is_closest(search: Search, end: Id, at: Int) {
  require search.is_finished() and search.is_answer(end, at)
  claim is_closest(search.tree, search.start, end, search.trails[at].route)

  prove every other: List<Hop> {
    if is_route(search.tree, search.start, end, other) {
      not gives_way(search.tree, search.trails[at].route, other)
    }
  } by {
    covers_every_route(search, end, other)
  }
}

proof fn closest_is_answered(search: Search, end: Id, route: List<Hop>) {
  require search.is_finished() and is_closest(search.tree, search.start, end, route)
  claim any at in 0..search.trails.size {
    search.is_answer(end, at)
      and represents(search.tree, search.ties, search.trails[at].route, route)
  }

  covers_every_route(search, end, route)
  at = search.stand_in(end, route)
  prove every trail in search.trails {
    if trail.end == end { not gives_way(search.tree, route, trail.route) }
  }

  prove represents(search.tree, search.ties, search.trails[at].route, route)
  prove search.is_answer(end, at)
}
