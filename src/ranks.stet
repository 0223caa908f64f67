// Decides whether the blank ranks of one father's sons, or of his daughters, can be filled in.
part proofs/ranks

import ./birth { Birth, could_rank, dated_before }

// A rank that's been filled in. It may come after the largest that a record can hold.
type Place = i128

// Whether these could be the siblings' true ranks. They keep each one that's given, repeat none
// and contradict no dates.
spec fn is_filling(siblings: [Birth], ranks: [Place]) -> Bool {
  ranks.size == siblings.size
    and (every at, child in siblings { could_rank(child, ranks[at]) })
    and every a in 0..ranks.size {
      every b in 0..ranks.size {
        (a == b or ranks[a] != ranks[b])
          and if dated_before(siblings[a], siblings[b]) { ranks[a] < ranks[b] }
      }
    }
}

spec fn repeats_no_rank(siblings: [Birth]) -> Bool {
  every at, child in siblings {
    every earlier in 0..at { child.rank is none or child.rank != siblings[earlier].rank }
  }
}

pub spec fn is_by_date(siblings: [Birth]) -> Bool {
  every at, child in siblings {
    every earlier in 0..at { siblings[earlier].born_by() <= child.born_by() }
  }
}

// Returns the position of a sibling who has no rank, and no room for one. The ranks that are given
// have to agree with each other.
//
// Each in turn takes the lowest free rank after all who are surely elder. So whoever has to be born
// soonest chooses first, and if that leaves someone after a younger sibling, so would any choice.
pub fn misfit(siblings: [Birth]) -> Size? {
  proved require is_by_date(siblings)
  claim if repeats_no_rank(siblings) {
    (result is none) == any filling: List<Place> { is_filling(siblings, filling) }
  }

  var free = FreeRanks(siblings), misfits = List<Size>()
  var highest: List<Place> = [0]  // `highest[count]` is the highest rank of the first `count`.
  spec var ranks = List<Place>()
  for at, child in siblings {
    invariant ranks.size == at and are_highest(ranks, highest)
    invariant every rank: Place {
      free.taken.has(rank) == (is_given(siblings, rank) or ranks.has(rank))
    }

    // Each so far has the lowest rank that was open, and is a misfit if that came too late.
    invariant are_lowest(siblings, ranks)
    invariant misfits.is_empty() == agree_with_dates(siblings, ranks)

    elders = siblings.partition_point(other => other.born_by() < child.born_from())
    prove every other in 0..siblings.size {
      dated_before(siblings[other], child) == (other < elders)
    }

    floor = highest[elders]
    rank = if child.rank is some(given) { Place(given) } else { free.take_after(floor) }
    if rank <= floor {
      misfits.push(highest.partition_point(each => each < rank) - 1)
    }

    highest.push(max(highest[at], rank))
    spec ranks = ranks + [rank]
  }

  proof lowest_ranks_decide(siblings, ranks)

  // A later one may only have been pushed out by the first.
  misfits.min()
}

// `skips` has where each search ended, by where it began, so that no run is searched twice.
type FreeRanks { taken: Set<Place>, skips: Map<Place, Place> }
  claim every floor, end in @skips {
    floor <= end and every rank: Place {
      if floor < rank <= end { @taken.has(rank) }
    }
  }

fn FreeRanks.new(siblings: [Birth]) -> FreeRanks {
  claim every rank: Place { result.taken.has(rank) == is_given(siblings, rank) }

  var taken = Set<Place>()
  for child in siblings {
    if child.rank is some(given) { taken.add(given) }
  }

  FreeRanks { taken, skips: Map() }
}

fn FreeRanks.take_after(edit self, floor: Place) -> Place {
  claim result > floor and not (old @taken).has(result)
  claim every rank: Place {
    if floor < rank < result { (old @taken).has(rank) }
  }

  claim every rank: Place {
    @taken.has(rank) == (rank == result or (old @taken).has(rank))
  }

  var rank = (@skips.get(floor) else floor) + 1
  while @taken.has(rank) { rank += 1 }
  @taken.add(rank)
  @skips[floor] = rank
  rank
}
