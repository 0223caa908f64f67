// Why taking the lowest ranks works if anything does. Any true filling can be changed into that
// one, a sibling at a time, and stay true.
part of ranks

spec fn is_given(siblings: [Birth], rank: Place) -> Bool {
  any child in siblings { child.rank is some(given) and given == rank }
}

spec fn are_highest(ranks: [Place], highest: [Place]) -> Bool {
  highest.size == ranks.size + 1 and every count, top in highest {
    top >= 0
      and (every at in 0..count { ranks[at] <= top })
      and (top == 0 or any at in 0..count { ranks[at] == top })
  }
}

// Whether the sibling at `at` could take this rank, once the earlier ones have theirs.
spec fn is_open(siblings: [Birth], ranks: [Place], at: Int, rank: Place) -> Bool {
  0 <= at < siblings.size
    and at <= ranks.size
    and rank >= 1
    and not is_given(siblings, rank)
    and every earlier in 0..at {
      ranks[earlier] != rank
        and if dated_before(siblings[earlier], siblings[at]) { ranks[earlier] < rank }
    }
}

// Whether each of the first siblings has their given rank, or else the lowest that was open.
spec fn are_lowest(siblings: [Birth], ranks: [Place]) -> Bool {
  ranks.size <= siblings.size and every at, rank in ranks {
    if siblings[at].rank is some(given) {
      rank == given
    } else {
      is_open(siblings, ranks, at, rank) and every other: Place {
        if is_open(siblings, ranks, at, other) { rank <= other }
      }
    }
  }
}

spec fn agree_with_dates(siblings: [Birth], ranks: [Place]) -> Bool {
  ranks.size <= siblings.size and every at, rank in ranks {
    every earlier in 0..at {
      if dated_before(siblings[earlier], siblings[at]) { ranks[earlier] < rank }
    }
  }
}

proof fn lowest_ranks_decide(siblings: [Birth], lowest: List<Place>) {
  require is_by_date(siblings) and are_lowest(siblings, lowest) and lowest.size == siblings.size
  claim if repeats_no_rank(siblings) and agree_with_dates(siblings, lowest) {
    is_filling(siblings, lowest)
  }

  claim every filling: List<Place> {
    if is_filling(siblings, filling) { agree_with_dates(siblings, lowest) }
  } by {
    becomes_lowest(siblings, lowest, filling, 0)
  }
}

proof fn becomes_lowest(siblings: [Birth], lowest: [Place], filling: [Place], at: Size) {
  require is_by_date(siblings) and are_lowest(siblings, lowest) and lowest.size == siblings.size
  require is_filling(siblings, filling) and at <= siblings.size
  require every earlier in 0..at { filling[earlier] == lowest[earlier] }
  claim agree_with_dates(siblings, lowest)
  decreases siblings.size - at

  if at < siblings.size {
    if filling[at] == lowest[at] {
      becomes_lowest(siblings, lowest, filling, at + 1)
    } else {
      prove is_open(siblings, lowest, at, filling[at])

      // Whoever had the lowest rank has no need to be born as soon, and so can swap.
      swapped = filling.map(rank => if rank == filling[at] {
        lowest[at]
      } else if rank == lowest[at] {
        filling[at]
      } else {
        rank
      })

      becomes_lowest(siblings, lowest, swapped, at + 1)
    }
  }
}
