// Decides whether the blank ranks of one father's sons, or of his daughters, can be filled in.
import ./birth { Birth }

// A rank that's been filled in. It may come after the largest that a record can hold.
type Place = i128

// Returns the position of a sibling who has no rank, and no room for one. The siblings are in order
// of `born_by`, and the ranks that they have agree with each other.
//
// Each in turn takes the lowest free rank after all who are surely elder. So whoever has to be born
// soonest chooses first, and if that leaves someone after a younger sibling, so would any choice.
pub fn misfit(siblings: [Birth]) -> Size? {
  var free = FreeRanks(siblings), misfits = List<Size>()
  var highest: List<Place> = [0]  // `highest[count]` is the highest rank of the first `count`.
  for at, child in siblings {
    floor = highest[siblings.partition_point(other => other.born_by() < child.born_from())]
    rank = if child.rank is some(given) { Place(given) } else { free.take_after(floor) }
    if rank <= floor {
      misfits.push(highest.partition_point(each => each < rank) - 1)
    }

    highest.push(max(highest[at], rank))
  }

  // A later one may only have been pushed out by the first.
  misfits.min()
}

// `skips` has where each search ended, by where it began, so that no run is searched twice.
type FreeRanks { taken: Set<Place>, skips: Map<Place, Place> }

fn FreeRanks.new(siblings: [Birth]) -> FreeRanks {
  var taken = Set<Place>()
  for child in siblings {
    if child.rank is some(given) { taken.add(given) }
  }

  FreeRanks { taken, skips: Map() }
}

fn FreeRanks.take_after(edit self, floor: Place) -> Place {
  var rank = (@skips.get(floor) else floor) + 1
  while @taken.has(rank) { rank += 1 }
  @taken.add(rank)
  @skips[floor] = rank
  rank
}
