// Refuses ranks that can't be true. One birth father's sons, or his daughters, need different
// ranks, which agree with their dates. That goes for the ranks that are blank too.
part proofs/ranks

import ./birth { Birth, BirthDate, Rank, Sex, could_rank, dated_before }
import ./clan { Id, Person }
import ./records { Record }

pub fn check(all: [Record], people: [Person]) {
  families = ranked_families(people)

  // Given ranks that disagree are reported first, whichever family they're in. It's only once they
  // agree that a blank rank can be blamed.
  for _, family in families { check_given(all, family) }
  for _, family in families { check_blank(all, people, family) }
}

// One birth father's sons, or his daughters, in the order of their records.
data Family { ranked: List<(Rank, Id)> = [], unranked: List<Id> = [] }

// Returns the families by father and sex, in the order of each one's first record that has a rank.
// A family with no ranks can't contradict itself, and so is left out.
fn ranked_families(people: [Person]) -> Map<(Id, Sex), Family> {
  var families = Map<(Id, Sex), Family>()
  for id, person in people {
    if person.birth is Birth { father: some(father), sex, rank: some(rank), .. } {
      families.get_or_insert((father, sex), Family {}).ranked.push((rank, id))
    }
  }

  for id, person in people {
    if person.birth is Birth { father: some(father), sex, rank: none, .. } {
      edit family = families.get((father, sex)) else continue
      family.unranked.push(id)
    }
  }

  families
}

fn check_given(all: [Record], family: Family) {
  by_rank = family.ranked.sorted().map(((_, id)) => id)

  // Of the siblings so far, this is the one whose date begins last.
  var last_born: (BirthDate, Id)? = none
  for at, id in by_rank {
    record = all[id]
    if at > 0 and all[by_rank[at - 1]].rank == record.rank {
      fail record.mistake("{record.label()} has the same rank as {all[by_rank[at - 1]].label()}")
    }

    born = record.born else continue
    if last_born is some((date, elder)) {
      if born.is_surely_before(date) {
        fail record.mistake(
          "{record.label()} is ranked after {all[elder].label()}, but was born first"
        )
      }

      if birth.earliest(born) < birth.earliest(date) { continue }
    }

    last_born = (born, id)
  }
}

fn check_blank(all: [Record], people: [Person], family: Family) {
  if family.unranked.is_empty() { return }

  siblings = family.ranked.map(((_, id)) => id) + family.unranked
  by_date = siblings.sorted_by(id => people[id].birth.born_by())
  at = misfit(by_date.map(id => people[id].birth)) else return
  record = all[by_date[at]]
  fail record.mistake("{record.label()} has no rank, and no free rank fits their date")
}

// A rank that's been filled in. It may come after the largest that a record can hold.
type Place = i128

// Whether these could be the siblings' true ranks. They keep each one that's given, repeat none
// and contradict no dates.
spec fn is_filling(siblings: [Birth], ranks: [Place]) -> Bool {
  ranks.size == siblings.size
    and (every at, child in siblings { could_rank(child, ranks[at]) })
    and every a in 0..ranks.size {
      every b in 0..ranks.size {
        (a == b or ranks[a] != ranks[b])
          and if dated_before(siblings[a], siblings[b]) { ranks[a] < ranks[b] }
      }
    }
}

spec fn repeats_no_rank(siblings: [Birth]) -> Bool {
  every at, child in siblings {
    every earlier in 0..at { child.rank is none or child.rank != siblings[earlier].rank }
  }
}

spec fn is_by_date(siblings: [Birth]) -> Bool {
  every at, child in siblings {
    every earlier in 0..at { siblings[earlier].born_by() <= child.born_by() }
  }
}

// Returns the position of a sibling who has no rank, and no room for one. The ranks that are given
// have to agree with each other.
//
// Each in turn takes the lowest free rank after all who are surely elder. So whoever has to be born
// soonest chooses first, and if that leaves someone after a younger sibling, so would any choice.
fn misfit(siblings: [Birth]) -> Size? {
  proved require is_by_date(siblings)
  claim if repeats_no_rank(siblings) {
    (result is none) == any filling: List<Place> { is_filling(siblings, filling) }
  }

  var free = FreeRanks(siblings), misfits = List<Size>()
  var highest: List<Place> = [0]  // `highest[count]` is the highest rank of the first `count`.
  spec var ranks = List<Place>()
  for at, child in siblings {
    invariant ranks.size == at and are_highest(ranks, highest)
    invariant every rank: Place {
      free.taken.has(rank) == (is_given(siblings, rank) or ranks.has(rank))
    }

    // Each so far has the lowest rank that was open, and there's a misfit if one came too late.
    invariant are_lowest(siblings, ranks)
    invariant misfits.is_empty() == agree_with_dates(siblings, ranks)

    elders = siblings.partition_point(other => other.born_by() < child.born_from())
    prove every other in 0..siblings.size {
      dated_before(siblings[other], child) == (other < elders)
    }

    floor = highest[elders]
    rank = if child.rank is some(given) { Place(given) } else { free.take_after(floor) }

    // Only a given rank can be too low, and that isn't this child's fault. The misfit is the first
    // of the unranked elders who found no room below it.
    if rank <= floor { misfits.push(first_to_reach(highest, rank)) }

    highest.push(max(highest[at], rank))
    spec ranks = ranks + [rank]
  }

  proof lowest_ranks_decide(siblings, ranks)

  // A later one may only have been pushed out by the first.
  misfits.min()
}

// The position of the first sibling who took this rank or a higher one.
fn first_to_reach(highest: [Place], rank: Place) -> Int {
  highest.partition_point(each => each < rank) - 1
}

// `skips` has where each search ended, by where it began, so that no run is searched twice.
type FreeRanks { taken: Set<Place>, skips: Map<Place, Place> }
  claim every floor, end in @skips {
    floor <= end and every rank: Place {
      if floor < rank <= end { @taken.has(rank) }
    }
  }

fn FreeRanks.new(siblings: [Birth]) -> FreeRanks {
  claim every rank: Place { result.taken.has(rank) == is_given(siblings, rank) }

  var taken = Set<Place>()
  for child in siblings {
    if child.rank is some(given) { taken.add(given) }
  }

  FreeRanks { taken, skips: Map() }
}

fn FreeRanks.take_after(edit self, floor: Place) -> Place {
  claim result > floor and not (old @taken).has(result)
  claim every rank: Place {
    if floor < rank < result { (old @taken).has(rank) }
  }

  claim every rank: Place {
    @taken.has(rank) == (rank == result or (old @taken).has(rank))
  }

  var rank = (@skips.get(floor) else floor) + 1
  while @taken.has(rank) { rank += 1 }
  @taken.add(rank)
  @skips[floor] = rank
  rank
}
