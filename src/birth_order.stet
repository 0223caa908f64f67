// Puts several people in order of birth, and says whether the records settle that order.
import ./birth { Birth, FullDate, seniority }
import ./clan { Id, Person }

// For people of one sex. Nobody comes before someone who is known to be elder.
//
// `seniority` can't drive a sort, since it leaves some pairs open. So this goes by the last day
// that each could have been born on, and then by rank. A rank can't contradict a date in a Book.
pub fn sorted(people: [Person], ids: [Id]) -> List<Id> {
  claim is_permutation(result, ids)

  var order = ids.sorted_by(id => (people[id].birth.rank is none, people[id].birth.rank else 0))
  born_by = last_possible_days(people, order)
  order.sort_by(id => born_by[id])
  order
}

// A ranked child was born no later than any of the same father's who are ranked after, and rank 1
// no later than any at all.
fn last_possible_days(people: [Person], by_rank: [Id]) -> Map<Id, FullDate> {
  var days = Map<Id, FullDate>(), of_ranked = Map<Id, FullDate>(), of_all = Map<Id, FullDate>()
  for id in reverse by_rank {
    Birth { father, rank, .. } = people[id].birth
    var day = people[id].birth.born_by()
    if father is some(man) {
      of_all[man] = min(day, of_all.get(man) else day)
      if rank is not none {
        of_ranked[man] = min(day, of_ranked.get(man) else day)
        day = if rank == 1 { of_all[man] } else { of_ranked[man] }
      }
    }

    days[id] = day
  }

  days
}

spec fn is_known_elder(people: [Person], a: Id, b: Id) -> Bool {
  people.get(a) is some(first)
    and people.get(b) is some(second)
    and seniority(first.birth, second.birth) == :elder
}

pub spec fn is_each_elder_than_next(people: [Person], ids: [Id]) -> Bool {
  every at in 1..ids.size { is_known_elder(people, ids[at - 1], ids[at]) }
}

pub fn is_eldest_first(people: [Person], ids: [Id]) -> Bool {
  claim result == is_each_elder_than_next(people, ids)

  for at in 1..ids.size {
    if seniority(people[ids[at - 1]].birth, people[ids[at]].birth) != :elder { return false }
  }

  true
}

// Whether the records allow that each person was really born at `times[id]`.
pub spec fn could_be_true(people: [Person], times: [Int]) -> Bool {
  times.size == people.size and every a in 0..people.size {
    every b in 0..people.size {
      if is_known_elder(people, a, b) { times[a] < times[b] }
    }
  }
}

// Whatever the records leave out, a list that's called eldest first puts nobody before an elder.
pub proof fn eldest_first_is_no_guess(
  people: [Person],
  ids: [Id],
  times: [Int],
  first: Size,
  later: Size,
) {
  require is_each_elder_than_next(people, ids) and could_be_true(people, times)
  require first < later < ids.size
  claim ids[first] < times.size
    and ids[later] < times.size
    and times[ids[first]] < times[ids[later]]

  if first < later - 1 {
    eldest_first_is_no_guess(people, ids, times, first, later - 1)
  }
}
