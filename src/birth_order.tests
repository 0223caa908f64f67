import random
import ./book { Book }
import ./tests/helpers/samples { clan_file }
import ./sheet { Mistake }

// Each son is written as "born,rank,father", where the father is 101, 102 or blank.
fn people_with(sons: [Text]) -> List<Person> {
  var rows = List<Text>()
  for at, son in sons { rows.push("{at},子,M,2,{son},,,,") }
  rows += ["101,父,M,1,,,,,,,", "102,父,M,1,,,,,,,"]
  Book.parse(clan_file(rows.map(row => row[..]))).clan.people
}

// Returns the sons' positions in order of birth, and whether that order is settled.
fn order_of(take sons: List<Text>) -> (List<Id>, Bool) {
  people = people_with(sons)
  order = sorted(people, List.filled_by(sons.size, id => id))
  (order, is_eldest_first(people, order))
}

expect order_of([]) == ([], true)
expect order_of([",,"]) == ([0], true)

test "dates order any sons, and ranks order one father's" {
  expect order_of(["1902,1,101", "1901-12,5,102", "1901-03-04,,"]) == ([2, 1, 0], true)
  expect order_of([",3,101", "1870,1,101", ",2,101"]) == ([1, 2, 0], true)
  expect order_of(["1870-04-09,2,101", "1870-04-09,1,101"]) == ([1, 0], true)
  expect order_of(["1870-01,2,101", "1870,1,101"]) == ([1, 0], true)
}

test "a rank can settle one pair, and dates the next" {
  expect order_of(["1880,,102", "1870,2,101", ",1,101"]) == ([2, 1, 0], true)
  expect order_of([",2,101", "1880,1,101", "1870,7,102"]) == ([2, 1, 0], true)
}

test "a first son goes before his unranked brothers, and before whoever they're elder than" {
  expect order_of(["1880,,102", "1870,,101", ",1,101"]) == ([2, 1, 0], true)
  expect order_of(["1870-01,,101", "1870,1,101"]) == ([1, 0], true)
  expect order_of(["1870,,101", ",2,101", ",1,101"]) == ([2, 0, 1], false)
}

test "an order that the records leave open isn't eldest first" {
  expect order_of([",,101", ",,101"]) == ([0, 1], false)
  expect order_of(["1870-04-09,,101", "1870-04-09,,101"]) == ([0, 1], false)
  expect order_of(["1870,,101", "1870-12-31,,101"]) == ([0, 1], false)
  expect order_of([",1,101", ",2,102"]) == ([0, 1], false)
  expect order_of([",1,", ",2,"]) == ([0, 1], false)
}

test "what's known of an open order is kept" {
  expect order_of(["1880,,101", ",,101", "1870,,101"]) == ([2, 0, 1], false)
  expect order_of([",,101", "9998-12-31,,101"]) == ([1, 0], false)
  expect order_of(["1860,3,101", "1850,,102", ",2,101", "1840,1,101"]) == ([3, 1, 2, 0], false)
}

// Whether some order of the rest has each known to be elder than the next, by trying them all.
fn can_be_chained(people: [Person], previous: Id?, rest: [Id]) -> Bool {
  rest.is_empty()
    or rest.any(
      next => (previous.map(id => seniority(people[id].birth, people[next].birth) == :elder)
          else true)
        and can_be_chained(people, next, rest.filter(id => id != next))
    )
}

// The dates and ranks are drawn freely, and a son is left out if the book would be refused.
fn crowded_sons(seed: u64) -> List<Text> {
  dates = ["", "", "1900", "1901", "1901-01", "1901-01-31", "1901-12", "1901-12-31", "1902-06-01"]
  ranks = ["", "1", "2", "3", "4", "5"]
  fathers = ["101", "101", "101", "102", "102", ""]
  var rng = random.new(seed), sons = List<Text>()
  for _ in 0..2 + rng.below(6) {
    sons.push("{dates[rng.below(9)]},{ranks[rng.below(6)]},{fathers[rng.below(6)]}")
    _ = people_with(sons) catch Mistake(_) { sons.truncate(sons.size - 1) }
  }

  sons
}

test "no known order is reversed, and a settled one is always found" (seed: u64) {
  sons = crowded_sons(seed)
  people = people_with(sons)
  ids: List<Id> = List.filled_by(sons.size, id => id)
  (order, is_settled) = order_of(sons)
  expect order.sorted() == ids
  expect is_settled == can_be_chained(people, none, ids)
  for at, id in order {
    expect order[..at].all(
      earlier => seniority(people[earlier].birth, people[id].birth) != :younger
    )
  }
}
