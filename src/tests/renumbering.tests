// Renumbering the records never changes a term.
import random
import ../terms { Terms }
import ../ties { usual_limit }
import ./helpers/answers { HopLimit, all_answers, distances, in_order, path_words, terms_of }
import ./helpers/invented { Invented, Shape, invent }
import ./helpers/invented_rows { parse_rows, rows_for, terms_up_to }
import ./helpers/tables { no_terms, shipped_terms }

fn expect_same_when_renumbered(people: [Invented], terms: Terms, tie_limit: Size, seed: u64) {
  var numbers = in_order(people).map(at => at * 7 - 20), rng = random.new(seed)
  rng.shuffle(edit numbers)
  renumbered = all_answers(people, numbers, terms, tie_limit)
  for pair, before in all_answers(people, in_order(people), terms, tie_limit) {
    after = renumbered.get(pair) else panic("it has the same people")
    expect terms_of(after.birth) == terms_of(before.birth)
    expect terms_of(after.adoptive) == terms_of(before.adoptive)
    expect distances(after.birth, 1) == distances(before.birth, 1)
    expect distances(after.adoptive, 1) == distances(before.adoptive, 1)
  }
}

test "renumbering and reordering the records never changes a term" (shape: Shape, seed: u64) {
  expect_same_when_renumbered(invent(shape, seed, 14), shipped_terms, usual_limit, seed)
}

test "renumbering changes no term when ties are dropped" (
  seed: u64,
  limit: HopLimit,
  tie_limit: HopLimit,
) {
  people = invent(:intermarried, seed, 14)
  expect_same_when_renumbered(people, terms_up_to(limit, people), tie_limit, seed)
}

test "renumbering changes no term that a general row gives" (seed: u64, limit: HopLimit) {
  people = invent(:intermarried, seed, 14)
  expect_same_when_renumbered(people, parse_rows(rows_for(people[..8], :birth, seed)), limit, seed)
}

// The tests of dropped ties would show nothing if the generated clans had none.
test "in most intermarried clans, the order of the rows decides which tie is kept" {
  clans = List.filled_by(20, seed => invent(:intermarried, u64(seed), 14))
  affected = clans.count(people => {
    backward = all_answers(people, in_order(people).reversed(), no_terms, 1)
    all_answers(people, in_order(people), no_terms, 1).any(
      (pair, answer) => backward[pair].birth.map(path_words).sorted()
        != answer.birth.map(path_words).sorted()
    )
  })

  expect affected > 10
}
