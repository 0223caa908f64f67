// The reverse lookup is as many generations below as the lookup is above.
import ../ties { usual_limit }
import ./helpers/answers { HopLimit, all_answers, distances, in_order }
import ./helpers/invented { Shape, invent }
import ./helpers/tables { no_terms, shipped_terms }

test "the reverse lookup is as many generations below as the lookup is above" (
  shape: Shape,
  seed: u64,
  limit: HopLimit?,
  has_terms: Bool,
) {
  people = invent(shape, seed, 14)
  terms = if has_terms { shipped_terms } else { no_terms }
  answers = all_answers(people, in_order(people), terms, limit else usual_limit)
  for (from, to), there in answers {
    back = answers.get((to, from)) else panic("every pair has an answer")
    expect distances(back.birth, -1) == distances(there.birth, 1)
    expect distances(back.adoptive, -1) == distances(there.adoptive, 1)
  }
}
