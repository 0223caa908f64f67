// Birth and adoptive lines are never mixed.
import ./helpers/answers { all_answers, in_order }
import ./helpers/invented { Invented, Shape, invent }

test "an adoption changes nothing in the birth line" (shape: Shape, seed: u64) {
  people = invent(shape, seed, 14)
  unadopted =
    people.map(person => Invented { ..person, adoptive_father: none, adoptive_mother: none })
  with_adoptions = all_answers(people, in_order(people))
  for pair, answer in all_answers(unadopted, in_order(people)) {
    expect with_adoptions.get(pair)?.birth == answer.birth
    expect answer.adoptive == answer.birth
  }
}
