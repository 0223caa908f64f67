import ./tests/helpers/complaints { table_complaint }

expect table_complaint(["father,"]) == "2: the term is missing"
expect table_complaint(["father > brother > elder adoptive son,甲"]) == "accepted"

test "an unknown step is refused" {
  word = each("", "uncle", "eldest brother", "adoptive elder brother", "elder")
  expect table_complaint(["father > {word},甲"])
    == "2: \"{word}\" isn't a step such as wife, elder brother or adoptive son"
}

test "only father and son repeat, and with no other word" {
  word = each("mother+", "brother+", "elder son+", "adoptive father+", "father +", "son++", "+")
  expect table_complaint(["{word},甲,1+ above"])
    == "2: \"{word}\" can't repeat, so write just father+ or son+, with no other word"
}

expect table_complaint(["father,甲,1 up"])
  == "2: distance must be same, or like 2 above, 1 below or 5+ above, with a number from 1 to 999"
