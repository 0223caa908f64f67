// These tests call the real Python. They pin down its mistakes as well as its right answers.

fn man(number: Int, generation: Int, father: Int? = none) -> OldRecord {
  OldRecord { number, is_male: true, generation, father, mother: none }
}

fn woman(number: Int, generation: Int, father: Int? = none) -> OldRecord {
  OldRecord { ..man(number, generation, father), is_male: false }
}

test "it goes by the distance between generations" {
  relatives = [man(1, 1), woman(2, 3), woman(3, 4), man(4, 5), woman(5, 8), man(6, 9), man(7, 11)]
  expect OldTerms.labels(man(9, 6, father: 4), relatives)
    == ["远祖", "曾祖母", "祖母", "父亲", "孙女", "曾孙", "远孙"]
}

test "it knows a person's own parents and children" {
  mother = woman(1, 1)
  son = OldRecord { ..man(2, 2), mother: 1 }
  expect OldTerms.labels(son, [mother, woman(3, 1)]) == ["母亲", "姑母"]
  expect OldTerms.labels(mother, [son, man(4, 2)]) == ["儿子", "侄子"]
}

test "it takes record numbers for birth order" {
  speaker = man(20, 3, father: 10)
  expect OldTerms.labels(speaker, [man(9, 2), man(11, 2)]) == ["伯父", "叔父"]
  expect OldTerms.labels(speaker, [man(19, 3, father: 10), woman(21, 3, father: 10)])
    == ["兄", "妹"]
  expect OldTerms.labels(speaker, [woman(19, 3, father: 9), man(21, 3)]) == ["堂姐", "堂弟"]
}
