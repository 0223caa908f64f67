import ./book { Book }
import ./tests/helpers/samples { clan_file }

test "an adopted son is under one father in each line, and marriages are in both" {
  clan = Book.parse(clan_file([
    "0,生父,M,1,,,,,,,",
    "1,嗣父,M,1,,,,,,,",
    "2,子,M,2,,,0,,1,,3",
    "3,媳,F,2,,,,,,,",
  ])).clan

  (line, father, other) = each((Line.birth, 0, 1), (Line.adoptive, 1, 0))
  tree = Tree(clan, line)
  expect tree.hops[2]
    == [Hop { from: 2, link: :parent, to: father }, Hop { from: 2, link: :spouse, to: 3 }]
  expect tree.hops[father] == [Hop { from: father, link: :child, to: 2 }]
  expect tree.hops[other].is_empty()
}

test "a wife's grandfather is two generations up" {
  links: List<Link> = [:spouse, :parent, :parent]
  expect generations(links.map(link => Hop { from: 0, link, to: 0 })) == 2
}
