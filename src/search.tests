import server/scenarios { run_command }
import ./book { Book }
import ./clan { Line }
import ./tests/helpers/commands { printed, with_files }
import ./tests/helpers/invented { Shape, invent }
import ./tests/helpers/model_check { expect_paths_of_model }
import ./tests/helpers/samples { clan_file, table_file }
import ./tests/helpers/tables { table_of }

// Returns each route as the names along it, after the first.
fn routes(
  rows: [Str],
  from: Str,
  to: Str,
  line: Line = :birth,
  limit: Size = 9,
  row: Str = "son",
) -> List<Text> {
  book = Book.parse(clan_file(rows))
  start = book.records.find_where(record => record.name == from) else panic("no {from}")
  end = book.records.find_where(record => record.name == to) else panic("no {to}")
  Search(Tree(book.clan, line), start, Ties(table_of(["{row},某"]), limit))
    .routes_to(end)
    .map(route => route.map(hop => book.records[hop.to].name).join(" "))
}

// Pa and Ma have two sons and a daughter. Bo's son Di is adopted by Al, and marries Cy's daughter.
const family: List<Str> = [
  "1,Ma,F,1,,,,,,,2",
  "2,Pa,M,1,,,,,,,",
  "3,Al,M,2,,,2,1,,,",
  "4,Bo,M,2,,,2,1,,,",
  "5,Cy,F,2,,,2,1,,,",
  "6,Di,M,3,,,4,9,3,,7",
  "7,Em,F,3,,,,5,,,",
  "8,Fu,M,3,,,,,,,",
  "9,Gi,F,2,,,,,,,",
]

test "the father's side comes before the mother's" {
  expect routes(family, "Al", "Bo") == ["Pa Bo"]
}

test "each line has its own route" {
  expect routes(family, "Di", "Al") == ["Bo Pa Al"]
  expect routes(family, "Di", "Al", :adoptive) == ["Al"]
  expect routes(family, "Di", "Bo", :adoptive) == ["Al Pa Bo"]
  expect routes(family, "Di", "Gi", :adoptive).is_empty()
}

test "a marriage is given beside descent only if it's as close" {
  expect routes(family, "Di", "Em") == ["Bo Pa Cy Em", "Em"]
  expect routes(family, "Em", "Al") == ["Cy Pa Al"]
}

test "two parents with no recorded marriage are joined only through their child" {
  expect routes(family, "Bo", "Gi") == ["Di Gi"]
}

// 姨 is the speaker's mother's sister, and also his father's brother's wife.
test "a closer path with no term hides a longer one that has a term" with scenarios {
  clan = clan_file([
    "1,祖,M,1,,,,,,,",
    "2,父,M,2,,,1,,,,5",
    "3,伯,M,2,,,1,,,,6",
    "4,甲,M,3,,,2,5,,,",
    "5,母,F,2,,,7,,,,",
    "6,姨,F,2,,,7,,,,",
    "7,外祖,M,1,,,,,,,",
  ])
  with_files(clan, table_file(["father > brother > wife,伯叔母"]), () => {
    expect run_command("term clan terms 4 6") == printed([
      "甲 #4 → 姨 #6",
      "  both lines: no term for \"mother > sister\", 1 generation above",
      "    mother 母 #5 > sister 姨 #6 (order with 母 #5 unknown)",
    ])
  })
}

test "a marriage with no term doesn't hide the closest path by descent" with scenarios {
  clan = clan_file([
    "1,祖,M,1,,,,,,,",
    "2,父,M,2,1850,,1,,,,",
    "3,姑,F,2,1853,,1,,,,",
    "4,甲,M,3,1875,,2,,,,5",
    "5,兰,F,3,1878,,,3,,,",
  ])
  with_files(clan, table_file(["father > sister > younger daughter,姑表妹"]), () => {
    expect run_command("term clan terms 4 5") == printed([
      "甲 #4 → 兰 #5",
      "  both lines: 姑表妹, same generation",
      "    father 父 #2 > sister 姑 #3 (younger than 父 #2) > daughter 兰 #5 (younger than 甲 #4)",
      "  both lines: no term for \"wife\", same generation",
      "    wife 兰 #5",
    ])
  })
}

expect routes(family, "Al", "Fu").is_empty()

// Two men each marry the other's sister, so their sons are cousins twice over.
const exchange: List<Str> = [
  "1,A,M,1,,,,,,,",
  "2,B,M,1,,,,,,,",
  "3,Ason,M,2,,,1,,,,",
  "4,Adaughter,F,2,,,1,,,,",
  "5,Bson,M,2,,,2,,,,",
  "6,Bdaughter,F,2,,,2,,,,",
  "7,X,M,3,,,3,6,,,",
  "8,Y,M,3,,,5,4,,,",
]

test "routes that tie are all kept, if they're short" {
  expect routes(exchange, "X", "Y", limit: 4) == ["Ason A Adaughter Y", "Bdaughter B Bson Y"]
  expect routes(exchange, "X", "Y", limit: 3).size == 1
}

test "a longer tie is kept if it could have a term, and so is one that couldn't" {
  row = each(
    "father > sister > son",
    "mother > brother > elder son",
    "mother > brother > son > wife",
  )
  expect routes(exchange, "X", "Y", limit: 0, row: row).size == 2
  expect routes(exchange, "X", "Y", limit: 0, row: "mother > brother > daughter").size == 1
}

// The same, but each brother and sister have a mother and no father.
const fatherless_exchange: List<Str> = [
  "1,A,F,1,,,,,,,",
  "2,B,F,1,,,,,,,",
  "3,Ason,M,2,,,,1,,,",
  "4,Adaughter,F,2,,,,1,,,",
  "5,Bson,M,2,,,,2,,,",
  "6,Bdaughter,F,2,,,,2,,,",
  "7,X,M,3,,,3,6,,,",
  "8,Y,M,3,,,5,4,,,",
]

test "a longer tie through a mother is kept by a row for a sibling, and not by one for her son" {
  row = each("father > sister > son", "mother > brother > son")
  expect routes(fatherless_exchange, "X", "Y", limit: 0, row: row).size == 2
  expect routes(fatherless_exchange, "X", "Y", limit: 0, row: "mother > mother > son > son").size
    == 1
}

test "a tie between two generations is kept however long it is" {
  each_weds_the_others_daughter: List<Str> = [
    "1,A,M,1,,,,,,,4",
    "2,B,M,1,,,,,,,3",
    "3,Adaughter,F,2,,,1,,,,",
    "4,Bdaughter,F,2,,,2,,,,",
  ]

  expect routes(each_weds_the_others_daughter, "A", "B", limit: 0).sorted()
    == ["Adaughter B", "Bdaughter B"]
}

test "the paths are those that a plain search of every walk finds" (
  shape: Shape,
  seed: u64,
  line: Line,
) {
  // No path among eight people has more than seven hops, so every tie is kept.
  expect_paths_of_model(invent(shape, seed, 8), line, 7)
}
