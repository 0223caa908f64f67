// Which long ties are kept, in whole clans. src/search.tests has small examples.
import random
import server/scenarios { run_command, write_file }
import ./clan { Line }
import ./table_reader
import ./tests/helpers/answers { HopLimit, all_answers, in_order }
import ./tests/helpers/commands { with_book }
import ./tests/helpers/invented { Shape, invent }
import ./tests/helpers/model { PlainRow }
import ./tests/helpers/model_check { bare_path, expect_paths_of_model }
import ./tests/helpers/samples { clan_file, terms_text }

test "with no terms, only the ties over the limit are dropped" (
  shape: Shape,
  seed: u64,
  line: Line,
  limit: HopLimit,
) {
  expect_paths_of_model(invent(shape, seed, 8), line, limit)
}

test "a tie over the limit is kept just if it begins a row, or stands for the others" (
  shape: Shape,
  seed: u64,
  line: Line,
  limit: HopLimit,
) {
  people = invent(shape, seed, 8)
  var rng = random.new(seed)
  paths = model.paths_from(people, line, rng.below(8)).flat_map(each => each)
  named = Set.of(paths.filter(_ => rng.below(2) == 0).map(bare_path))
  rows = named.keys().map(path => PlainRow { path, term: "某", distance: "" })
  expect_paths_of_model(people, line, limit, rows)
}

// Each man has three sons with the next one's daughter, and no marriage is recorded.
test "a row for a distant ancestor doesn't multiply the paths between in-laws" with scenarios {
  var rows: List<Text> = ["50,某,M,1,,,,,,,"]
  for man in 10..=40 by 10 {
    rows.push("{man},某,M,1,,,,,,,")
    rows.push("{man + 1},某氏,F,1,,,{man + 10},,,,")
    for son in 2..=4 { rows.push("{man + son},某,M,2,,,{man},{man + 1},,,") }
  }

  with_book(() => {
    write_file("in-laws", clan_file(rows.map(row => row[..])))
    write_file("longer", "{terms_text}{"father > ".repeat(17)}father,十八世祖,\n")
    expect run_command("term in-laws terms 10 50").stdout.count("no term") == 1
    expect run_command("term in-laws longer 10 50").stdout.count("no term") == 1
  })
}

type RowLength = Int where 0 <= it <= 20

// A brother's father is one's own, so no closest path begins as this row does.
test "a row that fits no path changes no answer, however long it is" (
  seed: u64,
  length: RowLength,
) {
  people = invent(:intermarried, seed, 32)
  var rng = random.new(seed)
  kin = ["father", "mother", "brother", "sister", "husband", "wife"]
  row = List.filled_by(length, _ => " > {kin[rng.below(kin.size)]}").join("")
  longer = table_reader.parse("{terms_text}brother > father{row},某,\n")
  before = all_answers(people, in_order(people))
  for pair, answer in all_answers(people, in_order(people), longer) {
    expect answer == before[pair]
  }
}
