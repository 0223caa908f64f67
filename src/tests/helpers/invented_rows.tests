// Invents tables whose rows name some of an invented clan's paths.
import random
import ../../clan { Line }
import ../../terms { Terms }
import ./answers { HopLimit, all_answers, in_order, path_words }
import ./invented { Invented, invent }
import ./model { PlainRow, Traced }
import ./tables { no_terms, table_of }

// A table with a term of its own for each of the clan's paths, up to this many hops. Dropping one
// of those would lose a term.
pub fn terms_up_to(limit: HopLimit, people: [Invented]) -> Terms {
  var paths = Set<Text>()
  for _, answer in all_answers(people, in_order(people), no_terms, limit) {
    for relation in answer.birth + answer.adoptive {
      if relation.route.size <= limit { paths.add(path_words(relation)) }
    }
  }

  // A row with fewer words would hide one that has more.
  rows = paths.keys().sorted_by(path => -path.count(" ")).map(path => "{path},{path}")
  table_of(rows.map(row => row[..]))
}

pub fn parse_rows(rows: [PlainRow]) -> Terms {
  lines = rows.map(row => "{row.path},{row.term},{row.distance}")
  table_of(lines.map(line => line[..]))
}

// Makes a row that's like the path. Some of its words are left out, a run of fathers and a run of
// sons may be cut short and made to repeat, and its distance may be a little off.
fn row_like(path: Traced, term: Str, edit rng: random.Rng) -> PlainRow {
  var steps = List<Text>()
  for step in path.steps {
    repeated = "{step.kin}+"
    if steps.last() == repeated and rng.below(4) > 0 { continue }
    if ["father", "son"].has(step.kin) and not steps.has(repeated) and rng.below(3) > 0 {
      steps.push(repeated)
    } else {
      order = if step.order is some(word) and rng.below(2) == 0 { "{word} " } else { "" }
      adoptive = if step.is_adoptive and rng.below(2) == 0 { "adoptive " } else { "" }
      steps.push("{order}{adoptive}{step.kin}")
    }
  }

  rise = path.generations + [0, 0, -1, 1][rng.below(4)]
  side = if rise > 0 { "above" } else { "below" }
  distance = if rise == 0 { "same" } else { "{rise.abs()}{["", "+"][rng.below(2)]} {side}" }
  PlainRow { path: steps.join(" > "), term, distance }
}

// Exact and general rows for some of the clan's paths, leaving out any that would be refused.
pub fn rows_for(people: [Invented], line: Line, seed: u64) -> List<PlainRow> {
  var rng = random.new(seed), rows = List<PlainRow>()
  for from in 0..people.size {
    for to, paths in model.paths_from(people, line, from) {
      row = row_like(rng.choice(paths) else continue, "{from}-{to}", edit rng)

      // An exact row always wins, so most are left out.
      if not row.is_general() and rng.below(3) > 0 { continue }
      _ = parse_rows(rows + [row]) catch _ { continue }
      rows.push(row)
    }
  }

  rows
}

// The tests of general rows would show nothing if the generated ones named no paths.
test "in most clans, the generated general rows name several paths" {
  affected = List.filled_by(20, seed => u64(seed)).count(seed => {
    people = invent(:intermarried, seed, 8)
    answers = all_answers(people, in_order(people), parse_rows(rows_for(people, :birth, seed)))
    answers.count((_, answer) => answer.birth.any(each => each.term?.general_line is not none)) > 5
  })

  expect affected > 10
}
