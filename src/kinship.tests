// These tests use the table in book/, first with the clan there and then with generated ones.
import random
import ./book { Book }
import ./tests/helpers/invented { Invented, Shape, file_of, invent }
import ./tests/helpers/model { PlainRow, PlainStep, Traced }
import ./tests/helpers/samples { clan_text, terms_text }
import ./tests/helpers/tables { no_terms, shipped_terms, table_of }

fn calls(speaker: Str, relative: Str, line: Line = :birth) -> Text {
  book = Book.parse(clan_text)
  from = book.records.find_where(record => record.name == speaker) else panic("no {speaker}")
  to = book.records.find_where(record => record.name == relative) else panic("no {relative}")
  kinship = Kinship(book.clan, shipped_terms)
  answer = kinship.viewpoint(from).answer(to)
  found = if line is :birth { answer.birth } else { answer.adoptive }
  found.map(relation => relation.term?.text else "?").join(" ")
}

test "an uncle is elder or younger by birth, whatever his record number" {
  expect calls("陈世安", "陈文仁") == "伯父" and calls("陈世安", "林月娥") == "伯母"
  expect calls("陈世平", "陈文礼") == "叔父" and calls("陈世平", "张氏") == "婶母"
}

test "cousins are told apart by the side of the family" {
  expect calls("陈世平", "陈世安") == "堂弟"
  expect calls("陈世平", "周家栋") == "姑表弟"
  expect calls("陈世平", "林有福") == "舅表弟"
  expect calls("陈世平", "吴玉梅") == "姨表妹"
  expect calls("周家栋", "陈世平") == "舅表兄"
}

test "the youngest branch's son can be the elder cousin" {
  expect calls("陈世康", "陈世安") == "堂兄"
  expect calls("陈永丰", "陈永泰") == "再从兄"
}

test "twins go by their ranks" { expect calls("陈永年", "陈永丰") == "兄" }

test "an unknown order gets a term that doesn't give one" {
  expect calls("陈永清", "陈永明") == "兄弟"
  expect calls("陈世康", "林有福") == "舅表兄弟"
  expect calls("陈文仁", "陈文淑") == "姐妹"
}

test "an adopted heir and his son have a term in each line" {
  expect calls("陈世宁", "陈文义") == "伯父" and calls("陈世宁", "陈文义", :adoptive) == "嗣父"
  expect calls("陈世宁", "陈文礼") == "父亲" and calls("陈世宁", "陈文礼", :adoptive) == "叔父"
  expect calls("陈世宁", "陈世兰") == "堂姐" and calls("陈世宁", "陈世兰", :adoptive) == "姐"
  expect calls("陈永和", "陈文义") == "伯祖父" and calls("陈永和", "陈文义", :adoptive) == "祖父"
}

test "a cousin marriage gives both terms, the closer first" {
  expect calls("陈世康", "周秀云") == "妻子 姑表妹"
  expect calls("陈世康", "陈文淑") == "岳母 姑母"
}

// Returns the answer for every pair, keyed by their positions in `people`.
fn all_answers(
  people: [Invented],
  numbers: [Int],
  terms: Terms = shipped_terms,
  tie_limit: Size = usual_limit,
) -> Map<(Int, Int), Answer> {
  book = Book.parse(file_of(people, numbers))
  positions = book.records.map(record => record.name.to_int() else panic("names are positions"))
  kinship = Kinship(book.clan, terms, tie_limit)
  var answers = Map<(Int, Int), Answer>()
  for speaker, from in positions {
    viewpoint = kinship.viewpoint(speaker)
    for relative, to in positions {
      if from != to { answers[(from, to)] = viewpoint.answer(relative) }
    }
  }

  answers
}

// With these record numbers, a person's id is their position in the true order of birth.
fn in_order(people: [Invented]) -> List<Int> { List.filled_by(people.size, at => at) }

fn terms_of(found: [Relation]) -> List<Term?> { found.map(relation => relation.term) }

fn expect_same_when_renumbered(people: [Invented], terms: Terms, tie_limit: Size, seed: u64) {
  var numbers = in_order(people).map(at => at * 7 - 20), rng = random.new(seed)
  rng.shuffle(edit numbers)
  renumbered = all_answers(people, numbers, terms, tie_limit)
  for pair, before in all_answers(people, in_order(people), terms, tie_limit) {
    after = renumbered.get(pair) else panic("it has the same people")
    expect terms_of(after.birth) == terms_of(before.birth)
    expect terms_of(after.adoptive) == terms_of(before.adoptive)
    expect distances(after.birth, 1) == distances(before.birth, 1)
    expect distances(after.adoptive, 1) == distances(before.adoptive, 1)
  }
}

test "renumbering and reordering the records never changes a term" (shape: Shape, seed: u64) {
  expect_same_when_renumbered(invent(shape, seed, 14), shipped_terms, usual_limit, seed)
}

type HopLimit = Int where 0 <= it <= 5

// A table with a term of its own for each of the clan's paths, up to this many hops. Dropping one
// of those would lose a term.
fn terms_up_to(limit: HopLimit, people: [Invented]) -> Terms {
  var paths = Set<Text>()
  for _, answer in all_answers(people, in_order(people), no_terms, limit) {
    for relation in answer.birth + answer.adoptive {
      if relation.route.size <= limit { paths.add(words(relation)) }
    }
  }

  // A row with fewer words would hide one that has more.
  rows = paths.keys().sorted_by(path => -path.count(" ")).map(path => "{path},{path}")
  table_of(rows.map(row => row[..]))
}

fn words(relation: Relation) -> Text { relation.steps.map(step => step.words()).join(" > ") }

test "renumbering changes no term when ties are dropped" (
  seed: u64,
  limit: HopLimit,
  tie_limit: HopLimit,
) {
  people = invent(:intermarried, seed, 14)
  expect_same_when_renumbered(people, terms_up_to(limit, people), tie_limit, seed)
}

test "a row that's written as a path is shown is accepted, and names that path" (
  shape: Shape,
  seed: u64,
  limit: HopLimit,
) {
  people = invent(shape, seed, 14)
  for _, answer in all_answers(people, in_order(people), terms_up_to(limit, people)) {
    for relation in answer.birth + answer.adoptive {
      expect relation.term?.text
        == if relation.route.size <= limit { words(relation) } else { none }
    }
  }
}

// The tests of dropped ties would show nothing if the generated clans had none.
test "in most intermarried clans, the order of the rows decides which tie is kept" {
  clans = List.filled_by(20, seed => invent(:intermarried, u64(seed), 14))
  affected = clans.count(people => {
    backward = all_answers(people, in_order(people).reversed(), no_terms, 1)
    all_answers(people, in_order(people), no_terms, 1).any(
      (pair, answer) => backward[pair].birth.map(words).sorted() != answer.birth.map(words).sorted()
    )
  })

  expect affected > 10
}

type RowLength = Int where 0 <= it <= 20

// A brother's father is one's own, so no closest path begins as this row does.
test "a row that fits no path changes no answer, however long it is" (
  seed: u64,
  length: RowLength,
) {
  people = invent(:intermarried, seed, 32)
  var rng = random.new(seed)
  kin = ["father", "mother", "brother", "sister", "husband", "wife"]
  row = List.filled_by(length, _ => " > {kin[rng.below(kin.size)]}").join("")
  longer = Terms.parse("{terms_text}brother > father{row},某,\n")
  before = all_answers(people, in_order(people))
  for pair, answer in all_answers(people, in_order(people), longer) {
    expect answer == before[pair]
  }
}

test "elder and younger are never wrong about the facts that the records hide" (
  shape: Shape,
  seed: u64,
) {
  people = invent(shape, seed, 14)
  for _, answer in all_answers(people, in_order(people)) {
    for step in (answer.birth + answer.adoptive).flat_map(relation => relation.steps) {
      order = step.seniority else continue
      expect step.peer is some(peer) and (order is :elder) == (step.person < peer)
    }
  }
}

fn distances(found: [Relation], sign: Int) -> Set<Int> {
  Set.of(found.map(relation => sign * tree.generations(relation.route)))
}

test "the reverse lookup is as many generations below as the lookup is above" (
  shape: Shape,
  seed: u64,
  limit: HopLimit?,
  has_terms: Bool,
) {
  people = invent(shape, seed, 14)
  terms = if has_terms { shipped_terms } else { no_terms }
  answers = all_answers(people, in_order(people), terms, limit else usual_limit)
  for (from, to), there in answers {
    back = answers.get((to, from)) else panic("every pair has an answer")
    expect distances(back.birth, -1) == distances(there.birth, 1)
    expect distances(back.adoptive, -1) == distances(there.adoptive, 1)
  }
}

test "an adoption changes nothing in the birth line" (shape: Shape, seed: u64) {
  people = invent(shape, seed, 14)
  unadopted =
    people.map(person => Invented { ..person, adoptive_father: none, adoptive_mother: none })
  with_adoptions = all_answers(people, in_order(people))
  for pair, answer in all_answers(unadopted, in_order(people)) {
    expect with_adoptions.get(pair)?.birth == answer.birth
    expect answer.adoptive == answer.birth
  }
}

fn traced(relation: Relation) -> Traced {
  links = relation.route.map(hop => hop.link.name).join(" ")
  Traced {
    people: relation.route.map(hop => Int(hop.to)),
    steps: relation.steps.map(step => PlainStep {
      kin: step.kin.name,
      is_adoptive: step.is_adoptive,
      person: step.person,
      peer: step.peer.map(id => Int(id)),
      order: step.seniority.map(order => Text(order.name)),
    }),
    generations: tree.generations(relation.route),
    is_descent: not links.contains("spouse") and not links.contains("child parent"),
  }
}

// Such as "brother wife ", for `elder brother > wife`.
fn outline(steps: Str) -> Text {
  steps.split('>').map(step => "{step.words().list().last() else ""} ").join("")
}

// The ways that a row could begin with the path. One that ends at a parent may be halfway through a
// step to a brother or a sister.
fn beginnings(people: [Invented], line: Line, speaker: Int, path: Traced) -> List<Text> {
  whole = outline(bare_path(path))
  child = people[path.people.get(path.people.size - 2) else speaker]
  parent = if model.is_fatherless(child, line) { "mother " } else { "father " }
  before = whole.strip_suffix(parent) else return [whole]
  [whole, "{before}brother ", "{before}sister "]
}

// Such as "brother > wife", with no order or adoption.
fn bare_path(path: Traced) -> Text { path.steps.map(step => step.kin[..]).join(" > ") }

fn parse_rows(rows: [PlainRow]) -> Terms {
  lines = rows.map(row => "{row.path},{row.term},{row.distance}")
  table_of(lines.map(line => line[..]))
}

fn model_term(rows: [PlainRow], path: Traced) -> Term? {
  at = try model.row_for(rows, path)
  Term { text: rows[at].term, general_line: if rows[at].is_general() { at + 2 } else { none } }
}

// Of the ties that are over the limit and begin none of the rows, any one may be kept for each kind
// and distance.
fn expect_paths_of_model(people: [Invented], line: Line, tie_limit: Size, rows: [PlainRow] = []) {
  answers = all_answers(people, in_order(people), parse_rows(rows), tie_limit)
  outlines = rows.flat_map(row => row.spellings(people.size)).map(exact => outline(exact))
  for from in 0..people.size {
    for to, expected in model.paths_from(people, line, from) {
      if from == to { continue }
      answer = answers.get((from, to)) else panic("every pair has an answer")
      relations = if line is :birth { answer.birth } else { answer.adoptive }
      found = relations.map(traced)
      expect found.all(path => expected.has(path))
      expect terms_of(relations) == found.map(path => model_term(rows, path))
      spare = expected.filter(path => {
        starts = beginnings(people, line, from, path)
        path.people.size > tie_limit
          and not outlines.any(row => starts.any(start => row.starts_with(start)))
      })

      for path in expected {
        if spare.has(path) {
          expect found.count(
            each => spare.has(each)
              and each.is_descent == path.is_descent
              and each.generations == path.generations
          ) == 1
        } else {
          expect found.count(each => each == path) == expected.count(each => each == path)
        }
      }
    }
  }
}

test "the paths are those that a plain search of every walk finds" (
  shape: Shape,
  seed: u64,
  line: Line,
) {
  // No path among eight people has more than seven hops, so every tie is kept.
  expect_paths_of_model(invent(shape, seed, 8), line, 7)
}

test "with no terms, only the ties over the limit are dropped" (
  shape: Shape,
  seed: u64,
  line: Line,
  limit: HopLimit,
) {
  expect_paths_of_model(invent(shape, seed, 8), line, limit)
}

test "a tie over the limit is kept just if it begins a row, or stands for the others" (
  shape: Shape,
  seed: u64,
  line: Line,
  limit: HopLimit,
) {
  people = invent(shape, seed, 8)
  var rng = random.new(seed)
  paths = model.paths_from(people, line, rng.below(8)).flat_map(each => each)
  named = Set.of(paths.filter(_ => rng.below(2) == 0).map(bare_path))
  rows = named.keys().map(path => PlainRow { path, term: "某", distance: "" })
  expect_paths_of_model(people, line, limit, rows)
}

// Makes a row that's like the path. Some of its words are left out, a run of fathers and a run of
// sons may be cut short and made to repeat, and its distance may be a little off.
fn row_like(path: Traced, term: Str, edit rng: random.Rng) -> PlainRow {
  var steps = List<Text>()
  for step in path.steps {
    repeated = "{step.kin}+"
    if steps.last() == repeated and rng.below(4) > 0 { continue }
    if ["father", "son"].has(step.kin) and not steps.has(repeated) and rng.below(3) > 0 {
      steps.push(repeated)
    } else {
      order = if step.order is some(word) and rng.below(2) == 0 { "{word} " } else { "" }
      adoptive = if step.is_adoptive and rng.below(2) == 0 { "adoptive " } else { "" }
      steps.push("{order}{adoptive}{step.kin}")
    }
  }

  rise = path.generations + [0, 0, -1, 1][rng.below(4)]
  side = if rise > 0 { "above" } else { "below" }
  distance = if rise == 0 { "same" } else { "{rise.abs()}{["", "+"][rng.below(2)]} {side}" }
  PlainRow { path: steps.join(" > "), term, distance }
}

// Exact and general rows for some of the clan's paths, leaving out any that would be refused.
fn rows_for(people: [Invented], line: Line, seed: u64) -> List<PlainRow> {
  var rng = random.new(seed), rows = List<PlainRow>()
  for from in 0..people.size {
    for to, paths in model.paths_from(people, line, from) {
      row = row_like(rng.choice(paths) else continue, "{from}-{to}", edit rng)

      // An exact row always wins, so most are left out.
      if not row.is_general() and rng.below(3) > 0 { continue }
      _ = parse_rows(rows + [row]) catch _ { continue }
      rows.push(row)
    }
  }

  rows
}

test "general rows name the paths and keep the ties that their spellings would" (
  shape: Shape,
  seed: u64,
  line: Line,
  limit: HopLimit,
) {
  people = invent(shape, seed, 8)
  expect_paths_of_model(people, line, limit, rows_for(people, line, seed))
}

fn with_exact_terms(found: [Relation]) -> List<Relation> {
  found.filter(relation => relation.term is some(term) and term.general_line is none)
}

test "adding general rows anywhere changes no term that an exact row gave" (
  shape: Shape,
  seed: u64,
  limit: HopLimit,
) {
  people = invent(shape, seed, 14)
  rows = rows_for(people[..8], :adoptive, seed)
  exact = parse_rows(rows.filter(row => not row.is_general()))
  before = all_answers(people, in_order(people), exact, limit)
  for pair, after in all_answers(people, in_order(people), parse_rows(rows), limit) {
    expect with_exact_terms(after.birth) == with_exact_terms(before[pair].birth)
    expect with_exact_terms(after.adoptive) == with_exact_terms(before[pair].adoptive)
  }
}

test "renumbering changes no term that a general row gives" (seed: u64, limit: HopLimit) {
  people = invent(:intermarried, seed, 14)
  expect_same_when_renumbered(people, parse_rows(rows_for(people[..8], :birth, seed)), limit, seed)
}

// The tests of general rows would show nothing if the generated ones named no paths.
test "in most clans, the generated general rows name several paths" {
  affected = List.filled_by(20, seed => u64(seed)).count(seed => {
    people = invent(:intermarried, seed, 8)
    answers = all_answers(people, in_order(people), parse_rows(rows_for(people, :birth, seed)))
    answers.count((_, answer) => answer.birth.any(each => each.term?.general_line is not none)) > 5
  })

  expect affected > 10
}
