// Compares the program's paths and terms with the plain model's.
import ../../clan { Line }
import ../../kinship { Relation }
import ../../terms { Term }
import ../../tree
import ./answers { all_answers, in_order, terms_of }
import ./invented { Invented }
import ./invented_rows { parse_rows }
import ./model { PlainRow, PlainStep, Traced }

fn traced(relation: Relation) -> Traced {
  links = relation.route.map(hop => hop.link.name).join(" ")
  Traced {
    people: relation.route.map(hop => Int(hop.to)),
    steps: relation.steps.map(step => PlainStep {
      kin: step.kin.name,
      is_adoptive: step.is_adoptive,
      person: step.person,
      peer: step.peer.map(id => Int(id)),
      order: step.seniority.map(order => Text(order.name)),
    }),
    generations: tree.generations(relation.route),
    is_descent: not links.contains("spouse") and not links.contains("child parent"),
  }
}

// Such as "brother > wife", with no order or adoption.
pub fn bare_path(path: Traced) -> Text { path.steps.map(step => step.kin[..]).join(" > ") }

// Such as "brother wife ", for `elder brother > wife`.
fn outline(steps: Str) -> Text {
  steps.split('>').map(step => "{step.words().list().last() else ""} ").join("")
}

// The ways that a row could begin with the path. One that ends at a parent may be halfway through a
// step to a brother or a sister.
fn beginnings(people: [Invented], line: Line, speaker: Int, path: Traced) -> List<Text> {
  whole = outline(bare_path(path))
  child = people[path.people.get(path.people.size - 2) else speaker]
  parent = if model.is_fatherless(child, line) { "mother " } else { "father " }
  before = whole.strip_suffix(parent) else return [whole]
  [whole, "{before}brother ", "{before}sister "]
}

fn model_term(rows: [PlainRow], path: Traced) -> Term? {
  at = try model.row_for(rows, path)
  Term { text: rows[at].term, general_line: if rows[at].is_general() { at + 2 } else { none } }
}

// Of the ties that are over the limit and begin none of the rows, any one may be kept for each kind
// and distance.
pub fn expect_paths_of_model(
  people: [Invented],
  line: Line,
  tie_limit: Size,
  rows: [PlainRow] = [],
) {
  answers = all_answers(people, in_order(people), parse_rows(rows), tie_limit)
  outlines = rows.flat_map(row => row.spellings(people.size)).map(exact => outline(exact))
  for from in 0..people.size {
    for to, expected in model.paths_from(people, line, from) {
      if from == to { continue }
      answer = answers.get((from, to)) else panic("every pair has an answer")
      relations = if line is :birth { answer.birth } else { answer.adoptive }
      found = relations.map(traced)
      expect found.all(path => expected.has(path))
      expect terms_of(relations) == found.map(path => model_term(rows, path))
      spare = expected.filter(path => {
        starts = beginnings(people, line, from, path)
        path.people.size > tie_limit
          and not outlines.any(row => starts.any(start => row.starts_with(start)))
      })

      for path in expected {
        if spare.has(path) {
          expect found.count(
            each => spare.has(each)
              and each.is_descent == path.is_descent
              and each.generations == path.generations
          ) == 1
        } else {
          expect found.count(each => each == path) == expected.count(each => each == path)
        }
      }
    }
  }
}
