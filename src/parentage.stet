// Refuses a clan in which someone couldn't be their parent's child: by their dates, because the two
// are married, or because the child is also an ancestor.
import graph
import ./birth
import ./clan { Line, Person }
import ./linking { are_married, is_transcript }
import ./records { Record }

const min_parent_age = 10
const max_parent_age = 100

spec fn is_born_to(child: Record, parent: Record) -> Bool {
  child.father == parent.number or child.mother == parent.number
}

pub spec fn has_possible_date(all: [Record], child: Record) -> Bool {
  every parent in all {
    if is_born_to(child, parent) and child.born is some(date) and parent.born is some(parent_date) {
      10 <= birth.earliest(date).0 - birth.earliest(parent_date).0 <= 100
    }
  }
}

// Adoptive parents aren't checked, since an heir may be given to a man who is long dead.
pub fn check_dates(all: [Record], people: [Person]) {
  proved require is_transcript(all, people)
  claim succeeds == every child in all { has_possible_date(all, child) }

  for id, person in people {
    for parent in person.born_to.list() { check_age(all[parent], all[id]) }
  }
}

fn check_age(parent: Record, child: Record) {
  parent_year = parent.born?.year() else return
  year = child.born?.year() else return
  if min_parent_age <= year - parent_year <= max_parent_age { return }

  fail child.mistake(
    "{child.label()}, born in {year}, must be born {min_parent_age} to {max_parent_age} years "
      + "after their parent {parent.label()}, born in {parent_year}"
  )
}

pub spec fn has_possible_marriages(all: [Record], child: Record) -> Bool {
  every parent in all {
    not (is_born_to(child, parent) and are_married(child, parent))
  }
}

pub fn check_marriages(all: [Record], people: [Person]) {
  proved require is_transcript(all, people)
  claim succeeds == every child in all { has_possible_marriages(all, child) }

  for id, person in people {
    for parent_id in person.born_to.list() {
      if not person.spouses.has(parent_id) { continue }
      (child, parent) = (all[id], all[parent_id])
      message = "{child.label()} can't be married to their parent {parent.label()}"
      lister = if child.spouses.has(parent.number) { child } else { parent }
      fail lister.mistake(message)
    }
  }
}

pub fn check_ancestry(all: [Record], people: [Person], line: Line) {
  ancestry = graph.Graph.of(people, (edit edges, person) => {
    for parent in person.parents(line).list() { edges.add(parent) }
  })

  _ = ancestry.reverse_toposort() catch cycle {
    record = all[Int(cycle.nodes[0])]
    fail record.mistake("{record.label()} is their own ancestor in the {line.name} line")
  }
}
