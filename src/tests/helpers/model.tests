// A slow, plain version of the tracing and the table, written from README.md. It shares no code
// with the program.
import ../../clan { Line }
import ./invented { Invented }

// Each move is 'u' for up to a parent, 'd' for down to a child, or 'm' for a marriage.
data Walk { people: List<Int>, moves: Text }

fn parents(person: Invented, line: Line) -> List<Int?> {
  is_adopted = person.adoptive_father is not none or person.adoptive_mother is not none
  if line is :adoptive and is_adopted {
    [person.adoptive_father, person.adoptive_mother]
  } else {
    [person.father, person.mother]
  }
}

// Adds every walk that begins with `walk` and visits nobody twice.
fn explore(clan: [Invented], line: Line, walk: Walk, edit found: List<Walk>) {
  here = walk.people[walk.moves.size]
  for next, person in clan {
    if walk.people.has(next) { continue }
    for (move, is_possible) in [
      ("u", parents(clan[here], line).has(next)),
      ("d", parents(person, line).has(here)),
      ("m", person.spouses.has(here) or clan[here].spouses.has(next)),
    ] {
      if not is_possible { continue }
      longer = Walk { people: walk.people + [next], moves: walk.moves + move }
      found.push(longer)
      explore(clan, line, longer, edit found)
    }
  }
}

fn is_descent(walk: Walk) -> Bool {
  not walk.moves.contains("m") and not walk.moves.contains("du")
}

fn remoteness(clan: [Invented], walk: Walk) -> (Int, Int) {
  var mothers = 0
  for at, move in walk.moves.bytes {
    if move == 'u' and not clan[walk.people[at + 1]].is_male { mothers += 1 }
    if move == 'd' and not clan[walk.people[at]].is_male { mothers += 1 }
  }

  (walk.moves.size, mothers)
}

fn closest(clan: [Invented], walks: [Walk]) -> List<Walk> {
  best = walks.map(walk => remoteness(clan, walk)).min()
  walks.filter(walk => remoteness(clan, walk) == best)
}

fn is_known_older(a: Invented, b: Invented) -> Bool {
  if a.father is not none and a.father == b.father and a.is_male == b.is_male {
    if a.rank == 1 or b.rank == 1 { return b.rank != 1 }
    if a.rank is some(first) and b.rank is some(second) { return first < second }
  }

  a_parts = a.born.split('-').filter_map(part => part.to_int())
  b_parts = b.born.split('-').filter_map(part => part.to_int())
  known = min(a_parts.size, b_parts.size)
  a_parts[..known] < b_parts[..known]
}

fn level(walk: Walk, at: Int) -> Int { walk.moves[..at].count("u") - walk.moves[..at].count("d") }

// Whether the move that arrives at `at` is between an adoptive parent and child.
fn crosses_adoption(clan: [Invented], walk: Walk, at: Int) -> Bool {
  (from, to) = (walk.people[at - 1], walk.people[at])
  (walk.moves[at - 1] == 'u' and not parents(clan[from], :birth).has(to))
    or (walk.moves[at - 1] == 'd' and not parents(clan[to], :birth).has(from))
}

fn peer_of(walk: Walk, at: Int) -> Int? {
  for earlier in reverse 0..at {
    if level(walk, earlier) == level(walk, at) { return walk.people[earlier] }
  }

  none
}

fn order_word(person: Invented, peer: Invented) -> Text? {
  if is_known_older(person, peer) { return "elder" }
  if is_known_older(peer, person) { "younger" } else { none }
}

pub fn is_fatherless(person: Invented, line: Line) -> Bool { parents(person, line)[0] is none }

// Whether the walk passes through this parent from one brother or sister to another.
fn joins_siblings(clan: [Invented], line: Line, walk: Walk, at: Int) -> Bool {
  at > 0
    and walk.moves[at - 1..].starts_with("ud")
    and (clan[walk.people[at]].is_male
      or [at - 1, at + 1].all(child => is_fatherless(clan[walk.people[child]], line)))
}

pub data PlainStep { kin: Text, is_adoptive: Bool, person: Int, peer: Int?, order: Text? }

fn describe(clan: [Invented], line: Line, walk: Walk) -> List<PlainStep> {
  var steps = List<PlainStep>()
  for at in 1..walk.people.size {
    if joins_siblings(clan, line, walk, at) { continue }
    move = walk.moves[at - 1]
    is_sibling = joins_siblings(clan, line, walk, at - 1)
    (man, woman) = match move {
      'u' => ("father", "mother")
      'd' if is_sibling => ("brother", "sister")
      'd' => ("son", "daughter")
      else => ("husband", "wife")
    }

    person = walk.people[at]
    peer = if move == 'd' { peer_of(walk, at) } else { none }
    steps.push(PlainStep {
      kin: if clan[person].is_male { man } else { woman },
      is_adoptive: crosses_adoption(clan, walk, at)
        or (is_sibling and crosses_adoption(clan, walk, at - 1)),
      person,
      peer,
      order: if peer is some(other) { order_word(clan[person], clan[other]) } else { none },
    })
  }

  steps
}

// `people` has everyone along the path, after the speaker.
pub data Traced { people: List<Int>, steps: List<PlainStep>, generations: Int, is_descent: Bool }

// For each relative, returns the closest paths from the speaker.
pub fn paths_from(clan: [Invented], line: Line, speaker: Int) -> List<List<Traced>> {
  var all = List<Walk>()
  explore(clan, line, Walk { people: [speaker], moves: "" }, edit all)
  List.filled_by(clan.size, relative => {
    walks = all.filter(walk => walk.people.last() == relative)
    descent = closest(clan, walks.filter(is_descent))
    marriage = closest(clan, walks.filter(walk => not is_descent(walk)))
      .filter(walk => descent.all(other => walk.moves.size <= other.moves.size))
    (descent + marriage).map(walk => Traced {
      people: copy walk.people[1..],
      steps: describe(clan, line, walk),
      generations: level(walk, walk.moves.size),
      is_descent: is_descent(walk),
    })
  })
}

// A row of the table, as it's written.
pub data PlainRow { path: Text, term: Text, distance: Text }

pub fn PlainRow.is_general(self) -> Bool { @path.contains("+") }

// The exact paths that the row can be spelled out as, with up to `most` of each repeated step.
pub fn PlainRow.spellings(self, most: Int) -> List<Text> {
  var found = Set<Text>()
  for fathers in 0..most {
    for sons in 0..most {
      found.add(
        @path
          .replace("father+", "father > ".repeat(fathers) + "father")
          .replace("son+", "son > ".repeat(sons) + "son")
      )
    }
  }

  found.keys()
}

// Every way to write a distance that's true of someone this many generations above.
fn true_distances(generations: Int) -> List<Text> {
  if generations == 0 { return ["", "same"] }
  side = if generations > 0 { "above" } else { "below" }
  ["", "{generations.abs()} {side}"] + List.filled_by(generations.abs(), at => "{at + 1}+ {side}")
}

fn is_spelling_of(exact: Str, path: Traced) -> Bool {
  steps = exact.split_text(" > ").list()
  steps.size == path.steps.size and every at, step in path.steps {
    steps[at].words().all(
      word => word == step.kin or word == step.order or (word == "adoptive" and step.is_adoptive)
    )
  }
}

// Returns the position of the row that names the path.
pub fn row_for(rows: [PlainRow], path: Traced) -> Int? {
  fitting = rows.map(
    row => true_distances(path.generations).has(row.distance)
      and row.spellings(path.steps.size).any(exact => is_spelling_of(exact, path))
  )
  positions = List.filled_by(rows.size, at => at).filter(at => fitting[at])
  positions.first_where(at => not rows[at].is_general()) else positions.first()
}

// A person's sons or daughters in a line, in their true order of birth.
pub fn children_of(clan: [Invented], line: Line, parent: Int, is_male: Bool) -> List<Int> {
  List
    .filled_by(clan.size, at => at)
    .filter(at => clan[at].is_male == is_male and parents(clan[at], line).has(parent))
}

// Whether the records show that each of these people is older than the next.
pub fn is_known_order(clan: [Invented], people: [Int]) -> Bool {
  every at in 1..people.size { is_known_older(clan[people[at - 1]], clan[people[at]]) }
}
