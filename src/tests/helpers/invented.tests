// Invents small, tangled clans for tests. The true facts are kept, and the file hides some of them.
import random
import ./samples { clan_file }

// People are listed in their true order of birth, and refer to each other by position.
pub data Invented {
  is_male: Bool,
  father: Int?,
  mother: Int?,
  adoptive_father: Int?,
  adoptive_mother: Int?,
  spouses: List<Int>,
  birth_month: Int,  // This is the true one, counted from the start of 1900.
  born: Text,
  rank: Int?,
}

// One person is born every five months, so that neighbors often share a year. But nobody is born
// until their birth parents are ten.
fn next_birth_month(earlier: [Invented], parents: [Int?]) -> Int {
  var month = earlier.last().map(person => person.birth_month + 5) else 0
  for parent in parents {
    if parent is some(at) { month = max(month, earlier[at].birth_month + 120) }
  }

  month
}

fn date(edit rng: random.Rng, birth_month: Int) -> Text {
  year = 1900 + birth_month / 12
  month = 1 + birth_month % 12
  if year > 2000 { return "" }  // A parent could be over 100.
  ["", "{year}", "{year}-{month}", "{year}-{month}-15"][rng.below(4)]
}

// What a shape of clan draws for each person.
data Draw {
  is_male: Bool,
  father: Int?,
  mother: Int?,
  adoptive_father: Int?,
  adoptive_mother: Int?,
  spouses: List<Int?>,
}

// Makes the next person to be born. Nobody marries a birth parent, but any other marriage stands.
fn newborn(edit rng: random.Rng, earlier: [Invented], draw: Draw) -> Invented {
  Draw { is_male, father, mother, adoptive_father, adoptive_mother, spouses } = draw
  birth_month = next_birth_month(earlier, [father, mother])
  elders = earlier.count(other => other.father == father and other.is_male == is_male)
  Invented {
    is_male,
    father,
    mother,
    adoptive_father,
    adoptive_mother,
    spouses: spouses.filter_map(id => if id == father or id == mother { none } else { id }),
    birth_month,
    born: date(edit rng, birth_month),
    rank: if rng.below(2) == 0 { elders + 1 } else { none },
  }
}

// Any earlier person of the right sex may be a parent or a spouse.
fn scattered(edit rng: random.Rng, earlier: [Invented]) -> Draw {
  is_male = rng.below(5) < 3
  Draw {
    is_male,
    father: someone(edit rng, earlier, true, 70),
    mother: someone(edit rng, earlier, false, 55),
    adoptive_father: someone(edit rng, earlier, true, 15),
    adoptive_mother: someone(edit rng, earlier, false, 10),
    spouses: [
      someone(edit rng, earlier, not is_male, 35),
      someone(edit rng, earlier, not is_male, 10),
    ],
  }
}

fn someone(edit rng: random.Rng, earlier: [Invented], is_male: Bool, percent: Int) -> Int? {
  if rng.below(100) >= percent { return none }
  candidates = List.filled_by(earlier.size, at => at).filter(at => earlier[at].is_male == is_male)
  rng.choice(candidates)
}

// Each generation has two men and two women, who nearly all have parents in the one before. So more
// routes tie than in a scattered clan.
fn intermarried(edit rng: random.Rng, position: Int) -> Draw {
  is_male = position % 4 < 2
  elders_start = position / 4 * 4 - 4

  // A man may marry into the generation before his, so that routes can tie at different distances.
  spouses_start = elders_start + if is_male { 2 } else { 4 }
  Draw {
    is_male,
    father: one_of_two(edit rng, elders_start, 80),
    mother: one_of_two(edit rng, elders_start + 2, 80),
    adoptive_father: one_of_two(edit rng, elders_start, 15),
    adoptive_mother: one_of_two(edit rng, elders_start + 2, 10),
    spouses: [one_of_two(edit rng, spouses_start, 40)],
  }
}

fn one_of_two(edit rng: random.Rng, first: Int, percent: Int) -> Int? {
  if first < 0 or rng.below(100) >= percent { none } else { first + rng.below(2) }
}

pub type Shape = scattered | intermarried

pub fn invent(shape: Shape, seed: u64, size: Int) -> List<Invented> {
  var rng = random.new(seed), people = List<Invented>()
  for position in 0..size {
    draw = match shape {
      :scattered => scattered(edit rng, people)
      :intermarried => intermarried(edit rng, position)
    }

    people.push(newborn(edit rng, people, draw))
  }

  people
}

// Writes the clan's file, with the record number `numbers[position]` for each person. The rows are
// in the order of their numbers, and each person's name is their position.
pub fn file_of(people: [Invented], numbers: [Int]) -> Text {
  var rows = List<(Int, Text)>()
  for at, person in people {
    parents = [person.father, person.mother, person.adoptive_father, person.adoptive_mother]
      .map(parent => parent.map(id => "{numbers[id]}") else "")
      .join(",")
    spouses = person.spouses.map(id => "{numbers[id]}").join(" ")
    sex = if person.is_male { "M" } else { "F" }
    rank = person.rank.map(rank => "{rank}") else ""
    rows.push((numbers[at], "{numbers[at]},{at},{sex},1,{person.born},{rank},{parents},{spouses}"))
  }

  rows.sort()
  clan_file(rows.map(row => row.1[..]))
}
