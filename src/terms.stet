// The editors' table, in which each row gives the term for a path such as "father > elder brother".
part proofs/terms

import csv
import unicode
import ./birth { Seniority }
import ./distance { Distance, is_at }
import ./sheet { Mistake }
import ./steps { Kin, Step }

// One step of a row. If it doesn't ask for an order or for an adoption, it accepts any. If it
// repeats, as `father+` does, it stands for one step or more.
pub data Pattern { kin: Kin, needs_adoption: Bool, seniority: Seniority?, repeats: Bool = false }

// Only a general row keeps its distance, since an exact row's steps settle that.
pub data Entry { line: Int, path: List<Pattern>, term: Text, distance: Distance? }

pub fn Entry.is_general(self) -> Bool { @distance is not none }

// The exact rows come first, and then the general ones. Each kind is in the file's order.
pub type Terms { pub readonly entries: List<Entry> }
  claim every entry in @entries { is_well_formed(entry) }
  claim every at, entry in @entries {
    entry.is_general() or every earlier in 0..at { not @entries[earlier].is_general() }
  }

// A row is general just if a step of it repeats.
pub spec fn is_well_formed(entry: Entry) -> Bool {
  entry.is_general() == (any pattern in entry.path { pattern.repeats })
    and (every pattern in entry.path { not pattern.repeats or pattern.kin is :father | :son })
    and repeats_no_kin_twice(entry.path)
}

spec fn repeats_no_kin_twice(row: [Pattern]) -> Bool {
  every at, pattern in row {
    every earlier in 0..at {
      not (pattern.repeats and row[earlier].repeats and row[earlier].kin == pattern.kin)
    }
  }
}

// `general_line` is the line of the row that gave the term, if that's a general row.
pub data Term { text: Text, general_line: Int? }

pub spec fn fits(entry: Entry, path: [Step]) -> Bool {
  has_steps(path, entry.path)
    and if entry.distance is some(distance) { is_at(path.sum(step => step.kin.rise), distance) }
}

// Whether the path has each of the row's steps in turn, and no others.
pub spec fn has_steps(path: [Step], row: [Pattern]) -> Bool {
  step = path.last() else return row.size == 0
  pattern = row.last() else return false
  before = path[..path.size - 1]
  fits_step(pattern, step)
    and (has_steps(before, row[..row.size - 1]) or (pattern.repeats and has_steps(before, row)))
}

// In particular, a row that says elder or younger never fits a step whose order is unknown.
pub spec fn fits_step(pattern: Pattern, step: Step) -> Bool {
  pattern.kin == step.kin
    and (step.is_adoptive or not pattern.needs_adoption)
    and (pattern.seniority is none or pattern.seniority == step.seniority)
}

// Whether `term` is that of the first entry that fits, or is none because no entry does.
pub spec fn is_term_for(terms: Terms, path: [Step], term: Term?) -> Bool {
  given = term else return every entry in terms.entries { not fits(entry, path) }
  any at, entry in terms.entries {
    entry.term == given.text
      and given.general_line == (if entry.is_general() { entry.line } else { none })
      and fits(entry, path)
      and every before in 0..at { not fits(terms.entries[before], path) }
  }
}

pub fn Terms.term_for(self, path: [Step]) -> Term? {
  claim is_term_for(self, path, result)

  generations = path.sum(step => step.kin.rise)
  at = try @entries.find_where(entry => entry.accepts(path, generations))
  entry = @entries[at]
  Term { text: entry.term, general_line: if entry.is_general() { entry.line } else { none } }
}

fn Entry.accepts(self, path: [Step], generations: Int) -> Bool {
  proved require is_well_formed(self) and generations == path.sum(step => step.kin.rise)
  claim result == fits(self, path) by { exact_row_has_a_step_for_each(path, @path) }

  could_fit = match @distance {
    some(distance) => distance.includes(generations)
    none => @path.size == path.size
  }

  could_fit and spells_out(path, @path)
}

fn spells_out(path: [Step], row: [Pattern]) -> Bool {
  proved require repeats_no_kin_twice(row)
  claim result == has_steps(path, row)

  var end = path.size
  for at, pattern in reverse row {
    // What's left of the path has to match what's left of the row.
    invariant 0 <= end <= path.size and has_steps(path, row) == has_steps(path[..end], row[..at])

    // No other step repeats this kin, so this one takes all that the earlier ones leave over.
    times = if pattern.repeats {
      path[..end].count(step => step.kin == pattern.kin)
        - row[..at].count(earlier => earlier.kin == pattern.kin)
    } else {
      1
    }

    proof last_step_takes(path[..end], row[..at], pattern, times)
    if times < 1 or times > end { return false }
    for step in path[end - times..end] {
      if not pattern.accepts(step.kin, step.is_adoptive, step.seniority) { return false }
    }

    end -= times
  }

  end == 0
}

fn Pattern.accepts(self, kin: Kin, is_adoptive: Bool, order: Seniority?) -> Bool {
  @kin == kin
    and (is_adoptive or not @needs_adoption)
    and (@seniority is none or @seniority == order)
}

data Row { path: Text, term: Text, distance: Text? }

Row is csv.Csv

// Refuses a row that could never be used, since that's surely not what the editors meant.
pub fn Terms.parse(text: Str) -> Terms {
  var exact = List<Entry>(), general = List<Entry>()
  for (line, row) in sheet.rows<Row>(text, optional: ["distance"]) {
    entry = entry_of(line, row)
    edit rivals = if entry.is_general() { general } else { exact }
    if rivals.first_where(rival => rival.hides(entry)) is some(earlier) {
      fail Mistake { line, message: "this row is never used, since line {earlier.line} covers it" }
    }

    rivals.push(entry)
  }

  Terms { entries: exact + general }
}

fn entry_of(line: Int, row: Row) -> Entry {
  claim if succeeds { is_well_formed(result) }

  if row.term.is_empty() { fail Mistake { line, message: "the term is missing" } }
  path = row.path.split('>').map(step => parse_pattern(step) else fail Mistake {
    line,
    message: "\"{unicode.trim(step)}\" "
      + if step.contains("+") {
        "can't repeat, so write just father+ or son+, with no other word"
      } else {
        "isn't a step such as wife, elder brother or adoptive son"
      },
  })

  distance = row.distance.map(cell => Distance.parse(cell) else fail Mistake {
    line,
    message: "distance must be same, or like 2 above, 1 below or 5+ above, with a number from 1 "
      + "to 999",
  })

  repeated = path.filter(pattern => pattern.repeats).map(pattern => pattern.kin)
  if repeated is not [] | [_] | [:father, :son] {
    fail Mistake { line, message: "a row may have father+ once and son+ once, in that order" }
  }

  is_general = not repeated.is_empty()
  if is_general and distance is none {
    fail Mistake {
      line,
      message: "a row with father+ or son+ needs a distance, such as same, 1 below or 5+ above, in "
        + "a column named distance",
    }
  }

  if not is_general and why_impossible(path) is some(message) { fail Mistake { line, message } }
  if distance is some(wanted) and why_impossible_at(path, wanted) is some(message) {
    fail Mistake { line, message }
  }

  Entry { line, path, term: row.term, distance: if is_general { distance } else { none } }
}

// Reads "[elder | younger] [adoptive] KIN", "father+" or "son+".
fn parse_pattern(text: Str) -> Pattern? {
  var words = unicode.words(text)
  if words is ["father+" | "son+"] {
    kin = try Kin.from_name(words[0].trim_suffix("+"))
    return Pattern { kin, needs_adoption: false, seniority: none, repeats: true }
  }

  kin = try Kin.from_name(try words.pop())
  needs_adoption = words.last() == "adoptive"
  if needs_adoption { _ = words.pop() }

  match words {
    [] => Pattern { kin, needs_adoption, seniority: none }
    [order] => Pattern { kin, needs_adoption, seniority: try Seniority.from_name(order) }
    else => none
  }
}

// Returns none if any spelling of the row at this distance is an acceptable exact row.
fn why_impossible_at(row: [Pattern], distance: Distance) -> Text? {
  // More fathers or fewer sons can only leave more people to be older or younger than. So each
  // count of fathers is tried with the fewest sons. Beyond these, a father would only add a son.
  most_fathers = if repeats(row, :father) { distance.nearest.abs() + row.size } else { 0 }
  least_rise = row.sum(pattern => pattern.kin.rise)
  var problem = "these steps never end at that distance, so change one of the two"
  for extra_fathers in 0..=most_fathers {
    rise = least_rise + extra_fathers
    needs_sons = repeats(row, :son) and not distance.includes(rise)
    extra_sons = if needs_sons { max(rise - distance.nearest, 0) } else { 0 }
    if distance.includes(rise - extra_sons) {
      reason = try why_impossible(spelled_out(row, extra_fathers, extra_sons))
      problem = "this row can never fit at its distance: {reason}"
    }
  }

  problem
}

fn repeats(row: [Pattern], kin: Kin) -> Bool {
  row.any(pattern => pattern.repeats and pattern.kin == kin)
}

fn spelled_out(row: [Pattern], extra_fathers: Int, extra_sons: Int) -> List<Pattern> {
  row.flat_map(pattern => {
    extra = if pattern.kin is :father { extra_fathers } else { extra_sons }
    List.filled(if pattern.repeats { 1 + extra } else { 1 }, Pattern { ..pattern, repeats: false })
  })
}

fn why_impossible(path: [Pattern]) -> Text? {
  // This counts the generations that the path has gone up, and not yet come back down.
  var height = 0
  for at, pattern in path {
    is_child = pattern.kin is :son | :daughter
    has_peer = pattern.kin is :brother | :sister or (is_child and height > 0)
    if pattern.seniority is not none and not has_peer {
      return "only a sibling, or a child on the way back down, can be elder or younger"
    }

    if pattern.needs_adoption and pattern.kin is :husband | :wife {
      return "a spouse can't be adoptive"
    }

    if is_child and at > 0 and path[at - 1].kin is :father {
      return "write brother or sister for a father's child"
    }

    height = max(height + pattern.kin.rise, 0)
  }

  none
}

fn Entry.hides(self, later: Entry) -> Bool {
  if @distance is some(wide) and later.distance is some(narrow) and not wide.covers(narrow) {
    return false
  }

  @path.size == later.path.size and every at, pattern in @path {
    other = later.path[at]
    pattern.repeats == other.repeats
      and pattern.accepts(other.kin, other.needs_adoption, other.seniority)
  }
}
