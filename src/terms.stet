// The editors' table, in which each row gives the term for a path such as "father > elder brother".
import csv
import unicode
import ./birth { Seniority }
import ./distance { Distance }
import ./sheet { Mistake }
import ./steps { Kin, Step }

// One step of a row. If it doesn't ask for an order or for an adoption, it accepts any.
pub data Pattern { kin: Kin, needs_adoption: Bool, seniority: Seniority? }

pub data Entry { line: Int, path: List<Pattern>, term: Text }

pub type Terms { pub readonly entries: List<Entry> }

// In particular, a row that says elder or younger never fits a step whose order is unknown.
pub spec fn fits(entry: Entry, path: [Step]) -> Bool {
  entry.path.size == path.size and every at, pattern in entry.path {
    pattern.kin == path[at].kin
      and (path[at].is_adoptive or not pattern.needs_adoption)
      and (pattern.seniority is none or pattern.seniority == path[at].seniority)
  }
}

// Whether `term` is that of the first row that fits, or is none because no row does.
pub spec fn is_term_for(terms: Terms, path: [Step], term: Text?) -> Bool {
  given = term else return every entry in terms.entries { not fits(entry, path) }
  any at, entry in terms.entries {
    entry.term == given
      and fits(entry, path)
      and every before in 0..at { not fits(terms.entries[before], path) }
  }
}

pub fn Terms.term_for(self, path: [Step]) -> Text? {
  claim is_term_for(self, path, result)

  at = try @entries.find_where(entry => entry.accepts(path))
  @entries[at].term
}

fn Entry.accepts(self, path: [Step]) -> Bool {
  claim result == fits(self, path)

  if @path.size != path.size { return false }
  for at, pattern in @path {
    if not pattern.accepts(path[at].kin, path[at].is_adoptive, path[at].seniority) { return false }
  }

  true
}

fn Pattern.accepts(self, kin: Kin, is_adoptive: Bool, order: Seniority?) -> Bool {
  @kin == kin
    and (is_adoptive or not @needs_adoption)
    and (@seniority is none or @seniority == order)
}

data Row { path: Text, term: Text, distance: Text? }

Row is csv.Csv

// Refuses a row that could never be used, since that's surely not what the editors meant.
pub fn Terms.parse(text: Str) -> Terms {
  var entries = List<Entry>()
  for (line, row) in sheet.rows<Row>(text, optional: ["distance"]) {
    if row.term.is_empty() { fail Mistake { line, message: "the term is missing" } }
    path = row.path.split('>').map(step => parse_pattern(step) else fail Mistake {
      line,
      message: "\"{unicode.trim(step)}\" isn't a step such as wife, elder brother or adoptive son",
    })

    distance = row.distance.map(cell => Distance.parse(cell) else fail Mistake {
      line,
      message: "distance must be same, or like 2 above, 1 below or 5+ above, with a number from 1 "
        + "to 999",
    })

    if why_impossible(path) is some(message) { fail Mistake { line, message } }
    if distance is some(wanted) and not wanted.includes(rise(path)) {
      fail Mistake {
        line,
        message: "these steps never end at that distance, so change one of the two",
      }
    }

    if entries.first_where(entry => entry.hides(path)) is some(earlier) {
      fail Mistake { line, message: "this row is never used, since line {earlier.line} covers it" }
    }

    entries.push(Entry { line, path, term: row.term })
  }

  Terms { entries }
}

// Reads "[elder | younger] [adoptive] KIN".
fn parse_pattern(text: Str) -> Pattern? {
  var words = unicode.words(text)
  kin = try Kin.from_name(try words.pop())
  needs_adoption = words.last() == "adoptive"
  if needs_adoption { _ = words.pop() }

  match words {
    [] => Pattern { kin, needs_adoption, seniority: none }
    [order] => Pattern { kin, needs_adoption, seniority: try Seniority.from_name(order) }
    else => none
  }
}

fn rise(path: [Pattern]) -> Int { path.sum(pattern => pattern.kin.rise) }

fn why_impossible(path: [Pattern]) -> Str? {
  // This counts the generations that the path has gone up, and not yet come back down.
  var height = 0
  for at, pattern in path {
    is_child = pattern.kin is :son | :daughter
    has_peer = pattern.kin is :brother | :sister or (is_child and height > 0)
    if pattern.seniority is not none and not has_peer {
      return "only a sibling, or a child on the way back down, can be elder or younger"
    }

    if pattern.needs_adoption and pattern.kin is :husband | :wife {
      return "a spouse can't be adoptive"
    }

    if is_child and at > 0 and path[at - 1].kin is :father {
      return "write brother or sister for a father's child"
    }

    height = max(height + pattern.kin.rise, 0)
  }

  none
}

fn Entry.hides(self, later: [Pattern]) -> Bool {
  @path.size == later.size and every at, pattern in @path {
    pattern.accepts(later[at].kin, later[at].needs_adoption, later[at].seniority)
  }
}
