// Says why a row of the table is refused, once its cells have been read. Each function returns the
// message for the editors, or none if it finds nothing wrong.
import ./distance { Distance }
import ./steps { Kin }
import ./terms { Entry, Pattern }

// What's wrong with the row, whatever else the table has.
pub fn why_unusable(path: [Pattern], distance: Distance?) -> Text? {
  repeated = path.filter(pattern => pattern.repeats).map(pattern => pattern.kin)
  if repeated is not [] | [_] | [:father, :son] {
    return "a row may have father+ once and son+ once, in that order"
  }

  is_general = not repeated.is_empty()
  if is_general and distance is none {
    return "a row with father+ or son+ needs a distance, such as same, 1 below or 5+ above, in a "
      + "column named distance"
  }

  if not is_general and why_impossible(path) is some(message) { return message }
  if distance is some(wanted) { why_impossible_at(path, wanted) } else { none }
}

// Returns none if these steps, of which none repeats, make an acceptable exact row.
fn why_impossible(path: [Pattern]) -> Text? {
  // The path has gone up from this many people, and hasn't yet come back to their generations.
  var left_below = 0
  for at, pattern in path {
    is_child = pattern.kin is :son | :daughter
    has_peer = pattern.kin is :brother | :sister or (is_child and left_below > 0)
    if pattern.seniority is not none and not has_peer {
      return "only a sibling, or a child on the way back down, can be elder or younger"
    }

    if pattern.needs_adoption and pattern.kin is :husband | :wife {
      return "a spouse can't be adoptive"
    }

    if is_child and at > 0 and path[at - 1].kin is :father {
      return "write brother or sister for a father's child"
    }

    left_below = max(left_below + pattern.kin.rise, 0)
  }

  none
}

// Returns none if any spelling of the row at this distance is an acceptable exact row.
fn why_impossible_at(row: [Pattern], distance: Distance) -> Text? {
  // More fathers or fewer sons can only leave more people to be older or younger than. So each
  // count of fathers is tried with the fewest sons. Beyond these, a father would only add a son.
  most_fathers = if repeats(row, :father) { distance.nearest.abs() + row.size } else { 0 }
  least_rise = row.sum(pattern => pattern.kin.rise)
  var problem = "these steps never end at that distance, so change one of the two"
  for extra_fathers in 0..=most_fathers {
    rise = least_rise + extra_fathers
    needs_sons = repeats(row, :son) and not distance.includes(rise)
    extra_sons = if needs_sons { max(rise - distance.nearest, 0) } else { 0 }
    if not distance.includes(rise - extra_sons) { continue }

    match why_impossible(spelled_out(row, extra_fathers, extra_sons)) {
      none => return none  // One acceptable spelling is enough.
      some(reason) => problem = "this row can never fit at its distance: {reason}"
    }
  }

  problem
}

fn repeats(row: [Pattern], kin: Kin) -> Bool {
  row.any(pattern => pattern.repeats and pattern.kin == kin)
}

fn spelled_out(row: [Pattern], extra_fathers: Int, extra_sons: Int) -> List<Pattern> {
  row.flat_map(pattern => {
    extra = if pattern.kin is :father { extra_fathers } else { extra_sons }
    List.filled(if pattern.repeats { 1 + extra } else { 1 }, Pattern { ..pattern, repeats: false })
  })
}

// `rivals` are the earlier rows of the same kind, exact or general.
pub fn why_hidden(entry: Entry, rivals: [Entry]) -> Text? {
  rivals
    .first_where(rival => hides(rival, entry))
    .map(rival => "this row is never used, since line {rival.line} covers it")
}

fn hides(earlier: Entry, later: Entry) -> Bool {
  if earlier.distance is some(wide) and later.distance is some(narrow) and not wide.covers(narrow) {
    return false
  }

  earlier.path.size == later.path.size and every at, pattern in earlier.path {
    other = later.path[at]
    pattern.accepts(other.kin, other.needs_adoption, other.seniority)
      and pattern.repeats == other.repeats
  }
}
