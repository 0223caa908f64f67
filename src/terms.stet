// The editors' table, in which each row gives the term for a path such as "father > elder brother".
// This finds the row that fits a path. table_reader.stet reads the rows from their file.
part proofs/terms

import ./birth { Seniority }
import ./distance { Distance, is_at }
import ./steps { Kin, Step }

// One step of a row. If it doesn't ask for an order or for an adoption, it accepts any. If it
// repeats, as `father+` does, it stands for one step or more.
pub data Pattern { kin: Kin, needs_adoption: Bool, seniority: Seniority?, repeats: Bool = false }

// Only a general row keeps its distance, since an exact row's steps settle that.
pub data Entry { line: Int, path: List<Pattern>, term: Text, distance: Distance? }

pub fn Entry.is_general(self) -> Bool { @distance is not none }

// The exact rows come first, and then the general ones. Each kind is in the file's order.
pub type Terms { pub readonly entries: List<Entry> }
  claim every entry in @entries { is_well_formed(entry) }
  claim every at, entry in @entries {
    entry.is_general() or every earlier in 0..at { not @entries[earlier].is_general() }
  }

pub fn Terms.new(take exact: List<Entry>, take general: List<Entry>) -> Terms {
  proved require every entry in exact { is_well_formed(entry) and not entry.is_general() }
  proved require every entry in general { is_well_formed(entry) and entry.is_general() }

  Terms { entries: exact + general }
}

// A row is general just if a step of it repeats.
pub spec fn is_well_formed(entry: Entry) -> Bool {
  entry.is_general() == (any pattern in entry.path { pattern.repeats })
    and (every pattern in entry.path { not pattern.repeats or pattern.kin is :father | :son })
    and repeats_no_kin_twice(entry.path)
}

spec fn repeats_no_kin_twice(row: [Pattern]) -> Bool {
  every at, pattern in row {
    every earlier in 0..at {
      not (pattern.repeats and row[earlier].repeats and row[earlier].kin == pattern.kin)
    }
  }
}

// `general_line` is the line of the row that gave the term, if that's a general row.
pub data Term { text: Text, general_line: Int? }

pub spec fn fits(entry: Entry, path: [Step]) -> Bool {
  has_steps(path, entry.path)
    and if entry.distance is some(distance) { is_at(path.sum(step => step.kin.rise), distance) }
}

// Whether the path has each of the row's steps in turn, and no others.
pub spec fn has_steps(path: [Step], row: [Pattern]) -> Bool {
  step = path.last() else return row.size == 0
  pattern = row.last() else return false
  before = path[..path.size - 1]
  fits_step(pattern, step)
    and (has_steps(before, row[..row.size - 1]) or (pattern.repeats and has_steps(before, row)))
}

// In particular, a row that says elder or younger never fits a step whose order is unknown.
pub spec fn fits_step(pattern: Pattern, step: Step) -> Bool {
  pattern.kin == step.kin
    and (step.is_adoptive or not pattern.needs_adoption)
    and (pattern.seniority is none or pattern.seniority == step.seniority)
}

// Whether `term` is that of the first entry that fits, or is none because no entry does.
pub spec fn is_term_for(terms: Terms, path: [Step], term: Term?) -> Bool {
  given = term else return every entry in terms.entries { not fits(entry, path) }
  any at, entry in terms.entries {
    entry.term == given.text
      and given.general_line == (if entry.is_general() { entry.line } else { none })
      and fits(entry, path)
      and every before in 0..at { not fits(terms.entries[before], path) }
  }
}

pub fn Terms.term_for(self, path: [Step]) -> Term? {
  claim is_term_for(self, path, result)

  generations = path.sum(step => step.kin.rise)
  at = try @entries.find_where(entry => entry.accepts(path, generations))
  entry = @entries[at]
  Term { text: entry.term, general_line: if entry.is_general() { entry.line } else { none } }
}

fn Entry.accepts(self, path: [Step], generations: Int) -> Bool {
  proved require is_well_formed(self) and generations == path.sum(step => step.kin.rise)
  claim result == fits(self, path) by { exact_row_has_a_step_for_each(path, @path) }

  could_fit = match @distance {
    some(distance) => distance.includes(generations)
    none => @path.size == path.size
  }

  could_fit and spells_out(path, @path)
}

fn spells_out(path: [Step], row: [Pattern]) -> Bool {
  proved require repeats_no_kin_twice(row)
  claim result == has_steps(path, row)

  var end = path.size
  for at, pattern in reverse row {
    // What's left of the path has to match what's left of the row.
    invariant 0 <= end <= path.size and has_steps(path, row) == has_steps(path[..end], row[..at])

    // No other step repeats this kin, so this one takes all that the earlier ones leave over.
    times = if pattern.repeats {
      path[..end].count(step => step.kin == pattern.kin)
        - row[..at].count(earlier => earlier.kin == pattern.kin)
    } else {
      1
    }

    proof last_step_takes(path[..end], row[..at], pattern, times)
    if times < 1 or times > end { return false }
    for step in path[end - times..end] {
      if not pattern.accepts(step.kin, step.is_adoptive, step.seniority) { return false }
    }

    end -= times
  }

  end == 0
}

pub fn Pattern.accepts(self, kin: Kin, is_adoptive: Bool, order: Seniority?) -> Bool {
  @kin == kin
    and (is_adoptive or not @needs_adoption)
    and (@seniority is none or @seniority == order)
}
