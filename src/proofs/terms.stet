// Why counting a path's fathers and sons finds the one way that a row could be spelled out as it,
// and why nothing but a step's words decides which rows it fits.
part of terms

proof fn exact_row_has_a_step_for_each(path: [Step], row: [Pattern]) {
  claim if has_steps(path, row) and (every pattern in row { not pattern.repeats }) {
    path.size == row.size
  }

  if path.size > 0 and row.size > 0 {
    exact_row_has_a_step_for_each(path[..path.size - 1], row[..row.size - 1])
  }
}

spec fn left_over(path: [Step], row: [Pattern], kin: Kin) -> Int {
  path.count(step => step.kin == kin) - row.count(pattern => pattern.kin == kin)
}

proof fn only_a_repeat_leaves_steps_over(path: [Step], row: [Pattern], kin: Kin) {
  require every pattern in row { not (pattern.repeats and pattern.kin == kin) }
  claim if has_steps(path, row) { left_over(path, row, kin) == 0 }

  if path.size > 0 and row.size > 0 {
    only_a_repeat_leaves_steps_over(path[..path.size - 1], row[..row.size - 1], kin)
    only_a_repeat_leaves_steps_over(path[..path.size - 1], row, kin)
  }
}

proof fn last_step_takes(path: [Step], row: [Pattern], last: Pattern, times: Int) {
  require times == if last.repeats { left_over(path, row, last.kin) } else { 1 }
  require if last.repeats {
    every pattern in row { not (pattern.repeats and pattern.kin == last.kin) }
  }

  claim has_steps(path, row + [last])
    == (1 <= times <= path.size
      and (every at in path.size - times..path.size { fits_step(last, path[at]) })
      and has_steps(path[..path.size - times], row))

  if last.repeats and path.size > 0 {
    before = path[..path.size - 1]
    only_a_repeat_leaves_steps_over(before, row, last.kin)
    last_step_takes(before, row, last, left_over(before, row, last.kin))
  }
}

// Whether the two steps agree in all that a row of the table can ask about.
pub spec fn reads_the_same(a: Step, b: Step) -> Bool {
  a.kin == b.kin and a.is_adoptive == b.is_adoptive and a.seniority == b.seniority
}

pub proof fn like_paths_fit_same_rows(a: [Step], b: [Step], entry: Entry) {
  require b.size == a.size and every at in 0..a.size { reads_the_same(a[at], b[at]) }
  claim fits(entry, a) == fits(entry, b)

  like_paths_have_same_steps(a, b, entry.path)
}

proof fn like_paths_have_same_steps(a: [Step], b: [Step], row: [Pattern]) {
  require b.size == a.size and every at in 0..a.size { reads_the_same(a[at], b[at]) }
  claim has_steps(a, row) == has_steps(b, row)
  claim a.sum(step => step.kin.rise) == b.sum(step => step.kin.rise)

  if a.size > 0 {
    end = a.size - 1
    like_paths_have_same_steps(a[..end], b[..end], row)
    if row.size > 0 {
      like_paths_have_same_steps(a[..end], b[..end], row[..row.size - 1])
    }
  }
}
