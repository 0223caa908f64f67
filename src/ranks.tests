// Which ranks are refused: first by example, and then against a search of every way to fill them
// in.
import random
import server/scenarios { run_command, write_file }
import ./tests/helpers/commands { expect_clan_refused, refused, with_book }
import ./tests/helpers/complaints { clan_complaint }
import ./tests/helpers/samples { clan_text }

const father = "1,父,M,1,,,,,,,"

test "two sons can't share a rank, but a son and a daughter can" {
  expect clan_complaint([father, "2,甲,M,2,,1,1,,,,", "3,乙,M,2,,1,1,,,,"])
    == "4: 乙 #3 has the same rank as 甲 #2"
  expect clan_complaint([father, "2,甲,M,2,,1,1,,,,", "3,乙,F,2,,1,1,,,,"]) == "accepted"
}

test "ranks have to agree with dates, even past a brother whose date is vague or missing" {
  middle = each("3,乙,M,2,,2,1,,,,", "3,乙,M,2,1900,2,1,,,,")
  expect clan_complaint([father, "4,丙,M,2,1900-02,3,1,,,,", middle, "2,甲,M,2,1900-11,1,1,,,,"])
    == "3: 丙 #4 is ranked after 甲 #2, but was born first"
  expect clan_complaint([father, "4,丙,M,2,1900-11,3,1,,,,", middle, "2,甲,M,2,1900-11,1,1,,,,"])
    == "accepted"
}

test "there's always room after the last rank, however large it is" {
  last = "2,甲,M,2,1900,{Int.max_value()},1,,,,"
  expect clan_complaint([father, last, "3,乙,M,2,1899,,1,,,,", "4,丙,M,2,1901,,1,,,,"])
    == "accepted"
}

test "a first son isn't made the younger brother of a son who has no rank" with scenarios {
  with_book(() => {
    write_file("early", clan_text.replace("陈世康,M,3,1879,2,", "陈世康,M,3,1869,,"))
    expect run_command("term early terms 21 20")
      == refused("early:21: 陈世康 #20 has no rank, and no free rank fits their date")
    expect_clan_refused(
      ["1,父,M,1,,,,,,,", "2,甲,M,2,1870,1,1,,,,", "3,乙,M,2,1869,,1,,,,"],
      "4: 乙 #3 has no rank, and no free rank fits their date",
    )
  })
}

test "children who have no rank can't outnumber the ranks that are free" with scenarios {
  with_book(() => {
    expect_clan_refused(
      ["1,父,M,1,,,,,,,", "2,甲,M,2,1880,1,1,,,,", "3,乙,M,2,1881,,1,,,,", "4,丙,M,2,1882,2,1,,,,"],
      "4: 乙 #3 has no rank, and no free rank fits their date",
    )
    expect_clan_refused(
      [
        "1,父,M,1,,,,,,,",
        "2,甲,F,2,,1,1,,,,",
        "3,乙,F,2,1881,,1,,,,",
        "4,丙,F,2,1883,,1,,,,",
        "5,丁,F,2,1885,3,1,,,,",
      ],
      "5: 丙 #4 has no rank, and no free rank fits their date",
    )
  })
}

test "a rank that's given is reported before a blank one, even in a later family" with scenarios {
  with_book(
    () => expect_clan_refused(
      [
        "1,父,M,1,,,,,,,",
        "2,甲,M,2,1870,1,1,,,,",
        "3,乙,M,2,1869,,1,,,,",
        "4,叔,M,1,,,,,,,",
        "5,丙,M,2,,1,4,,,,",
        "6,丁,M,2,,1,4,,,,",
      ],
      "7: 丁 #6 has the same rank as 丙 #5",
    )
  )
}

test "of two families whose ranks are wrong, the first to have a ranked child is reported" {
  expect clan_complaint([
    father,
    "2,叔,M,1,,,,,,,",
    "3,甲,M,2,1869,,1,,,,",
    "4,乙,M,2,1870,1,2,,,,",
    "5,丙,M,2,1870,1,1,,,,",
    "6,丁,M,2,1869,,2,,,,",
  ]) == "7: 丁 #6 has no rank, and no free rank fits their date"
}

// Each date can stand for any day from its first to its last, which are written as YMMDD.
table SampleDate | cell: Str    | first: Int | last: Int {
  blank          | ""           | 0          | 99999
  year           | "1900"       | 10101      | 11231
  spring         | "1900-03"    | 10301      | 10331
  autumn         | "1900-10"    | 11001      | 11031
  autumn_day     | "1900-10-20" | 11020      | 11020
  autumn_end     | "1900-10-31" | 11031      | 11031
  next_year      | "1901"       | 20101      | 21231
}

type SampleRank = Int where 1 <= it <= 5
data Child { is_son: Bool, has_other_father: Bool, rank: SampleRank?, born: SampleDate }
type Children = List<Child> where it.size <= 6

fn son(rank: SampleRank?, born: SampleDate) -> Child {
  Child { is_son: true, has_other_father: false, rank, born }
}

// Tries every way to hand out the ranks from `rank` on, each to one of the siblings or to a child
// who has no record. Nobody can have one while a sibling who is surely elder is still waiting.
fn can_be_ranked(waiting: [Child], rank: Int = 1) -> Bool {
  if waiting.is_empty() { return true }
  if waiting.any(child => child.rank is some(given) and given < rank) { return false }
  for at, child in waiting {
    if (child.rank else rank) == rank
        and waiting.all(other => other.born.last >= child.born.first)
        and can_be_ranked(waiting[..at] + waiting[at + 1..], rank + 1) {
      return true
    }
  }

  waiting.any(child => child.rank is not none) and can_be_ranked(waiting, rank + 1)
}

fn could_be_true(children: [Child]) -> Bool {
  children
    .group_by(child => (child.is_son, child.has_other_father))
    .all((_, siblings) => can_be_ranked(siblings))
}

// Whether there are blank ranks that can all be filled in, but not together with this child's.
fn is_one_too_many(children: [Child], at: Int) -> Bool {
  others = children[..at] + children[at + 1..]
  for choice in 0..1 << others.size {
    var kept = List<Child>()
    for bit, other in others {
      if other.rank is not none or ((choice >> bit) & 1) == 1 { kept.push(other) }
    }

    if could_be_true(kept) and not could_be_true(kept + [children[at]]) { return true }
  }

  false
}

// Each child's record number is their line.
fn expect_refused_just_if_untrue(children: [Child]) {
  var rows: List<Text> = ["-1,父,M,1,,,,,,,", "-2,叔,M,1,,,,,,,"]
  for at, child in children {
    sex = if child.is_son { "M" } else { "F" }
    rank = child.rank.map(known => "{known}") else ""
    parent = if child.has_other_father { -2 } else { -1 }
    rows.push("{at + 4},子,{sex},2,{child.born.cell},{rank},{parent},,,,")
  }

  found = clan_complaint(rows.map(row => row[..]))
  expect (found == "accepted") == could_be_true(children)
  if found != "accepted" and could_be_true(children.filter(child => child.rank is not none)) {
    line = found.cut(':').0.to_int() else panic("a complaint starts with its line")
    expect found == "{line}: 子 #{line} has no rank, and no free rank fits their date"
    expect children[line - 4].rank is none and is_one_too_many(children, line - 4)
  }
}

test "a clan is refused for its ranks just if they can't be true" (children: Children) {
  expect_refused_just_if_untrue(children)
}

test "that's so for any dates of four brothers, whichever of their ranks are blank" {
  ranks: [SampleRank?; 4] = each(
    [3, 1, 4, 2],
    [3, 1, none, 5],
    [none, 1, none, 3],
    [4, none, 2, none],
    [none, none, 3, none],
  )
  count = SampleDate.all.size
  for choice in 0..count.pow(4) {
    expect_refused_just_if_untrue(
      List.filled_by(4, at => son(ranks[at], SampleDate.all[choice / count.pow(at) % count]))
    )
  }
}

// The ranks that are given agree with the dates, so it's the blank ones that decide.
test "that's so for up to seven brothers who compete for the free ranks" (seed: u64) {
  var rng = random.new(seed), sons = List<Child>()
  for _ in 0..7 {
    rank = if rng.below(2) == 0 { SampleRank(1 + rng.below(5)) } else { none }
    next = son(rank, SampleDate.all[rng.below(SampleDate.all.size)])
    if not could_be_true((sons + [next]).filter(child => child.rank is not none)) { continue }
    sons.push(next)
    expect_refused_just_if_untrue(sons)
  }
}
