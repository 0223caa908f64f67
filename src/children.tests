// What `children` prints: first by example, and then against the plain model.
import random
import server/scenarios { run_command, write_file }
import ./tests/helpers/commands { printed, refused, with_book, with_files }
import ./tests/helpers/invented { Invented, Shape, file_of, invent }
import ./tests/helpers/model
import ./tests/helpers/samples { clan_file }

// A man with two wives, their five children, and an heir who is given from one son to another.
const three_generations: Text = clan_file([
  "1,陈德厚,M,1,1820,,,,,,2 9",
  "2,王氏,F,1,1823,,,,,,",
  "3,陈文礼,M,2,,3,1,9,,,",
  "4,陈文义,M,2,,2,1,2,,,8 16",
  "5,陈文仁,M,2,1845,1,1,2,,,",
  "6,陈文淑,F,2,1855,,1,2,,,",
  "7,陈文贞,F,2,1850-04,,1,9,,,",
  "8,张氏,F,2,,,,,,,",
  "9,李氏,F,1,,,,,,,",
  "10,陈世泰,M,3,1885,1,4,16,,,",
  "11,陈世安,M,3,1874,1,3,,,,",
  "12,陈世宁,M,3,1877,2,3,,4,8,",
  "13,陈世兰,F,3,,1,4,16,,,",
  "14,陈世康,M,3,1870-04-09,2,5,,,,",
  "15,陈世平,M,3,1870-04-09,1,5,,,,",
  "16,李氏,F,2,,,,,,,",
])

test "children lists sons and then daughters, by their dates and ranks" with scenarios {
  with_files(three_generations, "", () => {
    expect run_command("children clan 1") == printed([
      "陈德厚 #1",
      "  both lines:",
      "    sons, eldest first: 陈文仁 #5, 陈文义 #4, 陈文礼 #3",
      "    daughters, eldest first: 陈文贞 #7, 陈文淑 #6",
    ])
    expect run_command("children clan 王氏") == printed([
      "王氏 #2",
      "  both lines:",
      "    sons, eldest first: 陈文仁 #5, 陈文义 #4",
      "    daughter: 陈文淑 #6",
    ])
    expect run_command("children clan 5")
      == printed(["陈文仁 #5", "  both lines:", "    sons, eldest first: 陈世平 #15, 陈世康 #14"])
  })
}

test "children lists an heir among the adoptive parents' children" with scenarios {
  with_files(three_generations, "", () => {
    expect run_command("children clan 陈文义") == printed([
      "陈文义 #4",
      "  birth line:",
      "    son: 陈世泰 #10",
      "    daughter: 陈世兰 #13",
      "  adoptive line:",
      "    sons, eldest first: 陈世宁 #12 (adopted), 陈世泰 #10",
      "    daughter: 陈世兰 #13",
    ])
    expect run_command("children clan 3") == printed([
      "陈文礼 #3",
      "  birth line:",
      "    sons, eldest first: 陈世安 #11, 陈世宁 #12",
      "  adoptive line:",
      "    son: 陈世安 #11",
    ])
  })
}

test "children says when a line has none" with scenarios {
  with_files(three_generations, "", () => {
    expect run_command("children clan 8") == printed([
      "张氏 #8",
      "  birth line: no recorded children",
      "  adoptive line:",
      "    son: 陈世宁 #12 (adopted)",
    ])
    expect run_command("children clan 13")
      == printed(["陈世兰 #13", "  both lines: no recorded children"])
  })
}

test "children doesn't say eldest first of an order that's unknown" with scenarios {
  with_book(() => {
    expect run_command("children clan 20")
      == printed(["陈世康 #20", "  both lines:", "    sons, order unknown: 陈永清 #36, 陈永明 #37"])

    // The heir's rank is among his birth father's sons, so it says nothing here.
    write_file("heir", clan_file([
      "1,父,M,1,,,,,,,",
      "2,叔,M,1,,,,,,,",
      "3,嗣,M,2,,1,2,,1,,",
      "4,乙,M,2,,3,1,,,,",
      "5,甲,M,2,,2,1,,,,",
      "6,妹,F,2,1902,,1,,,,",
      "7,姐,F,2,1900,,1,,,,",
    ]))
    expect run_command("children heir 1") == printed([
      "父 #1",
      "  birth line:",
      "    sons, eldest first: 甲 #5, 乙 #4",
      "    daughters, eldest first: 姐 #7, 妹 #6",
      "  adoptive line:",
      "    sons, order unknown: 嗣 #3 (adopted), 甲 #5, 乙 #4",
      "    daughters, eldest first: 姐 #7, 妹 #6",
    ])
  })
}

test "an unknown order still has rank 1 first, and the undated last" with scenarios {
  clan =
    clan_file(["1,父,M,1,,,,,,,", "2,丙,M,2,,,1,,,,", "3,乙,M,2,1880,,1,,,,", "4,甲,M,2,,1,1,,,,"])
  with_files(clan, "", () => {
    expect run_command("children clan 1")
      == printed(["父 #1", "  both lines:", "    sons, order unknown: 甲 #4, 乙 #3, 丙 #2"])
  })
}

test "rank 1 goes before a blank rank that's in a gap, or in the same year" with scenarios {
  with_book(() => {
    write_file("gap", clan_file([
      "1,父,M,1,,,,,,,",
      "2,丙,M,2,1882,3,1,,,,",
      "3,乙,M,2,1881,,1,,,,",
      "4,甲,M,2,,1,1,,,,",
      "5,兰,F,2,1870,,1,,,,",
      "6,芳,F,2,1870,1,1,,,,",
    ]))
    expect run_command("children gap 1") == printed([
      "父 #1",
      "  both lines:",
      "    sons, eldest first: 甲 #4, 乙 #3, 丙 #2",
      "    daughters, eldest first: 芳 #6, 兰 #5",
    ])
  })
}

test "a son who is adopted by his father's other wife is marked only in her list" with scenarios {
  with_book(() => {
    write_file("wives", clan_file([
      "1,父,M,1,,,,,,,2 3",
      "2,妻,F,1,,,,,,,",
      "3,妾,F,1,,,,,,,",
      "4,子\u{1b},M,2,,,1,3,1,2,",
    ]))
    expect run_command("children wives 1")
      == printed(["父 #1", "  both lines:", "    son: 子\u{fffd} #4"])
    expect run_command("children wives 2") == printed([
      "妻 #2",
      "  birth line: no recorded children",
      "  adoptive line:",
      "    son: 子\u{fffd} #4 (adopted)",
    ])
    expect run_command("children wives 3") == printed([
      "妾 #3",
      "  birth line:",
      "    son: 子\u{fffd} #4",
      "  adoptive line: no recorded children",
    ])
  })
}

test "children refuses a person who is unknown or shares a name" with scenarios {
  with_files(three_generations, "", () => {
    expect run_command("children clan 99") == refused("no record has the number or the name 99")
    expect run_command("children clan 李氏")
      == refused("several people have that name, so give a number: 李氏 #9, 李氏 #16")
  })
}

fn plain_children(people: [Invented], numbers: [Int], line: Line, parent: Int) -> Text {
  var rows = ""
  for (noun, is_male) in [("son", true), ("daughter", false)] {
    found = model.children_of(people, line, parent, is_male)
    names = found.map(child => {
      is_own = people[child].father == parent or people[child].mother == parent
      "{child} #{numbers[child]}{if is_own { "" } else { " (adopted)" }}"
    })

    if found.size == 1 {
      rows += "\n    {noun}: {names[0]}"
    } else if not model.is_known_order(people, found) {
      rows += "\n    {noun}s, order unknown: {names.sorted().join(", ")}"
    } else if found.size > 1 {
      rows += "\n    {noun}s, eldest first: {names.join(", ")}"
    }
  }

  if rows == "" { " no recorded children\n" } else { "{rows}\n" }
}

// The model doesn't order such a row. birth_order.tests checks that what's known of it is kept.
fn with_unknown_order_sorted(row: Str) -> Text {
  (heading, some(names)) = row.cut_text("order unknown: ") else return row
  "{heading}order unknown: {names.split_text(", ").list().sorted().join(", ")}"
}

test "children prints each line's children, in their true order if it says eldest first" (
  shape: Shape,
  seed: u64,
) with scenarios {
  people = invent(shape, seed, 20)
  var rng = random.new(seed), numbers = List.filled_by(people.size, at => at + 100)
  rng.shuffle(edit numbers)
  with_files(file_of(people, numbers), "", () => {
    for parent, number in numbers {
      birth = plain_children(people, numbers, :birth, parent)
      adoptive = plain_children(people, numbers, :adoptive, parent)
      lines = if birth == adoptive {
        "  both lines:{birth}"
      } else {
        "  birth line:{birth}  adoptive line:{adoptive}"
      }

      run = run_command("children clan {number}")
      expect run.exit_code == 0 and run.stderr == ""
      expect run.stdout.split('\n').map(with_unknown_order_sorted).join("\n")
        == "{parent} #{number}\n{lines}"
    }
  })
}
