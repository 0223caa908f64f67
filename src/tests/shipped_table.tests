// What book/terms.csv covers, and whether its wording agrees with its rows.
import server/scenarios { run_command, write_file }
import ./helpers/commands { printed, with_book }
import ./helpers/samples { clan_text }
import ./helpers/tables { shipped_terms, text_for }

test "a term implies an order just if its row asks for that order, of the relative that it's about" {
  for entry in shipped_terms.entries {
    term = entry.term.replace("兄弟", "").replace("姐妹", "").replace("伯叔", "")
    last_by_blood = entry.path.last_where(pattern => pattern.kin is not :husband | :wife)
    order = last_by_blood?.seniority
    expect ["兄", "姐", "伯", "嫂", "大"].any(word => term.contains(word)) == (order == :elder)
    expect ["弟", "妹", "叔", "婶", "小"].any(word => term.contains(word)) == (order == :younger)
  }
}

fn shipped_term(path: Str) -> Text? { text_for(shipped_terms, path) }

// The paths that go up through this many fathers, across to a sibling and down through this many
// children, to a man, his wife or his daughter. The last of them by blood has the `order`.
fn collateral(fathers: Int, children: Int, order: Str) -> List<Text> {
  up = "father > ".repeat(fathers)
  if children == 0 {
    return ["brother", "brother > wife", "sister"].map(end => "{up}{order}{end}")
  }

  sons = "son > ".repeat(children - 1)
  ["son", "son > wife", "daughter"].map(end => "{up}brother > {sons}{order}{end}")
}

const depths: List<Int> = [0, 1, 2, 3, 4, 5, 6, 7, 8, 9, 10, 11, 12, 1_200]

// The paths to each man of the male line, above, beside or below, and to his wife and his daughter.
fn male_line() -> List<Text> {
  var paths = List<Text>()
  for sons in depths {
    for end in ["son", "son > wife", "daughter"] {
      paths.extend(["son > ".repeat(sons) + end, "adoptive " + "son > ".repeat(sons) + end])
    }
  }

  for fathers in depths {
    for end in ["father", "father > wife", "father > mother"] {
      paths.push("father > ".repeat(fathers) + end)
    }

    for children in depths {
      orders: List<Str> = if children <= fathers { ["", "elder ", "younger "] } else { [""] }
      for order in orders { paths.append(collateral(fathers, children, order)) }
    }
  }

  paths
}

test "the shipped table names the whole male line, with the order known or not" {
  for path in male_line() { expect shipped_term(path) is not none }
}

test "distant kin get the usual terms" {
  other_branch = "father > father > father > brother > son"
  expect shipped_term("{other_branch} > son > elder son") == "族兄"
  expect shipped_term("{other_branch} > son > younger daughter") == "族妹"
  expect shipped_term("{other_branch} > younger son") == "族叔"
  expect shipped_term("{other_branch} > son") == "族伯叔"
  expect shipped_term("{other_branch} > son > son > son > wife") == "族侄媳"
  expect shipped_term("father > father > father > father > father") == "远祖"
  expect shipped_term("father > father > father > father > mother") == "远祖母"
  expect shipped_term("son > son > son > son > daughter") == "远孙女"
}

test "a wife calls her husband's line as he does, unless she has a term of her own" {
  for path in male_line() {
    is_close = path.replace("elder ", "").replace("younger ", "") is "father" | "brother"
      | "brother > wife" | "sister"
    hers = shipped_term("husband > {path}")
    expect hers is not none and (hers == shipped_term(path)) == not is_close
  }
}

const with_second_wife: Text = "{clan_text}41,郑氏,F,2,1856,,,,,,3,\n"

test "a wife has a term for her husband's descendants by another wife" with scenarios {
  with_book(() => {
    write_file("clan", with_second_wife)
    for (relative, term) in [(17, "儿子"), (19, "女儿"), (29, "儿媳"), (33, "孙子")] {
      expect run_command("term clan terms 41 {relative}").stdout.contains("both lines: {term}, ")
    }

    write_file("clan", with_second_wife + "42,陈世嗣,M,3,,,,,3,,,\n")
    expect run_command("term clan terms 41 42") == printed([
      "郑氏 #41 → 陈世嗣 #42",
      "  birth line: no recorded relation",
      "  adoptive line: 嗣子, 1 generation below",
      "    husband 陈文礼 #3 > adoptive son 陈世嗣 #42",
    ])
    expect run_command("term clan terms 17 41").stdout.contains("both lines: 父之妻, ")
  })
}

test "compare corrects a wife's label of 侄子 for her husband's sons" with scenarios {
  with_book(() => {
    write_file("clan", with_second_wife)
    corrections = run_command("compare clan terms --from 41").stdout
    expect corrections.contains("陈世安 #17\n  old label: 侄子 (corrected)\n  both lines: 儿子, ")
    expect corrections.contains("陈世宁 #18\n  old label: 侄子 (corrected)\n  birth line: 儿子, ")
  })
}
