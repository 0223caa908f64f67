// A general row names the paths that it can be spelled out as, and takes none from an exact row.
import server/scenarios { run_command, write_file }
import ../clan { Line }
import ../kinship { Relation }
import ./helpers/answers { HopLimit, all_answers, in_order }
import ./helpers/commands { printed, with_book, with_files }
import ./helpers/invented { Shape, invent }
import ./helpers/invented_rows { parse_rows, rows_for }
import ./helpers/model_check { expect_paths_of_model }
import ./helpers/samples { clan_file }

// Two branches that part four generations above 甲五 and 乙五.
const two_branches: List<Str> = [
  "1,始,M,1,,,,,,,",
  "2,甲二,M,2,,1,1,,,,",
  "3,乙二,M,2,,2,1,,,,",
  "4,甲三,M,3,,,2,,,,",
  "5,乙三,M,3,,,3,,,,",
  "6,甲四,M,4,1870,,4,,,,",
  "7,乙四,M,4,1875,,5,,,,",
  "8,甲五,M,5,1905,,6,,,,",
  "9,乙五,M,5,1900,,7,,,,",
]

const general_rows: Str = """
  path,term,distance
  father+ > brother > son+ > elder son,族兄,same
  father+ > brother > son+ > younger son,族弟,same
  father+ > brother > son+ > son,族兄弟,same
  father+ > brother > son+ > elder son,族伯,1 above
  father+ > brother > son+ > younger son,族叔,1 above
  father+ > brother > son+,族祖,2+ above
  father+ > brother > son+,族侄,1 below
  father+,远祖,2+ above
  father > father,祖父,
  father > father > father,曾祖父,3 above
  son,儿子,
  """

const to_other_branch: Text =
  "    father 甲四 #6 > father 甲三 #4 > father 甲二 #2 > brother 乙二 #3 "
    + "(younger than 甲二 #2) > son 乙三 #5 (order with 甲三 #4 unknown)"

test "term says which general row gave the term" with scenarios {
  with_files(clan_file(two_branches), general_rows, () => {
    expect run_command("term clan terms 8 9") == printed([
      "甲五 #8 → 乙五 #9",
      "  both lines: 族兄, same generation (general row, line 2)",
      "{to_other_branch} > son 乙四 #7 (younger than 甲四 #6) > son 乙五 #9 (older than 甲五 #8)",
    ])
  })
}

test "compare judges a general row's term like any other" with scenarios {
  with_files(clan_file(two_branches), general_rows, () => {
    expect run_command("compare clan terms --from 8") == printed([
      "甲五 #8 → 始 #1",
      "  old label: 高祖父 (corrected)",
      "  both lines: 远祖, 4 generations above (general row, line 9)",
      "    father 甲四 #6 > father 甲三 #4 > father 甲二 #2 > father 始 #1",
      "",
      "甲五 #8 → 乙三 #5",
      "  old label: 祖父 (corrected)",
      "  both lines: 族祖, 2 generations above (general row, line 7)",
      to_other_branch,
      "",
      "甲五 #8 → 乙四 #7",
      "  old label: 叔父 (corrected)",
      "  both lines: 族叔, 1 generation above (general row, line 6)",
      "{to_other_branch} > son 乙四 #7 (younger than 甲四 #6)",
      "",
      "甲五 #8 → 乙五 #9",
      "  old label: 堂弟 (corrected)",
      "  both lines: 族兄, same generation (general row, line 2)",
      "{to_other_branch} > son 乙四 #7 (younger than 甲四 #6) > son 乙五 #9 (older than 甲五 #8)",
      "",
      "8 compared: 2 confirmed, 4 corrected, 2 not in the table",
    ])
  })
}

test "a general row doesn't guess an order" with scenarios {
  with_files(clan_file(two_branches).replace("1875", ""), general_rows, () => {
    expect run_command("term clan terms 8 7") == printed([
      "甲五 #8 → 乙四 #7",
      "  both lines: no term for \"father > father > father > younger brother > son > son\", "
        + "1 generation above",
      "{to_other_branch} > son 乙四 #7 (order with 甲四 #6 unknown)",
    ])
  })
}

test "a general row can name one line, and an exact row the other" with scenarios {
  with_files(clan_file(two_branches).replace("1900,,7,,", "1900,,7,,6"), general_rows, () => {
    expect run_command("term clan terms 7 9") == printed([
      "乙四 #7 → 乙五 #9",
      "  birth line: 儿子, 1 generation below",
      "    son 乙五 #9",
      "  adoptive line: 族侄, 1 generation below (general row, line 8)",
      "    father 乙三 #5 > father 乙二 #3 > brother 甲二 #2 (older than 乙二 #3) > son 甲三 #4 (order "
        + "with 乙三 #5 unknown) > son 甲四 #6 (older than 乙四 #7) > adoptive son 乙五 #9",
    ])
  })
}

test "long ties are both given if general rows name them" with scenarios {
  with_book(() => {
    write_file("tied", clan_file([
      "1,甲,M,8,,,2,8,,,", "2,父,M,7,,,,3,,,", "3,祖母,F,6,,,4,,,,", "4,子四,M,5,,,5,,,,",
      "5,子三,M,4,,,6,,,,", "6,子二,M,3,,,7,,,,", "7,子一,M,2,,,14,,,,", "8,母,F,7,,,9,,,,",
      "9,丑五,M,6,,,10,,,,", "10,丑四,M,5,,,11,,,,", "11,丑三,M,4,,,12,,,,", "12,丑二,M,3,,,13,,,,",
      "13,丑一,M,2,,,14,,,,", "14,始,M,1,,,,,,,",
    ]))
    write_file(
      "general",
      "path,term,distance\nmother > father+,外远祖,5+ above\nfather > mother > father+,祖母之远祖,7 above",
    )
    expect run_command("term tied general 1 14") == printed([
      "甲 #1 → 始 #14",
      "  both lines: 外远祖, 7 generations above (general row, line 2)",
      "    mother 母 #8 > father 丑五 #9 > father 丑四 #10 > father 丑三 #11 > father 丑二 #12 > "
        + "father 丑一 #13 > father 始 #14",
      "  both lines: 祖母之远祖, 7 generations above (general row, line 3)",
      "    father 父 #2 > mother 祖母 #3 > father 子四 #4 > father 子三 #5 > father 子二 #6 > "
        + "father 子一 #7 > father 始 #14",
    ])
  })
}

test "general rows name the paths and keep the ties that their spellings would" (
  shape: Shape,
  seed: u64,
  line: Line,
  limit: HopLimit,
) {
  people = invent(shape, seed, 8)
  expect_paths_of_model(people, line, limit, rows_for(people, line, seed))
}

fn with_exact_terms(found: [Relation]) -> List<Relation> {
  found.filter(relation => relation.term is some(term) and term.general_line is none)
}

test "adding general rows anywhere changes no term that an exact row gave" (
  shape: Shape,
  seed: u64,
  limit: HopLimit,
) {
  people = invent(shape, seed, 14)
  rows = rows_for(people[..8], :adoptive, seed)
  exact = parse_rows(rows.filter(row => not row.is_general()))
  before = all_answers(people, in_order(people), exact, limit)
  for pair, after in all_answers(people, in_order(people), parse_rows(rows), limit) {
    expect with_exact_terms(after.birth) == with_exact_terms(before[pair].birth)
    expect with_exact_terms(after.adoptive) == with_exact_terms(before[pair].adoptive)
  }
}
