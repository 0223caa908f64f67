// When a mother's children are brothers and sisters.
import server/scenarios { run_command, write_file }
import ./tests/helpers/commands { printed, with_book, with_files }
import ./tests/helpers/samples { clan_file, clan_text, table_file }

test "full siblings aren't called 同母兄 when their father isn't in the clan" with scenarios {
  without_father = clan_text.replace("10,周启山,M,2,1846,,,,,,,\n", "").replace(",10,", ",,")
  with_book(() => {
    write_file("clan", without_father)
    expect run_command("term clan terms 25 24") == printed([
      "周秀云 #25 → 周家栋 #24",
      "  both lines: 兄, same generation",
      "    brother 周家栋 #24 (older than 周秀云 #25)",
    ])
    expect run_command("term clan terms 36 24") == printed([
      "陈永清 #36 → 周家栋 #24",
      "  both lines: 舅父, 1 generation above",
      "    mother 周秀云 #25 > brother 周家栋 #24 (older than 周秀云 #25)",
    ])
  })
}

test "a mother's children are siblings if neither has a father, but aren't ranked" with scenarios {
  with_book(() => {
    write_file("clan", clan_file([
      "1,母,F,1,,,,,,,6",
      "2,甲,M,2,1873,1,,1,,,",
      "3,乙,F,2,1881,1,,1,,,",
      "4,丙,M,2,,2,,1,,,",
      "5,丁,M,3,,,,3,,,",
      "6,后夫,M,1,,,,,,,",
      "7,戊,M,2,1890,1,6,1,,,",
    ]))
    expect run_command("term clan terms 5 2") == printed([
      "丁 #5 → 甲 #2",
      "  both lines: 舅父, 1 generation above",
      "    mother 乙 #3 > brother 甲 #2 (older than 乙 #3)",
    ])
    expect run_command("term clan terms 4 2") == printed([
      "丙 #4 → 甲 #2",
      "  both lines: 兄弟, same generation",
      "    brother 甲 #2 (order with 丙 #4 unknown)",
    ])
    expect run_command("term clan terms 7 2") == printed([
      "戊 #7 → 甲 #2",
      "  both lines: 同母兄, same generation",
      "    mother 母 #1 > son 甲 #2 (older than 戊 #7)",
    ])
  })
}

// 乙 has a father only by birth, and 丙 only by adoption.
test "each line goes by its own fathers, and either link makes a sibling adoptive" with scenarios {
  with_book(() => {
    write_file("clan", clan_file([
      "1,母,F,1,,,,,,,",
      "2,甲,M,2,1880,,,1,,,",
      "3,乙,M,2,1870,,5,,,1,",
      "4,丙,M,2,1875,,,1,5,1,",
      "5,父,M,1,,,,,,,",
    ]))
    expect run_command("term clan terms 2 4") == printed([
      "甲 #2 → 丙 #4",
      "  birth line: 兄, same generation",
      "    brother 丙 #4 (older than 甲 #2)",
      "  adoptive line: 同母兄, same generation",
      "    mother 母 #1 > son 丙 #4 (older than 甲 #2)",
    ])
    expect run_command("term clan terms 3 2") == printed([
      "乙 #3 → 甲 #2",
      "  birth line: no recorded relation",
      "  adoptive line: 弟, same generation",
      "    adoptive brother 甲 #2 (younger than 乙 #3)",
    ])
  })
}

test "a son whom his mother adopts alone is a brother to her fatherless son" with scenarios {
  clan = clan_file([
    "1,母,F,1,,,,,,,", "2,甲,M,2,1880,,,1,,,", "3,乙,M,2,1870,,4,1,,1,", "4,父,M,1,,,,,,,",
  ])
  with_files(clan, table_file(["elder brother,兄", "mother > elder son,同母兄"]), () => {
    expect run_command("term clan terms 2 3") == printed([
      "甲 #2 → 乙 #3",
      "  birth line: 同母兄, same generation",
      "    mother 母 #1 > son 乙 #3 (older than 甲 #2)",
      "  adoptive line: 兄, same generation",
      "    brother 乙 #3 (older than 甲 #2)",
    ])
  })
}
