// What `term` prints: first by example, and then against the plain model.
import random
import server/scenarios { run_command, write_file }
import ./tests/helpers/commands { printed, with_book, with_files }
import ./tests/helpers/invented { Shape, invent }
import ./tests/helpers/model
import ./tests/helpers/plain_report {
  clan_size, plain_block, plain_clan, plain_label, plain_table, read_block,
}
import ./tests/helpers/samples { clan_file }

test "term shows the path, and whom each birth order is measured against" with scenarios {
  with_book(() => {
    expect run_command("term clan terms 20 陈世安") == printed([
      "陈世康 #20 → 陈世安 #17",
      "  both lines: 堂兄, same generation",
      "    father 陈文仁 #5 > brother 陈文礼 #3 (younger than 陈文仁 #5) > son 陈世安 #17 (older than 陈世康 #20)",
    ])
    expect run_command("term clan terms 36 37") == printed([
      "陈永清 #36 → 陈永明 #37",
      "  both lines: 兄弟, same generation",
      "    brother 陈永明 #37 (order with 陈永清 #36 unknown)",
    ])
  })
}

test "term keeps the lines apart, and the reverse lookup is as far below" with scenarios {
  with_book(() => {
    expect run_command("term clan terms 35 4") == printed([
      "陈永和 #35 → 陈文义 #4",
      "  birth line: 伯祖父, 2 generations above",
      "    father 陈世宁 #18 > father 陈文礼 #3 > brother 陈文义 #4 (older than 陈文礼 #3)",
      "  adoptive line: 祖父, 2 generations above",
      "    father 陈世宁 #18 > adoptive father 陈文义 #4",
    ])
    expect run_command("term clan terms 4 35") == printed([
      "陈文义 #4 → 陈永和 #35",
      "  birth line: 侄孙, 2 generations below",
      "    brother 陈文礼 #3 (younger than 陈文义 #4) > son 陈世宁 #18 > son 陈永和 #35",
      "  adoptive line: 孙子, 2 generations below",
      "    adoptive son 陈世宁 #18 > son 陈永和 #35",
    ])
  })
}

test "term says when there's no term, or no relation" with scenarios {
  with_book(() => {
    write_file("few", clan_file(["1,甲,M,1,,,,,,,", "2,乙\u{1b},M,2,,,,,1,,"]))
    write_file("empty", "path,term\n")
    expect run_command("term few empty 2 1") == printed([
      "乙\u{fffd} #2 → 甲 #1",
      "  birth line: no recorded relation",
      "  adoptive line: no term for \"adoptive father\", 1 generation above",
      "    adoptive father 甲 #1",
    ])
  })
}

test "term prints all of the paths between two people" (shape: Shape, seed: u64) with scenarios {
  people = invent(shape, seed, clan_size)
  speaker = random.new(seed).below(clan_size)
  birth = model.paths_from(people, :birth, speaker)
  adoptive = model.paths_from(people, :adoptive, speaker)
  with_files(plain_clan(people), plain_table(), () => {
    for relative in 0..clan_size {
      if relative == speaker { continue }
      run = run_command("term clan terms {speaker + 100} {relative}")
      expect run.exit_code == 0 and run.stderr == ""
      heading: List<Text> = ["{plain_label(speaker)} → {plain_label(relative)}"]
      expect read_block(run.stdout, 1) == plain_block(heading, birth[relative], adoptive[relative])
    }
  })
}
