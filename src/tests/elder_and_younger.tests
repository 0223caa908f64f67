// A term says elder or younger only if the records show it. src/birth.tests tries each way that two
// records can.
import server/scenarios { run_command, write_file }
import ./helpers/answers { all_answers, in_order }
import ./helpers/commands { printed, with_book }
import ./helpers/invented { Shape, invent }
import ./helpers/samples { clan_file, clan_text }

test "a first son is the elder even if he has no date and his brother no rank" with scenarios {
  with_book(() => {
    write_file(
      "undated",
      clan_text.replace("陈世平,M,3,1870,", "陈世平,M,3,,").replace("1879,2,", "1879,,"),
    )
    expect run_command("children undated 5") == printed([
      "陈文仁 #5",
      "  both lines:",
      "    sons, eldest first: 陈世平 #21, 陈世康 #20",
      "    daughter: 陈世芳 #22",
    ])
    expect run_command("term undated terms 36 21") == printed([
      "陈永清 #36 → 陈世平 #21",
      "  both lines: 伯父, 1 generation above",
      "    father 陈世康 #20 > brother 陈世平 #21 (older than 陈世康 #20)",
    ])
  })
}

test "only rank 1 says anything against a blank rank" with scenarios {
  with_book(() => {
    write_file("sons", clan_file([
      "1,父,M,1,,,,,,,",
      "2,丙,M,2,1879,,1,,,,",
      "3,乙,M,2,,2,1,,,,",
      "4,甲,M,2,,1,1,,,,",
      "5,丁,M,3,,,2,,,,",
    ]))
    expect run_command("term sons terms 5 4") == printed([
      "丁 #5 → 甲 #4",
      "  both lines: 伯父, 1 generation above",
      "    father 丙 #2 > brother 甲 #4 (older than 丙 #2)",
    ])
    expect run_command("term sons terms 2 3") == printed([
      "丙 #2 → 乙 #3",
      "  both lines: 兄弟, same generation",
      "    brother 乙 #3 (order with 丙 #2 unknown)",
    ])
  })
}

test "elder and younger are never wrong about the facts that the records hide" (
  shape: Shape,
  seed: u64,
) {
  people = invent(shape, seed, 14)
  for _, answer in all_answers(people, in_order(people)) {
    for step in (answer.birth + answer.adoptive).flat_map(relation => relation.steps) {
      order = step.seniority else continue
      expect step.peer is some(peer) and (order is :elder) == (step.person < peer)
    }
  }
}
