// These tests run the real main on a simulated machine.
import server/scenarios { CommandResult, run_command, write_file }
import ./samples { clan_file, clan_text, terms_text }

fn with_book(scene: fn()) {
  scenarios.run(main, autostart: false, files: [("clan", clan_text), ("terms", terms_text)], scene)
}

fn printed(lines: [Str]) -> CommandResult { CommandResult { stdout: lines.join("\n") + "\n" } }

fn refused(message: Str) -> CommandResult {
  CommandResult { exit_code: 2, stderr: "kinship: {message}\n" }
}

test "term shows the path, and whom each birth order is measured against" with scenarios {
  with_book(() => {
    expect run_command("term clan terms 20 陈世安") == printed([
      "陈世康 #20 → 陈世安 #17",
      "  both lines: 堂兄, same generation",
      "    father 陈文仁 #5 > brother 陈文礼 #3 (younger than 陈文仁 #5) > son 陈世安 #17 (older than 陈世康 #20)",
    ])
    expect run_command("term clan terms 36 37") == printed([
      "陈永清 #36 → 陈永明 #37",
      "  both lines: 兄弟, same generation",
      "    brother 陈永明 #37 (order with 陈永清 #36 unknown)",
    ])
  })
}

test "term keeps the lines apart, and the reverse lookup is as far below" with scenarios {
  with_book(() => {
    expect run_command("term clan terms 35 4") == printed([
      "陈永和 #35 → 陈文义 #4",
      "  birth line: 伯祖父, 2 generations above",
      "    father 陈世宁 #18 > father 陈文礼 #3 > brother 陈文义 #4 (older than 陈文礼 #3)",
      "  adoptive line: 祖父, 2 generations above",
      "    father 陈世宁 #18 > adoptive father 陈文义 #4",
    ])
    expect run_command("term clan terms 4 35") == printed([
      "陈文义 #4 → 陈永和 #35",
      "  birth line: 侄孙, 2 generations below",
      "    brother 陈文礼 #3 (younger than 陈文义 #4) > son 陈世宁 #18 > son 陈永和 #35",
      "  adoptive line: 孙子, 2 generations below",
      "    adoptive son 陈世宁 #18 > son 陈永和 #35",
    ])
  })
}

test "term says when there's no term, or no relation" with scenarios {
  with_book(() => {
    write_file("few", clan_file(["1,甲,M,1,,,,,,,", "2,乙\u{1b},M,2,,,,,1,,"]))
    write_file("empty", "path,term\n")
    expect run_command("term few empty 2 1") == printed([
      "乙\u{fffd} #2 → 甲 #1",
      "  birth line: no recorded relation",
      "  adoptive line: no term for \"adoptive father\", 1 generation above",
      "    adoptive father 甲 #1",
    ])
  })
}

test "a person has to be one other record" with scenarios {
  with_book(() => {
    expect run_command("term clan terms 1 99") == refused("no record has the number or the name 99")
    expect run_command("term clan terms 1 陈德厚") == refused("both people are 陈德厚 #1")
    expect run_command("term clan terms 李氏 1")
      == refused("several people have that name, so give a number: 李氏 #7, 李氏 #30")
  })
}

test "a mistake is reported with its file and line" with scenarios {
  with_book(() => {
    write_file("bad", clan_file(["1,甲,M,1,,,2,,,,"]))
    expect run_command("term bad terms 1 2") == refused("bad:2: there's no record 2")
    expect run_command("term clan bad 1 2") == refused("bad:1: there's no column named path")
    expect run_command("term gone terms 1 2") == refused("gone: no such file or folder")
    expect run_command("term clan terms").exit_code == 2
  })
}
