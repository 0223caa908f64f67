// What every command shares: finding the people that it names, reporting a mistake, and the help.
import server/scenarios { run_command, write_file }
import ./tests/helpers/commands { refused, with_book }
import ./tests/helpers/samples { clan_file }

test "a person has to be one other record" with scenarios {
  with_book(() => {
    expect run_command("term clan terms 1 99") == refused("no record has the number or the name 99")
    expect run_command("term clan terms 1 陈德厚") == refused("both people are 陈德厚 #1")
    expect run_command("term clan terms 李氏 1")
      == refused("several people have that name, so give a number: 李氏 #7, 李氏 #30")
  })
}

test "a full-width space after a name doesn't hide a namesake" with scenarios {
  with_book(() => {
    write_file("wives", clan_file([
      "1,甲,M,1,,,,,,,2",
      "2,李氏\u{3000},F,1,,,,,,,",
      "3,李氏,F,1,,,,,,,",
    ]))
    expect run_command("term wives terms 1 李氏")
      == refused("several people have that name, so give a number: 李氏 #2, 李氏 #3")
  })
}

// Unicode has 李 twice, and text that's converted from an older encoding may use either.
test "a name is the same however its characters are encoded" with scenarios {
  with_book(() => {
    write_file("wives", clan_file([
      "1,甲,M,1,,,,,,,2",
      "2,\u{f9e1}氏,F,1,,,,,,,",
      "3,李氏,F,1,,,,,,,",
    ]))
    expect run_command("term wives terms 1 {each("李氏", "\u{f9e1}氏", "李氏\u{3000}")}")
      == refused("several people have that name, so give a number: \u{f9e1}氏 #2, 李氏 #3")
  })
}

test "a mistake is reported with its file and line" with scenarios {
  with_book(() => {
    write_file("bad", clan_file(["1,甲,M,1,,,2,,,,"]))
    expect run_command("term bad terms 1 2") == refused("bad:2: there's no record 2")
    expect run_command("term clan bad 1 2") == refused("bad:1: there's no column named path")
    expect run_command("term gone terms 1 2") == refused("gone: no such file or folder")
    expect run_command("term clan terms").exit_code == 2
  })
}

test "the help describes children" with scenarios {
  with_book(() => {
    expect run_command("--help").stdout.contains("children CLAN PERSON")
    expect run_command("children --help").stdout.contains("sons and daughters")
  })
}
