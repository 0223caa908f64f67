// How the older labels are judged, and what `compare` prints. test/older_function.sh tries each way
// that the older function can fail.
import glue
import random
import server/scenarios { CommandResult, run_command, write_file }
import ./tests/helpers/commands { printed, with_book, with_files }
import ./tests/helpers/invented { Shape, invent }
import ./tests/helpers/model
import ./tests/helpers/plain_report {
  Block, clan_size, plain_block, plain_clan, plain_label, plain_table, plain_term, read_block,
}
import ./tests/helpers/samples { clan_file, clan_text, table_file }
import ./tests/helpers/tables { shipped_terms }

fn compared(text: Str, speakers: [Id]) -> List<Comparison> {
  book = Book.parse(text)
  var all = List<Comparison>()
  for_each(book, Kinship(book.clan, shipped_terms), speakers, pair => all.push(pair))
  all
}

// In the invented clan, a record's position is one less than its number.
fn outcome(speaker: Int, relative: Int) -> (Text, Verdict) {
  pair = compared(clan_text, [speaker - 1]).first_where(each => each.relative == relative - 1)
    else panic("every pair is compared")
  (pair.old_label, pair.verdict)
}

test "a right label is confirmed" { expect outcome(17, 3) == ("父亲", :confirmed) }

test "each kind of mistake is corrected" {
  expect outcome(17, 5) == ("叔父", :corrected)   // An elder uncle has a later record.
  expect outcome(21, 24) == ("堂弟", :corrected)  // A cousin is a daughter's son.
  expect outcome(21, 11) == ("祖父", :corrected)  // A grandfather is on the mother's side.
  expect outcome(36, 37) == ("弟", :corrected)    // The order is unknown.
  expect outcome(18, 3) == ("父亲", :corrected)   // That's so only in the birth line.
}

test "a label is neither confirmed nor corrected if the table has no term" {
  expect outcome(17, 11) == ("祖父", :unchecked)
}

// The younger son has the earlier record.
const two_sons: List<Str> = [
  "1,父,M,1,,,,,,,", "2,次,M,2,,2,1,,,,", "3,长,M,2,,1,1,,,,", "4,客,M,1,,,,,,,",
]

test "compare shows the path behind each correction, and counts every pair" with scenarios {
  with_book(() => {
    write_file("sons", clan_file(two_sons))
    expect run_command("compare sons terms") == printed([
      "次 #2 → 长 #3",
      "  old label: 弟 (corrected)",
      "  both lines: 兄, same generation",
      "    brother 长 #3 (older than 次 #2)",
      "",
      "长 #3 → 次 #2",
      "  old label: 兄 (corrected)",
      "  both lines: 弟, same generation",
      "    brother 次 #2 (younger than 长 #3)",
      "",
      "12 compared: 4 confirmed, 2 corrected, 6 not in the table",
    ])
  })
}

test "compare can list all of one person's labels" with scenarios {
  with_book(() => {
    write_file("sons", clan_file([two_sons[0], two_sons[1], two_sons[3]]))
    expect run_command("compare sons terms --from 父 --all") == printed([
      "父 #1 → 次 #2",
      "  old label: 儿子 (confirmed)",
      "  both lines: 儿子, 1 generation below",
      "    son 次 #2",
      "",
      "父 #1 → 客 #4",
      "  old label: 堂弟 (not in the table)",
      "  both lines: no recorded relation",
      "",
      "2 compared: 1 confirmed, 0 corrected, 1 not in the table",
    ])
  })
}

test "a label is judged by the line that has a term, if only one does" with scenarios {
  clan = clan_file(["1,父,M,1,,,,,,,", "2,甲,M,2,,,1,,3,,", "3,嗣,M,1,,,,,,,", "4,客,F,2,,,,,,,"])
  with_files(clan, table_file(["adoptive father,嗣父", "father,父亲"]), () => {
    expect run_command("compare clan terms --from 甲 --all") == printed([
      "甲 #2 → 父 #1",
      "  old label: 父亲 (confirmed)",
      "  birth line: 父亲, 1 generation above",
      "    father 父 #1",
      "  adoptive line: no recorded relation",
      "",
      "甲 #2 → 嗣 #3",
      "  old label: 叔父 (corrected)",
      "  birth line: no recorded relation",
      "  adoptive line: 嗣父, 1 generation above",
      "    adoptive father 嗣 #3",
      "",
      "甲 #2 → 客 #4",
      "  old label: 堂妹 (not in the table)",
      "  both lines: no recorded relation",
      "",
      "3 compared: 1 confirmed, 1 corrected, 1 not in the table",
    ])
  })
}

test "a full-width space after a term isn't a correction" with scenarios {
  with_book(() => {
    write_file("son", clan_file(two_sons[..2]))
    write_file("padded", "path,term\nfather,父亲\u{3000}\nson,儿子\n")
    expect run_command("compare son padded")
      == printed(["2 compared: 2 confirmed, 0 corrected, 0 not in the table"])
  })
}

test "an empty clan has nothing to compare" with scenarios {
  with_book(() => {
    write_file("nobody", clan_file([]))
    expect run_command("compare nobody terms")
      == printed(["0 compared: 0 confirmed, 0 corrected, 0 not in the table"])
  })
}

test "compare prints just the labels that the table contradicts, each with all of its paths" (
  shape: Shape,
  seed: u64,
  lists_all: Bool,
) with scenarios {
  people = invent(shape, seed, clan_size)
  var rng = random.new(seed), expected = List<Block>(), verdicts = List<Str>()
  for speaker in 0..clan_size {
    birth = model.paths_from(people, :birth, speaker)
    adoptive = model.paths_from(people, :adoptive, speaker)
    var labels = List<Text>()
    for relative in 0..clan_size {
      terms = (birth[relative] + adoptive[relative]).filter_map(plain_term)
      label = rng.choice(terms + ["stranger"]) else panic("there's always one")
      labels.push(label)
      if relative == speaker { continue }

      verdict = if terms.any(term => term != label) {
        "corrected"
      } else if terms.is_empty() {
        "not in the table"
      } else {
        "confirmed"
      }

      verdicts.push(verdict)
      if lists_all or verdict == "corrected" {
        heading: List<Text> = [
          "{plain_label(speaker)} → {plain_label(relative)}",
          "  old label: {label} ({verdict})",
        ]
        expected.push(plain_block(heading, birth[relative], adoptive[relative]))
      }
    }

    OldTerms.labels.answer_next(labels)
  }

  counts = ["confirmed", "corrected", "not in the table"].map(
    word => "{verdicts.count(each => each == word)} {word}"
  )
  with_files(plain_clan(people), plain_table(), () => {
    run = run_command(if lists_all { "compare clan terms --all" } else { "compare clan terms" })
    expect run.exit_code == 0 and run.stderr == ""
    var blocks = run.stdout.split_text("\n\n").list()
    expect blocks.pop() == "42 compared: {counts.join(", ")}\n"
    expect blocks.map(block => read_block(block, 2)) == expected
  })
}

test "compare stops, with no totals, if the older function fails" with scenarios {
  OldTerms.labels.answer_next(glue.LibraryError { message: "KeyError" })
  with_book(() => {
    expect run_command("compare clan terms")
      == CommandResult { exit_code: 1, stderr: "kinship: the older function failed: KeyError\n" }
  })
}

type OneLabel {}

OneLabel is OldTerms {
  fn labels(self, _speaker: OldRecord, _relatives: [OldRecord]) -> List<Text> { ["兄"] }
}

test "labels that don't line up with the records are refused" with OldTerms = OneLabel {} {
  expect compared(clan_file(["1,甲,M,1,,,,,,,", "2,乙,M,1,,,,,,,"]), [0]) fails WrongLabelCount {
    expected: 2,
    returned: 1,
  }
}
