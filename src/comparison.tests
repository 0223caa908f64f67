import ./tests/helpers/samples { clan_file, clan_text }
import ./tests/helpers/tables { shipped_terms }

fn compared(text: Str, speakers: [Id]) -> List<Comparison> {
  book = Book.parse(text)
  var all = List<Comparison>()
  for_each(book, Kinship(book.clan, shipped_terms), speakers, pair => all.push(pair))
  all
}

// In the invented clan, a record's position is one less than its number.
fn outcome(speaker: Int, relative: Int) -> (Text, Verdict) {
  pair = compared(clan_text, [speaker - 1]).first_where(each => each.relative == relative - 1)
    else panic("every pair is compared")
  (pair.old_label, pair.verdict)
}

test "a right label is confirmed" { expect outcome(17, 3) == ("父亲", :confirmed) }

test "each kind of mistake is corrected" {
  expect outcome(17, 5) == ("叔父", :corrected)   // An elder uncle has a later record.
  expect outcome(21, 24) == ("堂弟", :corrected)  // A cousin is a daughter's son.
  expect outcome(21, 11) == ("祖父", :corrected)  // A grandfather is on the mother's side.
  expect outcome(36, 37) == ("弟", :corrected)    // The order is unknown.
  expect outcome(18, 3) == ("父亲", :corrected)   // That's so only in the birth line.
}

test "a label is neither confirmed nor corrected if the table has no term" {
  expect outcome(17, 11) == ("祖父", :unchecked)
}

type OneLabel {}

OneLabel is OldTerms {
  fn labels(self, _speaker: OldRecord, _relatives: [OldRecord]) -> List<Text> { ["兄"] }
}

test "labels that don't line up with the records are refused" with OldTerms = OneLabel {} {
  expect compared(clan_file(["1,甲,M,1,,,,,,,", "2,乙,M,1,,,,,,,"]), [0]) fails WrongLabelCount {
    expected: 2,
    returned: 1,
  }
}
