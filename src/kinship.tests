// What the people of book/clan.csv call each other, by the table in book/terms.csv.
import ./book { Book }
import ./tests/helpers/samples { clan_text }
import ./tests/helpers/tables { shipped_terms }

fn calls(speaker: Str, relative: Str, line: Line = :birth) -> Text {
  book = Book.parse(clan_text)
  from = book.records.find_where(record => record.name == speaker) else panic("no {speaker}")
  to = book.records.find_where(record => record.name == relative) else panic("no {relative}")
  kinship = Kinship(book.clan, shipped_terms)
  answer = kinship.viewpoint(from).answer(to)
  found = if line is :birth { answer.birth } else { answer.adoptive }
  found.map(relation => relation.term?.text else "?").join(" ")
}

test "an uncle is elder or younger by birth, whatever his record number" {
  expect calls("陈世安", "陈文仁") == "伯父" and calls("陈世安", "林月娥") == "伯母"
  expect calls("陈世平", "陈文礼") == "叔父" and calls("陈世平", "张氏") == "婶母"
}

test "cousins are told apart by the side of the family" {
  expect calls("陈世平", "陈世安") == "堂弟"
  expect calls("陈世平", "周家栋") == "姑表弟"
  expect calls("陈世平", "林有福") == "舅表弟"
  expect calls("陈世平", "吴玉梅") == "姨表妹"
  expect calls("周家栋", "陈世平") == "舅表兄"
}

test "the youngest branch's son can be the elder cousin" {
  expect calls("陈世康", "陈世安") == "堂兄"
  expect calls("陈永丰", "陈永泰") == "再从兄"
}

test "twins go by their ranks" { expect calls("陈永年", "陈永丰") == "兄" }

test "an unknown order gets a term that doesn't give one" {
  expect calls("陈永清", "陈永明") == "兄弟"
  expect calls("陈世康", "林有福") == "舅表兄弟"
  expect calls("陈文仁", "陈文淑") == "姐妹"
}

test "an adopted heir and his son have a term in each line" {
  expect calls("陈世宁", "陈文义") == "伯父" and calls("陈世宁", "陈文义", :adoptive) == "嗣父"
  expect calls("陈世宁", "陈文礼") == "父亲" and calls("陈世宁", "陈文礼", :adoptive) == "叔父"
  expect calls("陈世宁", "陈世兰") == "堂姐" and calls("陈世宁", "陈世兰", :adoptive) == "姐"
  expect calls("陈永和", "陈文义") == "伯祖父" and calls("陈永和", "陈文义", :adoptive) == "祖父"
}

test "a cousin marriage gives both terms, the closer first" {
  expect calls("陈世康", "周秀云") == "妻子 姑表妹"
  expect calls("陈世康", "陈文淑") == "岳母 姑母"
}
