import server/scenarios { run_command, write_file }
import ./tests/helpers/commands { expect_clan_refused, refused, with_book }
import ./tests/helpers/samples { bad_date_message, clan_file }

expect BirthDate.parse("1902") == :in_year(1902)
expect BirthDate.parse("1902-03") == :in_month(1902, 3)
expect BirthDate.parse("1902-02-30") == :on_day(1902, 2, 30)

test "an early year, such as a reign's, is written with zeros in front" {
  expect BirthDate.parse("001") == :in_year(1) and BirthDate.parse("0038") == :in_year(38)
  expect BirthDate.parse(each("0", "38", "10000") + each("", "-03", "-03-15")) is none
}

test "a year is read just if it has three or four digits and is from 1 to 9998" {
  digits = each(1..=5)
  for number in 0..10.pow(digits) {
    written = number.zero_pad(digits)
    expected: List<BirthDate?> = if digits is 3 | 4 and 1 <= number <= 9998 {
      [:in_year(number), :in_month(number, 3), :on_day(number, 3, 5)]
    } else {
      [none, none, none]
    }

    expect [written, "{written}-03", "{written}-3-5"].map(text => BirthDate.parse(text)) == expected
  }
}

test "what isn't a date is refused" {
  text = each("", "c1902", "-1902", "1902-", "1902-13", "1902-00", "1902-1-32", "1902-1-1-1")
  expect BirthDate.parse(text) is none
  expect BirthDate.parse("99999999999999999999") is none
}

test "a date with no dashes, or a zero for an unknown year, decides no order" with scenarios {
  born = each("19020315", "190203", "0", "0000-03-15")
  with_book(() => {
    write_file("sons", clan_file([
      "1,父,M,1,,,,,,,",
      "2,甲,M,2,1905,,1,,,,",
      "3,乙,M,2,{born},,1,,,,",
    ]))
    expect run_command("term sons terms 2 3") == refused("sons:4: {bad_date_message}")
  })
}

test "a placeholder or a shortened year decides no order" with scenarios {
  born = each("9999", "02-03-15", "02-03")
  with_book(
    () => expect_clan_refused(
      ["1,陈父,M,1,,,,,,,", "2,甲,M,2,1905,,1,,,,", "3,乙,M,2,{born},,1,,,,"],
      "4: {bad_date_message}",
    )
  )
}

fn son(father: Size? = none, rank: Rank? = none, born: Str = "") -> Birth {
  Birth { sex: :male, father, rank, date: BirthDate.parse(born) }
}

test "dates decide, as far as they go" {
  expect seniority(son(born: "1901"), son(born: "1902-01")) == :elder
  expect seniority(son(born: "1902-03-02"), son(born: "1902-03-01")) == :younger
  expect seniority(son(born: "1902"), son(born: "1902-12-31")) is none
  expect seniority(son(born: "1902"), son()) is none
}

test "rank decides between twins, and between brothers with no dates" {
  expect seniority(son(7, 1, "1902-03-01"), son(7, 2, "1902-03-01")) == :elder
  expect seniority(son(7, 3), son(7, 2)) == :younger
}

test "rank 1 is elder than a blank rank, and no other rank says anything against one" {
  expect seniority(son(7, 1), son(7)) == :elder and seniority(son(7), son(7, 1)) == :younger
  expect seniority(son(7, 2), son(7)) is none and seniority(son(7), son(7, 9)) is none
  expect seniority(son(7, 1), son(8)) is none and seniority(son(rank: 1), son()) is none
  expect seniority(son(7, 1), Birth { ..son(7), sex: :female }) is none
}

test "rank says nothing about cousins, or about a brother and a sister" {
  expect seniority(son(7, 1), son(8, 5)) is none
  expect seniority(son(rank: 1), son(rank: 2)) is none
  expect seniority(son(7, 1), Birth { ..son(7, 2), sex: :female }) is none
}
