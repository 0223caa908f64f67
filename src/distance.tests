// Which of the generations from 3 below to 3 above the distance includes.
fn included(text: Str) -> List<Int> {
  distance = Distance.parse(text) else panic("\"{text}\" is refused")
  [-3, -2, -1, 0, 1, 2, 3].filter(generations => distance.includes(generations))
}

expect included("same") == [0]
expect included("2 above") == [2]
expect included("2 below") == [-2]
expect included("1+ above") == [1, 2, 3]
expect included("2+\u{3000} below") == [-3, -2]
expect included("002 above") == [2]

test "a distance is from 1 to 999" {
  count = each(0..=1001)
  expect (Distance.parse("{count}{each("", "+")} {each("above", "below")}") is not none)
    == (1 <= count <= 999)
}

test "nothing else is a distance" {
  text = each(
    "",
    "1",
    "above",
    "+ above",
    "1above",
    "1+above",
    "1 + above",
    "1++ above",
    "+1 above",
    "-1 above",
    "1.0 above",
    "一 above",
    "1 up",
    "1 Above",
    "1 above same",
    "same+",
    "0 same",
    "1 same",
    "99999999999999999999 above",
  )
  expect Distance.parse(text) is none
}
