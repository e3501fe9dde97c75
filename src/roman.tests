const signs: List<(Int, Text)> = [
  (1000, "m"),
  (900, "cm"),
  (500, "d"),
  (400, "cd"),
  (100, "c"),
  (90, "xc"),
  (50, "l"),
  (40, "xl"),
  (10, "x"),
  (9, "ix"),
  (5, "v"),
  (4, "iv"),
  (1, "i"),
]

// Takes the largest sign that fits, again and again.
fn plain_numeral(number: Int) -> Text {
  var text = "", rest = number
  for (value, sign) in signs {
    while rest >= value {
      text.add(sign)
      rest -= value
    }
  }

  text
}

// Since each reads back, no two numbers have the same numeral.
test "every number has its usual numeral, which reads back" {
  expect spell(largest) == "mmmcmxcix"
  for number in 1..=largest {
    expect spell(number) == plain_numeral(number) and numeral(number) == spell(number).bytes
    expect parse(spell(number)) == Size(number)
  }
}

test "a numeral in any other form is refused" {
  for text in ["", "iiii", "IV", "vv", "ic", "vx", "ixi", "viiii", "mmmm", "iij", "ⅳ", "4", "i "] {
    expect parse(text) is none
  }
}
