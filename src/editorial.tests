test "a spelling is listed under its headword, and any other word under itself" {
  editorial =
    Editorial.from_table("\u{feff}# The First Folio\r\nLove: loue, LUV  # common\n\nover:o’er")
  for form in ["love", "Loue", "luv"] { expect editorial.headword_of(form) == "love" }
  expect editorial.headword_of("O'er") == "over"
  expect editorial.headword_of("Common") == "common"
}

test "a headword may have several lines, and a spelling may be repeated" {
  editorial = Editorial.from_table("love: loue love\nlove: luv loue\nalone:")
  for form in ["love", "loue", "luv"] { expect editorial.headword_of(form) == "love" }
}

test "a spelling can't have two headwords" {
  expect Editorial.from_table("than: then\nthem: then") fails BadLine {
    number: 2,
    problem: :two_headwords("then", "than", "them"),
  }

  expect Editorial.from_table("a: b\nb: c") fails BadLine {
    number: 2,
    problem: :two_headwords("b", "a", "b"),
  }

  expect Editorial.from_table("b: c\na: b") fails BadLine {
    number: 2,
    problem: :two_headwords("b", "b", "a"),
  }
}

test "a line that can't be understood is refused" {
  for line in ["love loue", ": loue", "true love: loue"] {
    expect Editorial.from_table(line) fails BadLine { number: 1, problem: :no_headword }
  }

  expect Editorial.from_table("\ntoday: to-day") fails BadLine {
    number: 2,
    problem: :not_one_word("to-day"),
  }

  expect Editorial.from_table("it: 'tis") fails BadLine {
    number: 1,
    problem: :not_one_word("'tis"),
  }

  expect Editorial.from_table(['a', ':', 0xe9]) fails BadLine { number: 1, problem: :not_utf8 }
}

test "excluding any spelling of a word excludes them all" {
  var editorial = Editorial.from_table("the: ye\nlove: loue")
  editorial.exclude("AND, of\n{each("the", "ye")} # love")
  for form in ["and", "Of", "The", "ye"] { expect editorial.headword_of(form) is none }
  expect editorial.headword_of("loue") == "love"
}
