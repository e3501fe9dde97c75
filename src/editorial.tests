import ./editors_file { BadLine }

test "a spelling is listed under its headword, and any other word under itself" {
  editorial =
    Editorial.from_table("\u{feff}# The First Folio\r\nLove: loue, LUV  # common\n\nover:o’er")
  for form in ["love", "Loue", "luv"] { expect editorial.headword_of(form) == "love" }
  expect editorial.headword_of("O'er") == "over"
  expect editorial.headword_of("Common") == "common"
}

test "a headword may have several lines, and a spelling may be repeated" {
  editorial = Editorial.from_table("love: loue, love\nlove: luv, loue\nalone:")
  for form in ["love", "loue", "luv"] { expect editorial.headword_of(form) == "love" }
}

test "a spelling can't have two headwords" {
  expect Editorial.from_table("than: then\nthem: then") fails BadLine {
    number: 2,
    fault: :mistake(:two_headwords("then", "than", "them")),
  }

  expect Editorial.from_table("a: b\nb: c") fails BadLine {
    number: 2,
    fault: :mistake(:two_headwords("b", "a", "b")),
  }

  expect Editorial.from_table("b: c\na: b") fails BadLine {
    number: 2,
    fault: :mistake(:two_headwords("b", "b", "a")),
  }
}

test "a line that can't be understood is refused" {
  for line in ["love loue", ": loue", "true love: loue"] {
    expect Editorial.from_table(line) fails BadLine { number: 1, fault: :mistake(:no_headword) }
  }

  expect Editorial.from_table("\ntoday: to-day") fails BadLine {
    number: 2,
    fault: :mistake(:not_one_word("to-day")),
  }

  expect Editorial.from_table("love: luv loue") fails BadLine {
    number: 1,
    fault: :mistake(:not_one_word("luv loue")),
  }

  expect Editorial.from_table("it: 'tis") fails BadLine {
    number: 1,
    fault: :mistake(:not_one_word("'tis")),
  }

  expect Editorial.from_table(['a', ':', 0xe9]) fails BadLine {
    number: 1,
    fault: :in_text(:not_utf8),
  }
}

table Spacing | text: Str {
  space       | " "
  spaces      | "   "
  tab         | "\t"
  old_mac     | "\r"
  form_feed   | "\u{c}"
}

type Variant = loue | luv | my | selfe

// What stands between two commas.
type Item = empty | one(Variant) | two(Variant, Spacing, Variant)

fn Item.written(self) -> Text {
  match self {
    :empty => ""
    :one(word) => word.name
    :two(first, between, second) => "{first}{between.text}{second}"
  }
}

fn refusal_of(table: [u8]) -> BadLine<Problem>? {
  _ = Editorial.from_table(table) catch bad { return bad }
  none
}

test "a table is refused, or files just the spellings that stand whole between its commas" (
  items: List<Item>,
  around: Spacing?,
) {
  spacing = around?.text else ""
  table = "love:{items.map(item => "{spacing}{item.written()}{spacing}").join(",")}\n"
  if items.first_where(item => item is :two(_, _, _)) is some(several) {
    expect refusal_of(table)
      == BadLine { number: 1, fault: :mistake(:not_one_word(several.written())) }
    return
  }

  editorial = Editorial.from_table(table)
  for variant in Variant.all {
    headword = if items.has(:one(variant)) { "love" } else { variant.name }
    expect editorial.headword_of(variant.name) == headword
  }
}

test "excluding any spelling of a word excludes them all" {
  var editorial = Editorial.from_table("the: ye\nlove: loue")
  editorial.exclude("AND, of\n{each("the", "ye")} # love")
  for form in ["and", "Of", "The", "ye"] { expect editorial.headword_of(form) is none }
  expect editorial.headword_of("loue") == "love"
}
