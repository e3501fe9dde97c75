fn shown(token: Token) -> Text {
  match token {
    :word(word) => word.utf8_lossy()
    :line_end => "<line>"
    :page_end => "<page>"
  }
}

fn tokens(text: [u8]) -> Text {
  var found = List<Text>()
  _ = scan(text, true, token => found.push(shown(token)))
  found.join(" ")
}

test "spaces, punctuation and hyphens separate words" {
  expect tokens("") == ""
  expect tokens("  To be, or not—to “be”?") == "To be or not to be"
  expect tokens("well-known snake_case 2nd note²") == "well known snake case 2nd note"
  expect tokens("\u{feff}first") == "first"
}

test "one joiner inside a word belongs to it" {
  expect tokens("o'er ne’er rock'n'roll") == "o'er ne’er rock'n'roll"
  expect tokens("'tis the kings' a''b") == "tis the kings a b"
  expect tokens("con\u{ad}cord con\u{ad}\ncord") == "con\u{ad}cord con <line> cord"
}

test "words can be in any script, and a mark never begins one" {
  expect tokens("μῆνιν ἄειδε, слово; हिन्दी") == "μῆνιν ἄειδε слово हिन्दी"
  expect tokens("cafe\u{301} \u{301}a ❤\u{fe0f}") == "cafe\u{301} a"
}

test "only a line feed ends a line, and only a form feed ends a page" {
  expect tokens("a\r\n\nb\rc\n\u{c}d") == "a <line> <line> b c <line> <page> d"
}

test "text that isn't UTF-8 is refused" {
  expect tokens([0xff, 0xfe]) fails NotUtf8 {}
  expect tokens(['a', 0xe9, 'b']) fails NotUtf8 {}
  expect tokens(['a', 0xc3]) fails NotUtf8 {}
}

table Fragment | text: Str {
  letter       | "a"
  long         | "Constantinople"
  accented     | "é"
  wide         | "𝔞"
  mark         | "\u{301}"
  apostrophe   | "'"
  curly        | "’"
  dash         | "—"
  space        | " "
  line         | "\n"
  page         | "\u{c}"
}

test "a text has the same tokens wherever it's cut in two" (fragments: List<Fragment>, cut: u16) {
  text = fragments.map(fragment => fragment.text).join("")
  var found = List<Text>()
  first_piece = text.bytes[..Int(cut) % (text.size + 1)]
  covered = scan(first_piece, false, token => found.push(shown(token)))
  _ = scan(text.bytes[covered..], true, token => found.push(shown(token)))
  expect found.join(" ") == tokens(text)
}
