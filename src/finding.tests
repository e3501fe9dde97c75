with Known = lexicon.Lexicon(["the"])

// These lie on both sides of the sizes at which a word fills half of its slot, and all of it.
table Sample     | text: Str {
  the            | "The"
  one            | "a"
  eight          | "abcdefgh"
  nine           | "abcdefghi"
  other_nine     | "abcdefghj"
  twelve         | "abcdefghijkl"
  other_twelve   | "abcdefghijkm"
  thirteen       | "abcdefghijklm"
  other_thirteen | "abcdefghijkln"
  seventeen      | "abcdefghijklmnopq"
}

// Finds the words of each text in turn, with "the" left out, and compares with the lexicon alone.
fn expect_same_as_the_lexicon(texts: [Text]) {
  var finder = Box.of(Finder()), window = Window()
  for text in texts {
    _ = window.scan(text, true)
    found = finder.value.find(window).filter(word => word.form != lexicon.left_out)
    expected: List<Text> =
      text.lower_ascii().words().map(word => copy word).filter(word => word != "the")
    expect found.map(word => word.form) == expected.map(word => Known.add_word(word))
    expect found.map(word => window.text[word.start..word.end].utf8_lossy()) == expected
  }
}

test "the cache changes no answer" (windows: List<List<Sample>>) {
  expect_same_as_the_lexicon(windows.map(samples => samples.map(sample => sample.text).join(" ")))
}

test "words that share a slot are told apart" {
  text = List.filled_by(1200, i => "abcdefgh{i}").join(" ")
  other = List.filled_by(2000, i => "{i}").join(" ")
  expect_same_as_the_lexicon([text, other, text, other])
}

test "a window can be full of words" {
  expect_same_as_the_lexicon(List.filled(2, "a ".repeat(most_words)))
}
