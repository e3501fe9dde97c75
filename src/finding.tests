// These lie on both sides of the sizes at which a word fills half of its slot, and all of it.
table Sample     | text: Str {
  the            | "The"
  one            | "a"
  eight          | "abcdefgh"
  nine           | "abcdefghi"
  other_nine     | "abcdefghj"
  twelve         | "abcdefghijkl"
  other_twelve   | "abcdefghijkm"
  thirteen       | "abcdefghijklm"
  other_thirteen | "abcdefghijkln"
  seventeen      | "abcdefghijklmnopq"
}

// Finds the words of each text in turn, with "the" left out, and compares with the lexicon alone.
fn expect_same_as_the_lexicon(texts: [Text]) {
  var known = lexicon.Lexicon()
  var finder = Box.of(Finder(Sieve(edit known, ["the"]))), window = Window()
  with Known = take known {
    for text in texts {
      _ = window.scan(text, true)
      finder.value.find(window)
      found = List.filled_by(
        finder.value.count,
        i => (finder.value.forms[i], u16(finder.value.kept[i] >> 32)),
      )
      var expected = List<(Form, u16)>(), start = 0
      for word in text.lower_ascii().split(' ') {
        if word is not "" | "the" { expected.push((Known.add_word(word), u16(start))) }
        start += word.size + 1
      }

      expect found.filter(word => word.0 != lexicon.left_out) == expected
    }
  }
}

test "the cache changes no answer" (windows: List<List<Sample>>) {
  expect_same_as_the_lexicon(windows.map(samples => samples.map(sample => sample.text).join(" ")))
}

test "words that share a slot are told apart" {
  text = List.filled_by(1200, i => "abcdefgh{i}").join(" ")
  other = List.filled_by(2000, i => "{i}").join(" ")
  expect_same_as_the_lexicon([text, other, text, other])
}

test "a window can be full of words" {
  expect_same_as_the_lexicon(List.filled(2, "a ".repeat(most_words)))
}

test "a word that's too long for a window is sifted like any other" {
  var known = lexicon.Lexicon()
  finder = Box.of(Finder(Sieve(edit known, ["the"])))
  with Known = take known {
    expect finder.value.find_long("The") == lexicon.left_out
    expect finder.value.find_long("Them") == Known.add_word("them")
  }
}
