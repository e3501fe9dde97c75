fn expect_same_as_a_map(words: [Text]) {
  var tally = Tally(), model = Map<Text, (Int, Int)>()
  for word in words {
    next_form = model.size
    edit entry = model.get_or_insert(word, (next_form, 0))
    entry.1 += 1
    expect tally.add(word) == entry.0
  }

  counted = tally.finish()
  expect counted.counts.size == model.size and counted.forms.count() == model.size
  for word, (form, count) in model {
    expect counted.forms.at(form) == word.bytes and counted.counts[form] == count
  }
}

// These lie on both sides of the size at which a word stops being its own key.
table Sample | text: Str {
  one        | "a"
  capital    | "A"
  seven      | "abcdefg"
  eight      | "abcdefgh"
  nine       | "abcdefghi"
  other_nine | "abcdefghj"
  greek      | "ἄνθρωπος"
}

test "a tally agrees with a map" (samples: List<Sample>) {
  expect_same_as_a_map(samples.map(sample => "{sample.text}"))
}

test "forms keep their numbers as the table grows" {
  words = List.filled_by(3000, i => "{i * i * i}")
  expect_same_as_a_map(words + words.reversed())
}

test "two long words with the same key are still two forms" {
  var tally = Tally()
  _ = tally.add_new("something else", key_of("Constantinople"))
  expect tally.add("Constantinople") == 1
}
