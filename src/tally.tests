// Counts the words as one text, with a space after each.
fn Tally.add_all(edit self, words: [Text]) -> List<Form> {
  var text = "", edges = List<Size>(), found = List<Form>()
  for word in words {
    edges.extend([text.size, text.size + word.size])
    text.add("{word} ")
  }

  @add_words(text, edges, edit found)
  found
}

fn expect_same_as_a_map(words: [Text]) {
  var tally = Tally(), model = Map<Text, (Int, Int)>()
  found = tally.add_all(words)
  expect found.size == words.size
  for index, word in words {
    next_form = model.size
    edit entry = model.get_or_insert(word, (next_form, 0))
    entry.1 += 1
    expect found[index] == entry.0
  }

  counted = tally.finish()
  expect counted.counts.size == model.size and counted.forms.count() == model.size
  for word, (form, count) in model {
    expect counted.forms.at(form) == word.bytes and counted.counts[form] == count
  }
}

// These lie on both sides of the sizes at which a word fills half of its key, and all of it.
table Sample      | text: Str {
  one             | "a"
  capital         | "A"
  seven           | "abcdefg"
  eight           | "abcdefgh"
  nine            | "abcdefghi"
  other_nine      | "abcdefghj"
  sixteen         | "abcdefghijklmnop"
  other_sixteen   | "abcdefghijklmnoq"
  seventeen       | "abcdefghijklmnopq"
  other_seventeen | "abcdefghijklmnopr"
  greek           | "ἄνθρωπος"
}

test "a tally agrees with a map" (samples: List<Sample>) {
  expect_same_as_a_map(samples.map(sample => "{sample.text}"))
}

test "forms keep their numbers as the table grows" {
  words = List.filled_by(3000, i => "{i * i * i}")
  expect_same_as_a_map(words + words.reversed())
}

test "two long words with the same key are still two forms" {
  var tally = Tally()
  long = "honorificabilitudinitatibus"
  _ = tally.add_new("something else", key_of(long, 0, long.size))
  expect tally.add_all([long, long]) == [1, 1]
}
