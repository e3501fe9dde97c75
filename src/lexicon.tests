// Looks the words up as one text, with a space after each.
fn Lexicon.forms_of(edit self, words: [Text]) -> List<Form?> {
  text = words.join(" ") + " ".repeat(key_bytes)
  var queries = List<Query>(), start: Size = 0
  for word in words {
    queries.push(Query.of(text, start, start + word.size))
    start += word.size + 1
  }

  if not @find(text, edit queries) { @add(text, edit queries) }
  queries.map(query => query.form)
}

fn expect_same_as_a_map(words: [Text]) {
  var lexicon = Lexicon(), model = Map<Text, Form>()
  expected: List<Form?> = words.map(word => {
    next_form = Form(model.size + 1)
    some(model.get_or_insert(word, next_form))
  })

  // The words are new the first time, and known the second.
  for _ in 0..2 { expect lexicon.forms_of(words) == expected }
  expect words.map(word => lexicon.find_word(word)) == expected
  expect lexicon.find_word("absent") is none
  forms = lexicon.finish()
  expect forms.count() == model.size + 1
  for word, form in model { expect forms.at(form) == word.bytes }
}

// These lie on both sides of the sizes at which a word fills half of its key, and all of it.
table Sample      | text: Str {
  one             | "a"
  capital         | "A"
  seven           | "abcdefg"
  eight           | "abcdefgh"
  nine            | "abcdefghi"
  other_nine      | "abcdefghj"
  sixteen         | "abcdefghijklmnop"
  other_sixteen   | "abcdefghijklmnoq"
  seventeen       | "abcdefghijklmnopq"
  other_seventeen | "abcdefghijklmnopr"
  greek           | "ἄνθρωπος"
}

test "a lexicon agrees with a map" (samples: List<Sample>) {
  expect_same_as_a_map(samples.map(sample => "{sample.text}"))
}

test "forms keep their numbers as the table grows" {
  words = List.filled_by(3000, i => "{i * i * i}")
  expect_same_as_a_map(words + words.reversed())
}

test "two long words with the same key are still two forms" {
  var lexicon = Lexicon()
  (long, other) = ("honorificabilitudinitatibus", "something else altogether")
  _ = lexicon.find_or_insert(other, Query { ..Query.of(long, 0, long.size), end: other.size })
  expect lexicon.forms_of([long, long]) == [2, 2]
}
