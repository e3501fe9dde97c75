import sim
import tasks
import ./words

fn vocabulary_of(text: Str, editorial: Editorial) -> Vocabulary {
  var known = lexicon.Lexicon(), counted = Tally()
  for word in text.words() {
    form = known.add_word(word)
    counted.make_room(Int(form) + 1)
    counted.add_all([form], [0], [tally.one_of_size(6)])
  }

  Vocabulary.of(known.finish(), counted, editorial)
}

fn Vocabulary.all(self) -> List<(Text, Size)> {
  var found = List<(Text, Size)>()
  _ = @entries.each(
    0,
    @entries.count,
    entry => found.push((entry.headword.utf8_lossy(), entry.total.count)),
  )
  found
}

fn Vocabulary.names(self) -> List<Text> { @all().map(entry => entry.0) }
fn Vocabulary.counts(self) -> List<Size> { @all().map(entry => entry.1) }

test "a headword's count is the sum of its included forms' counts" {
  var editorial = Editorial.from_table("love: loue\nunused: vnused\nzeal: ardour")
  editorial.exclude("the")
  found = vocabulary_of("Loue the Élan loue ardour Loue élan The face", editorial)
  expect found.names() == ["élan", "face", "love", "zeal"]
  expect found.counts() == [2, 1, 3, 1]
  expect found.headword_of == [no_headword, 2, no_headword, 0, 2, 3, 0, no_headword, 1]
}

test "spellings with the same bare letters stay apart" {
  found = vocabulary_of("we'll well We’ll Well", Editorial())
  expect found.names() == ["well", "we'll"] and found.counts() == [2, 2]
}

test "no text has no headwords" { expect vocabulary_of("", Editorial()).names() == [] }

test "words that begin with the same eight bytes are ordered by the rest" {
  in_order: List<Text> = [
    "abcdefg", "abcdefgh", "abcdéfgh", "abcdefgha", "abcdefghijklmnop", "abcdefghijklmnopq",
    "abcdefghz",
  ]

  expect vocabulary_of((in_order.reversed() + in_order).join(" "), Editorial()).names() == in_order
}

test "a form that's sorted into two places stops the program" {
  var known = lexicon.Lexicon()
  _ = known.add_word("a")
  keys = known.finish()
  order = sorted_forms(keys)
  expect gather(order, keys, Tally()).names() == ["a"]
  sim.allow_panics(1)
  expect tasks.isolated(() => gather(order + order, keys, Tally()).names()) fails tasks.StopReport {
    ..,
  }
}

test "a form that the sort drops stops the program" {
  var known = lexicon.Lexicon()
  for word in ["a", "b", "c"] { _ = known.add_word(word) }
  keys = known.finish()
  var order = sorted_forms(keys)
  _ = order.remove(each(0..3))
  sim.allow_panics(1)
  expect tasks.isolated(() => gather(order, keys, Tally()).names()) fails tasks.StopReport { .. }
}

test "words from all over Unicode are each under their own headword" {
  var written = List<Text>()
  for code in 0..=0x10_ffff by 7 {
    char = Char.of(u32(code)) else continue
    if words.is_one_word("{char}") { written.push("{char}".repeat(1 + code % 6)) }
  }

  found = vocabulary_of(written.join(" "), Editorial())
  names = found.names()
  for index, word in written {
    expect names[found.headword_of[index + 1]] == spelling.of(word)
  }
}
