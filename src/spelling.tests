test "differences that a reader wouldn't call spelling are ignored" {
  expect of("LOVE") == "love"
  expect of("O’er") == "o'er"
  expect of("CAFE\u{301}") == "café"
  expect of("con\u{ad}cord") == "concord"
  expect of("ﬁrſt") == "first"
  expect of("ΛΌΓΟΣ") == "λόγος"
}

test "a combining grapheme joiner makes no difference" {
  expect of("a\u{34f}e") == "ae"
  expect of("Alëuten") == of("Ale\u{34f}\u{308}uten")
}

test "a lunate sigma is the sigma that its place in the word calls for" {
  expect of(each("ϲοφόϲ", "Ϲοφόϲ", "ϹΟΦΌϹ", "σοφός")) == "σοφός"
  expect of("θάλαϲϲα") == "θάλασσα"
}

// The first is ὅσα with its last vowel elided, and the second is another word.
test "a small sigma that's final or not stays as it was written" {
  expect of("ὅσ") == "ὅσ" and of("ὅς") == "ὅς"
}

test "accents, apostrophes and a sharp s still count" {
  expect of("Résumé") == "résumé"
  expect of("We'll") == "we'll"
  expect of("Maße") == "maße"
}

test "accents and apostrophes only break ties in the order" {
  in_order = [
    "2nd", "masse", "maße", "mast", "resume", "résumé", "resumed", "we", "weld", "well", "we'll",
    "wells", "zeal", "ἄλφα", "βῆτα", "ὦ",
  ]

  expect in_order.reversed().sorted_by(word => sort_key(word)) == in_order
}

fn expect_in_order(in_order: [Str]) {
  expect in_order.reversed().sorted_by(word => sort_key(of(word))) == in_order
}

test "an iota subscript, a point and a scribe's mark are accents too" {
  expect_in_order(["ἀγών", "ᾄδω", "ἀεί"])
  expect_in_order(["אָב", "אבד", "אֶת"])
  expect_in_order(["كَتَبَ", "كُتُب", "كَلْب"])
  expect_in_order(["бг\u{483}а", "бгъ"])
  expect_in_order(["p\u{1dd1}a", "pb"])
}

test "the bare word comes first even if it has a final sigma or a sharp s" {
  expect_in_order(["μας", "μάς"])
  expect_in_order(["heissts", "heißts", "heißt's"])
}

// A piece of a word, and the letters that it's ordered by.
table Piece    | text: Str        | letters: Str {
  a            | "a"              | "a"
  acute        | "á"              | "a"
  apostrophe   | "a'a"            | "aa"
  ur_above     | "a\u{1dd1}"      | "a"
  dotted_above | "a\u{1ab2}"      | "a"
  half_tie     | "a\u{fe20}"      | "a"
  s            | "s"              | "s"
  sharp_s      | "ß"              | "ss"
  alpha        | "α"              | "α"
  tonos        | "ά"              | "α"
  subscript    | "ᾳ"              | "α"
  iota         | "ι"              | "ι"
  final_sigma  | "ς"              | "σ"
  titlo        | "г\u{483}"       | "г"
  alef         | "\u{5d0}"        | "\u{5d0}"
  qamats       | "\u{5d0}\u{5b8}" | "\u{5d0}"
  fatha        | "\u{643}\u{64e}" | "\u{643}"
  quranic      | "\u{643}\u{6e1}" | "\u{643}"
  syriac       | "\u{712}\u{730}" | "\u{712}"
  ka           | "क"              | "क"
  vowel_sign   | "कु"              | "कु"
  virama       | "क्"              | "क्"
  thai_vowel   | "กิ"              | "กิ"
}

fn text_of(word: [Piece]) -> Text { word.map(piece => piece.text).join("") }
fn key_of(word: [Piece]) -> List<u8> { sort_key(of(text_of(word))) }
fn letters_of(word: [Piece]) -> Text { word.map(piece => piece.letters).join("") }

test "words are ordered by their letters, whatever accents they have" (
  start: List<Piece>,
  end: List<Piece>,
  other_end: List<Piece>,
) {
  for piece in Piece.all {
    for other_piece in Piece.all {
      (word, other) = (start + [piece] + end, start + [other_piece] + other_end)
      if letters_of(word) < letters_of(other) { expect key_of(word) < key_of(other) }
    }
  }
}

// Folding changes ß and ς, though neither has an accent.
fn Piece.is_bare(self) -> Bool { @text == @letters or self is :sharp_s | :final_sigma }

test "of two words with the same letters, a bare one comes first" (
  start: List<Piece>,
  end: List<Piece>,
) {
  (bare_start, bare_end) =
    (start.filter(piece => piece.is_bare()), end.filter(piece => piece.is_bare()))
  for piece in Piece.all.filter(piece => not piece.is_bare()) {
    for last in Piece.all.filter(last => last.is_bare()) {
      (before, after) = (text_of(bare_start), text_of(bare_end + [last]))
      expect sort_key(before + piece.letters + after) < sort_key(before + piece.text + after)
    }
  }
}

test "a key gives its spelling back" (word: Text) {
  if word.has('\0') { return }  // An input that has one is refused, so no spelling does.
  expect from_sort_key(sort_key(word)) == word.bytes
}

// Returns every character of a general category, such as "Mn", or of several, such as "M".
fn chars_in(category: Str) -> List<Char> {
  ranges = unicode.category_ranges(category) else panic("it's a category")
  var chars = List<Char>()
  for i in 0..ranges.size by 2 {
    for code in ranges[i]..=ranges[i + 1] {
      chars.push(Char.of(u32(code)) else panic("it isn't a surrogate"))
    }
  }

  chars
}

test "every capital is spelled as its small letter, anywhere in a word" {
  for capital in chars_in("Lu") + chars_in("Lt") + chars_in("Nl") {
    for form in ["{capital}", "{capital}α", "α{capital}α", "α{capital}", "α{capital}\u{323}"] {
      expect of(form) == of(unicode.lower(form))
    }
  }
}

test "no letter is spelled with another style of apostrophe, or with one at its start" {
  for letter in chars_in("L").filter(letter => words.is_one_word("{letter}")) {
    expect not of("a{letter}a").chars.any(char => char is '‘' | '’' | '\u{2bc}')
    expect not of("{letter}").starts_with("'")
  }

  expect of("ŉ") == "n" and of("sŉ") == "s'n"
}

test "no word is spelled with a space, whatever character it has" {
  for char in chars_in(each("L", "M", "N", "P", "S", "Z", "Cf", "Co")) {
    for form in ["{char}", "a{char}", "Σ{char}\u{301}ﬁ"] {
      if words.is_one_word(form) { expect not of(form).chars.any(spelled => spelled.is_space()) }
    }
  }
}

test "a letter that Unicode spells with a space is kept and ordered as itself, and no other is" {
  for letter in chars_in("L").map(char => "{char}").filter(text => words.is_one_word(text)) {
    spelled_out = unicode.nfkc(letter)
    if spelled_out.has(' ') {
      expect of(letter) == letter and sort_key(letter) == letter.bytes
      expect of("ﬁE\u{301}{letter}{letter}ᴱ\u{301}") == "fié{letter}{letter}é"
      expect of("ΑΣ{letter}Α") == unicode.lower("ΑΣ{letter}Α")
    } else if letter is not "ϲ" | "ŉ" {
      expect of(letter) == of(spelled_out)
    }
  }
}

// A variation selector changes the look of its letter, and so may a script's own invisible marks.
test "nothing invisible that any word can hold makes a difference, but a variation selector" {
  for char in chars_in("M") + chars_in("Cf") {
    is_selector = char is '\u{fe00}'..='\u{fe0f}' | '\u{e0100}'..='\u{e01ef}'
    if is_selector or unicode.script(char) is not :common | :inherited { continue }
    form = "a{char}b"
    if unicode.is_default_ignorable(char) and words.is_one_word(form) { expect of(form) == "ab" }
  }
}

// Counting relies on this, since it puts ASCII in lower case before it knows a word's spelling.
test "an ASCII capital has its small letter's spelling, whatever mark follows it" {
  for letter in "ABCDEFGHIJKLMNOPQRSTUVWXYZ".chars {
    for code in 0x300..0x370 {
      mark = Char.of(u32(code)) else panic("it isn't a surrogate")
      for form in ["{letter}{mark}", "{letter}{mark}\u{307}Σ"] {
        expect of(form.lower_ascii()) == of(form)
      }
    }
  }
}

test "a plain form is its own spelling and key" {
  form = "a{Char(u8(each(1..=255)))}"
  expect not is_plain(form) or (of(form) == form and sort_key(form) == form.bytes)
}
