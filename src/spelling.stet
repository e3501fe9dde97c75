// When two forms have the same spelling, and the alphabetical order of spellings.
import unicode
import ./words

// Returns a form's spelling, which ignores case, the style of an apostrophe, invisible joiners,
// ligatures, and how an accent was typed. The accents themselves count.
pub fn of(form: Str) -> Text {
  if form.is_ascii() { return form.lower_ascii() }
  var visible = ""
  for char in form.chars {
    if words.is_invisible_joiner(char) { continue }
    match char {
      // NFKC would make every lunate sigma a final one, but `lower` goes by a capital's place.
      'ϲ' => visible.push_char('Σ')
      // It would spell this out as ʼn, even at the start of a word.
      'ŉ' => visible.add(if visible.is_empty() { "n" } else { "'n" })
      else => visible.push_char(if words.is_apostrophe(char) { '\'' } else { char })
    }
  }

  spelled_out(unicode.lower(spelled_out(visible)))
}

// Returns a word in NFKC, but keeps any letter that would then have a space in it, such as U+FDFA.
fn spelled_out(word: Str) -> Text {
  whole = unicode.nfkc(word)
  if not whole.has(' ') { return whole }
  var spelled = "", start: Size = 0
  for (at, char) in unicode.char_indices(word) {
    if unicode.nfkc("{char}").has(' ') {
      spelled.add("{unicode.nfkc(word[start..at])}{char}")
      start = at + char.utf8_size()
    }
  }

  spelled + unicode.nfkc(word[start..])
}

// Whether a form is its own spelling, and its own sort key.
pub fn is_plain(form: Str) -> Bool { form.skip(0, plain_bytes) == form.size }

const plain_bytes = ascii_set_where(byte => byte is 'a'..='z' | '0'..='9')

// Returns bytes that sort alphabetically, by the bare letters. A spelling that has more than those
// follows them after a zero byte, so "well" comes just before "we'll". If it has an accent or an
// apostrophe, a byte of 1 comes first, so "μας" is before "μάς", though both fold to other letters.
pub fn sort_key(spelling: Str) -> List<u8> {
  if spelling.is_ascii() and not spelling.has('\'') { return copy spelling.bytes }
  var bare = "", separator = "\0"
  for char in unicode.nfd(spelling).chars {
    if char == '\'' or is_accent(char) { separator = "\u{1}\0" } else { bare.push_char(char) }
  }

  // Folding comes last, since it would turn an iota subscript into a letter.
  letters = unicode.fold_full(bare)
  if letters == spelling { letters.into_bytes() } else { concat([letters, separator, spelling]) }
}

// The marks of other scripts, such as Devanagari's vowel signs, are ordered as letters.
fn is_accent(char: Char) -> Bool {
  unicode.category(char) is :nonspacing_mark | :enclosing_mark
    and unicode.script(char) is :inherited | :cyrillic | :coptic | :hebrew | :arabic | :syriac
}

pub fn from_sort_key(key: [u8]) -> [u8] { key.cut(0).1 else key }
