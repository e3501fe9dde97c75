// Finds the words, line ends and page ends in UTF-8 text.
//
// A word begins with a letter or a digit, and goes on through letters, digits and combining marks.
// One joiner, such as an apostrophe, belongs to the word if the word goes on after it.
import unicode

pub type Token = word([u8]) | line_end | page_end
pub data NotUtf8 {}

const form_feed = '\u{c}'

// The soft hyphen, the zero-width non-joiner and joiner, and the word joiner.
pub fn is_invisible_joiner(char: Char) -> Bool {
  char is '\u{ad}' | '\u{200c}' | '\u{200d}' | '\u{2060}'
}

type Role = letter | mark | joiner | separator

fn role(char: Char) -> Role {
  if char is '\'' | '’' or is_invisible_joiner(char) { return :joiner }
  match unicode.category(char) {
    :uppercase_letter | :lowercase_letter | :titlecase_letter | :modifier_letter => :letter
    :other_letter | :decimal_number | :letter_number => :letter
    :private_use => :letter  // Editions of manuscripts keep their special letters there.
    :nonspacing_mark | :spacing_mark | :enclosing_mark => :mark
    else => :separator
  }
}

// Visits the tokens in order, and returns the number of bytes that they cover. Unless `is_last`,
// that leaves out a word or a character that may go on in the next piece of the text.
pub fn scan<E>(piece: [u8], is_last: Bool, visit: fn(Token) fails E) -> Size {
  text = if is_last { piece } else { piece.trim_partial_char() }
  var at = 0
  while at < text.size {
    (char, size) = text.decode_char(at) else fail NotUtf8 {}
    if role(char) == :letter {
      end = word_end(text, at, is_last) else return at
      visit(:word(text[at..end]))
      at = end
      continue
    }

    if char == '\n' { visit(:line_end) }
    if char == form_feed { visit(:page_end) }
    at += size
  }

  text.size
}

// Returns where the word that begins at `start` ends, or none if that depends on the next piece.
fn word_end(text: [u8], start: Int, is_last: Bool) -> Int? {
  var at = start, end = start
  while at < text.size {
    (char, size) = text.decode_char(at) else fail NotUtf8 {}
    match role(char) {
      :letter | :mark => end = at + size
      :joiner if at == end => {}
      :joiner | :separator => return end
    }

    at += size
  }

  if is_last { end } else { none }
}

pub fn is_one_word(text: Str) -> Bool {
  var is_whole = false
  _ = scan(text, true, token => {
    if token is :word(word) { is_whole = word.size == text.size }
  }) catch _ {
    panic("a Str is UTF-8")
  }

  is_whole
}
