// Returns the window's words and breaks in order, with the words as they're written in the text.
fn Window.shown(self, text: [u8]) -> List<Text> {
  var found = List<Text>(), breaks_shown = 0
  for word in 0..=@word_count {
    breaks_due = if word == @word_count {
      @breaks.count
    } else {
      Size(@breaks_before(@bounds(word).0))
    }

    for number in breaks_shown..breaks_due {
      found.push(if @breaks.page_ends.has(number) { "<page>" } else { "<line>" })
    }

    breaks_shown = breaks_due
    if word == @word_count { break }
    (start, end) = @bounds(word)
    expect @text[start..end] == text[start..end].lower_ascii()
    found.push(text[start..end].utf8_lossy())
  }

  found
}

fn tokens(text: [u8]) -> Text {
  var found = Window()
  covered = found.scan(text, true)
  expect covered == text.size
  found.shown(text).join(" ")
}

// The plain version, which takes a character at a time.
fn plain_tokens(text: Str) -> Text {
  var found = List<Text>(), word = "", joiner = ""
  for char in "{text} ".chars {
    match role(char) {
      :letter | :mark if not word.is_empty() => (word, joiner) = ("{word}{joiner}{char}", "")
      :letter => word = "{char}"
      :apostrophe if not word.is_empty() and joiner.is_empty() => joiner = "{char}"
      :invisible if not joiner.is_empty() => joiner.push_char(char)
      :invisible => if not word.is_empty() { word.push_char(char) }
      else => {
        if not word.is_empty() { found.push(word) }
        (word, joiner) = ("", "")
        if char == '\n' { found.push("<line>") }
        if char == '\u{c}' { found.push("<page>") }
      }
    }
  }

  found.join(" ")
}

test "spaces, punctuation and hyphens separate words" {
  expect tokens("") == ""
  expect tokens("  To be, or not—to “be”?") == "To be or not to be"
  expect tokens("well-known snake_case 2nd note²") == "well known snake case 2nd note"
  expect tokens("\u{feff}first") == "first"
}

test "one apostrophe inside a word belongs to it" {
  expect tokens("o'er ne’er rock'n'roll") == "o'er ne’er rock'n'roll"
  expect tokens("'tis the kings' a''b") == "tis the kings a b"
}

test "invisible joiners go with the word before them, and never begin or end one" {
  expect tokens("con\u{ad}cord con\u{ad}\ncord") == "con\u{ad}cord con\u{ad} <line> cord"
  expect tokens("\u{34f}a'\u{ad}\u{200d}b c'\u{34f}") == "a'\u{ad}\u{200d}b c"
}

test "words can be in any script, and a mark never begins one" {
  expect tokens("μῆνιν ἄειδε, слово; हिन्दी") == "μῆνιν ἄειδε слово हिन्दी"
  expect tokens("cafe\u{301} \u{301}a ❤\u{fe0f}") == "cafe\u{301} a"
}

test "a private-use character is a letter" {
  expect tokens("a\u{e000}b \u{f8ff}") == "a\u{e000}b \u{f8ff}"
}

test "only a line feed ends a line, and only a form feed ends a page" {
  expect tokens("a\r\n\nb\rc\n\u{c}d") == "a <line> <line> b c <line> <page> d"
}

test "text that isn't UTF-8 is refused" {
  expect tokens([0xff, 0xfe]) fails Flawed { offset: 0, flaw: :not_utf8 }
  expect tokens(['a', 0xe9, 'b']) fails Flawed { offset: 1, flaw: :not_utf8 }
  expect tokens(['a', 0xc3]) fails Flawed { offset: 1, flaw: :not_utf8 }
}

table Fragment | text: Str {
  letter       | "a"
  long         | "Constantinople"
  accented     | "é"
  wide         | "𝔞"
  mark         | "\u{301}"
  apostrophe   | "'"
  curly        | "’"
  opening      | "‘"
  modifier     | "\u{2bc}"
  soft_hyphen  | "\u{ad}"
  word_joiner  | "\u{2060}"
  dash         | "—"
  space        | " "
  line         | "\n"
  page         | "\u{c}"
}

// The indent moves the fragments across the end of a block.
type Indent = Int where 0 <= it <= block_size

fn text_of(indent: Indent, fragments: [Fragment]) -> Text {
  " ".repeat(indent) + fragments.map(fragment => fragment.text).join("")
}

test "the scanner matches the plain version wherever the text is cut in two" (
  indent: Indent,
  fragments: List<Fragment>,
  cut: u16,
) {
  text = text_of(indent, fragments)
  expect tokens(text) == plain_tokens(text)

  var found = Window()
  covered = found.scan(text.bytes[..text.size - Int(cut) % (text.size + 1)], false)
  first_part = found.shown(text)
  _ = found.scan(text.bytes[covered..], true)
  expect (first_part + found.shown(text.bytes[covered..])).join(" ") == plain_tokens(text)
}

test "every three fragments match the plain version, all across the end of a block" {
  for indent in block_size - 9..=block_size {
    for first in Fragment.all {
      for second in Fragment.all {
        for third in Fragment.all {
          text = text_of(indent, [first, second, third])
          expect tokens(text) == plain_tokens(text)
        }
      }
    }
  }
}

test "each ASCII character but zero matches the plain version" {
  text = "a{Char(u8(each(1..128)))}b"
  expect tokens(text) == plain_tokens(text)
}

test "a zero byte is refused after any fragment, all across the end of a block" {
  before = text_of(each(block_size - 9..=block_size), [each(Fragment.all)])
  expect tokens("{before}\0b") fails Flawed { offset: before.size, flaw: :zero_byte }
}

test "each character in or near a class matches the plain version" {
  for (first, end) in [(0x80, 0x2c0), (0x1fc0, 0x2080)] {
    for code in first..end {
      char = Char.of(u32(code)) else panic("it isn't a surrogate")
      text = "a{char}b {char} a'{char} {char}’a"
      expect tokens(text) == plain_tokens(text)
    }
  }
}

test "a word of any size ends where the plain version ends it" (
  fragments: List<Fragment>,
  cut: u16,
) {
  text = "a" + text_of(0, fragments)
  size = plain_tokens(text).cut(' ').0.size
  expect first_word_size(text, true) == size
  piece = text.bytes[..1 + Int(cut) % text.size]
  rest = piece[min(size, piece.size)..].trim_partial_char().utf8_lossy()
  is_open = rest.replace("\u{ad}", "").replace("\u{2060}", "") is "" | "'" | "’" | "‘" | "\u{2bc}"
  expect first_word_size(piece, false) == (if is_open { none } else { some(size) })
}

test "a common character that's cut short is refused" {
  cut_short = each("é".bytes[..1], "é".bytes[1..], "’".bytes[..2], "’".bytes[1..])
  indent = each(block_size - 3..=view_size)
  expect tokens(concat(["a".repeat(indent), cut_short, "a"])) fails Flawed {
    offset: indent,
    flaw: :not_utf8,
  }
}

test "a full window can have a word or a break in every other byte" {
  text = each("a ", "\na", "\u{c}\n").repeat(window_bytes / 2)
  expect tokens(text) == plain_tokens(text)
}

test "any bytes are refused exactly if they aren't UTF-8, or have a zero" (
  indent: Indent,
  tail: List<u8>,
) {
  text = concat([" ".repeat(indent), tail])
  if (text.cut(0).0.find_invalid_utf8() else text.find(0)) is some(offset) {
    var found = Window()
    expect (found.scan(text, true) catch Flawed(bad) { bad.offset }) == offset
  } else {
    expect tokens(text) == plain_tokens(text.utf8_lossy())
  }
}
