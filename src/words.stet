// Finds the words, line ends and page ends in UTF-8 text.
//
// A word begins with a letter or a digit, and goes on through letters, digits and combining marks.
// One joiner, such as an apostrophe, belongs to the word if the word goes on after it.
import masks
import unicode
import ./places { Break }

pub data NotUtf8 { offset: Size }

pub const form_feed: u8 = 0x0c

// The soft hyphen, the zero-width non-joiner and joiner, and the word joiner.
pub fn is_invisible_joiner(char: Char) -> Bool {
  char is '\u{ad}' | '\u{200c}' | '\u{200d}' | '\u{2060}'
}

type Role = letter | mark | joiner | separator

fn role(char: Char) -> Role {
  if char is '\'' | '’' or is_invisible_joiner(char) { return :joiner }
  match unicode.category(char) {
    :uppercase_letter | :lowercase_letter | :titlecase_letter | :modifier_letter => :letter
    :other_letter | :decimal_number | :letter_number => :letter
    :private_use => :letter  // Editions of manuscripts keep their special letters there.
    :nonspacing_mark | :spacing_mark | :enclosing_mark => :mark
    else => :separator
  }
}

// What a piece of text has. It's passed to each `scan`, so that its memory is used again.
pub data Tokens {
  edges: List<Size> = [],            // the offsets at which each word starts and ends, in turn
  breaks: List<(Size, Break)> = [],  // each with the number of words that come before it
}

const block_size = 64

// Replaces `tokens` with those of the piece, and returns the number of bytes that they cover.
// Unless `is_last`, that leaves out a word or a character that may go on in the next piece of the
// text.
//
// It finds a bit for each byte of a block that's inside a word, and the edges are where those bits
// change. So no branch depends on the size of a word.
pub simd fn scan(piece: [u8], is_last: Bool, edit tokens: Tokens) -> Size {
  text = if is_last { piece } else { piece.trim_partial_char() }
  tokens.edges.clear()
  tokens.breaks.clear()
  var decoded = Decoded { end: 0, is_in_word: false }
  for start in 0..text.size by block_size {
    block = classify_block(text[start..])
    was_in_word = u64(tokens.edges.size % 2)
    in_word = add_decoded(text, start, is_last, block, was_in_word, edit decoded)
    edges = in_word ^ ((in_word <<% 1) | was_in_word)

    each_set_bit(block.breaks, bit => {
      edges_before = tokens.edges.size + (edges & (u64.max_value() >> (63 - bit))).count_ones()
      tokens.breaks.push((edges_before / 2, if text[start + bit] == '\n' { :line } else { :page }))
    })

    each_set_bit(edges, bit => tokens.edges.push(start + bit))
  }

  if tokens.edges.size % 2 == 1 { tokens.edges.push(text.size) }
  if is_last or tokens.edges.last() != text.size { return text.size }
  unfinished = tokens.edges[tokens.edges.size - 2]
  tokens.edges.truncate(tokens.edges.size - 2)
  unfinished
}

inline fn each_set_bit(mask: u64, visit: fn(masks.Lane64)) {
  var rest = mask
  while rest != 0 {
    visit(rest.trailing_zeros())
    rest = masks.clear_first_set_bit(rest)
  }
}

// Each has a bit for each byte of a block.
data Block {
  letters: u64,    // ASCII letters and digits
  breaks: u64,     // line feeds and form feeds
  to_decode: u64,  // apostrophes, and all that isn't ASCII
}

// Classifies the text's first block, padded with spaces if it's short.
inline fn classify_block(text: [u8]) -> Block {
  var bytes = [u8(' '); block_size]
  if text.size >= block_size {
    for k in 0..block_size { bytes[k] = text[k] }
  } else {
    bytes[..text.size].copy_from(text)
  }

  Block {
    letters: masks.bitmask_x64(k => ((bytes[k] | 0x20) -% 'a' < 26) | (bytes[k] -% '0' < 10)),
    breaks: masks.bitmask_x64(k => (bytes[k] == '\n') | (bytes[k] == form_feed)),
    to_decode: masks.bitmask_x64(k => (bytes[k] >= 0x80) | (bytes[k] == '\'')),
  }
}

// The last character that was decoded, which may reach into the next block.
data Decoded { end: Size, is_in_word: Bool }

// Returns the bits of the block's bytes that are in words: its letters, and those that it decodes.
inline fn add_decoded(
  text: [u8],
  start: Size,
  is_last: Bool,
  block: Block,
  was_in_word: u64,
  edit last: Decoded,
) -> u64 {
  carried = (u64(1) << max(last.end - start, 0)) - 1
  var in_word = block.letters | if last.is_in_word { carried } else { 0 }
  var rest = block.to_decode & ~carried
  while rest != 0 {
    bit = rest.trailing_zeros()
    (char, size) = text.decode_char(start + bit) else fail NotUtf8 { offset: start + bit }
    end = start + bit + size
    follows_word = (((in_word <<% 1) | was_in_word) >> bit) & 1 == 1
    is_in_word = match role(char) {
      :letter => true
      :mark => follows_word
      :joiner => follows_word and may_go_on(text, end, is_last)
      :separator => false
    }

    char_bits = ((u64(1) << size) - 1) <<% bit
    if is_in_word { in_word |= char_bits }
    rest &= ~char_bits
    last = Decoded { end, is_in_word }
  }

  in_word
}

// Whether a word goes on at this offset, or might do so in the next piece.
fn may_go_on(text: [u8], at: Size, is_last: Bool) -> Bool {
  if at == text.size { return not is_last }
  text.decode_char(at) is some((char, _)) and role(char) is :letter | :mark
}

pub fn is_one_word(text: Str) -> Bool {
  var tokens = Tokens {}
  _ = scan(text, true, edit tokens) catch _ { panic("a Str is UTF-8") }
  tokens.edges == [0, text.size]
}
