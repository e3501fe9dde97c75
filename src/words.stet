// Finds the words, line ends and page ends in UTF-8 text.
//
// A word begins with a letter or a digit, and goes on through letters, digits and combining marks.
// One apostrophe belongs to the word if the word goes on after it. Invisible joiners are passed
// over: those in a word or at its end stay in its form, and its spelling leaves them out.
import masks
import unicode
import ./breaks { Breaks }
import ./flaws { Flaw }

pub data Flawed { offset: Size, flaw: Flaw }

pub const form_feed: u8 = 0x0c

// The last is the modifier letter ʼ. The ʻokina, which is next to it in Unicode, is a letter.
pub fn is_apostrophe(char: Char) -> Bool { char is '\'' | '‘' | '’' | '\u{2bc}' }

// The soft hyphen, the grapheme joiner, the zero-width non-joiner and joiner, and the word joiner.
pub fn is_invisible_joiner(char: Char) -> Bool {
  char is '\u{ad}' | '\u{34f}' | '\u{200c}' | '\u{200d}' | '\u{2060}'
}

pub fn without_invisible(text: Str) -> Text {
  if text.is_ascii() { return text }
  var visible = ""
  for char in text.chars {
    if not is_invisible_joiner(char) { visible.push_char(char) }
  }

  visible
}

// Returns what's left of a text after any invisible joiners that it begins with.
pub fn skip_invisible(text: [u8]) -> [u8] {
  var at: Size = 0
  while text.decode_char(at) is some((char, size)) and is_invisible_joiner(char) { at += size }
  text[at..]
}

type Role = letter | mark | apostrophe | invisible | separator

fn role(char: Char) -> Role {
  if is_apostrophe(char) { return :apostrophe }
  if is_invisible_joiner(char) { return :invisible }
  match unicode.category(char) {
    :uppercase_letter | :lowercase_letter | :titlecase_letter | :modifier_letter => :letter
    :other_letter | :decimal_number | :letter_number => :letter
    :private_use => :letter  // Editions of manuscripts keep their special letters there.
    :nonspacing_mark | :spacing_mark | :enclosing_mark => :mark
    else => :separator
  }
}

// The most that's scanned at a time. It's small, so that its words stay in the processor's cache.
pub const window_bytes = 16 * 1024

// A block is judged from a view that goes on past it, far enough to see what follows an apostrophe.
const block_size = 56
const view_size = 64
const block_bits = (u64(1) << block_size) - 1
const judged_bits = (u64(1) << (block_size + "’".size)) - 1

type Count = u32 where it <= 65_536

// What a stretch of text has. It's used for each stretch in turn.
pub type Window {
  // The text, with its ASCII letters in lower case, and then spaces. It's long enough for a wide
  // load at any u16, so that reading a word needs no guard.
  pub readonly text: [u8; 65_536 + view_size] = [0; 65_536 + view_size],
  pub readonly word_count: Size = 0,
  pub readonly breaks: Breaks = Breaks {},

  edges: [u16; window_bytes + 2 * view_size] = [0; window_bytes + 2 * view_size],
  break_bits: [u8; 65_536 / 8] = [0; 65_536 / 8],           // a bit for each byte of the text
  earlier_breaks: [Count; 65_536 / 32] = [0; 65_536 / 32],  // the number before every 32nd byte
}

pub fn Window.new() -> Window { Window {} }

// Returns the offsets at which a word starts and ends.
pub inline fn Window.bounds(self, word: Size) -> (u16, u16) {
  (@edges[2 * word], @edges[2 * word + 1])
}

// Returns the same as `bounds`, in the way that suits vector code.
pub inline fn Window.wide_bounds(self, word: Size) -> (u64, u64) {
  both = u64(u32(@edges[2 * word]) | (u32(@edges[2 * word + 1]) << 16))
  (both & 0xffff, both >> 16)
}

// Returns the number of line feeds and form feeds that come before an offset.
pub inline fn Window.breaks_before(self, offset: u16) -> u32 {
  group = Int(u32(offset) >> 5)
  bits = @break_bits.load_le32(4 * group) & ((u32(1) << Int(u32(offset) & 31)) - 1)
  @earlier_breaks[group] + u32(bits.count_ones())
}

// Returns whether each of the window's lines has a word in it.
pub simd fn Window.lines_with_words(self) -> List<Bool> {
  var has_word = List.filled(@breaks.count + 1, false)
  for word in 0..@word_count { has_word[@breaks_before(@bounds(word).0)] = true }
  has_word
}

// Finds the piece's words and breaks, and returns the number of bytes that they cover. Unless
// `is_last`, that leaves out a word or a character that may go on in the next piece of the text.
pub fn Window.scan(edit self, piece: [u8], is_last: Bool) -> Size {
  require piece.size <= window_bytes

  text = if is_last { piece } else { piece.trim_partial_char() }
  @load(text)
  @find_edges(text.size)
  if is_last or @word_count == 0 { return text.size }
  (start, end) = @bounds(@word_count - 1)
  if not may_go_on(text[end..]) { return text.size }
  @word_count -= 1
  start
}

// Whether a word may go on in the next piece, given the rest of this one.
fn may_go_on(rest: [u8]) -> Bool {
  some((char, size)) = rest.decode_char(0) else return rest.is_empty()
  is_apostrophe(char) and skip_invisible(rest[size..]).is_empty()
}

simd fn Window.load(edit self, text: [u8]) {
  require text.size <= window_bytes

  for i, byte in text {
    @text[i] = if byte -% 'A' < 26 { byte | 0x20 } else { byte }
  }

  @text[text.size..text.size + view_size].fill(' ')
}

// For each byte of a mask, the positions of its set bits.
const bit_positions: [[u16; 8]; 256] = position_table()

fn position_table() -> [[u16; 8]; 256] {
  var rows = [[u16(0); 8]; 256]
  for byte in 0..256 {
    for found, bit in List.filled_by(8, bit => bit).filter(bit => (byte >> bit) & 1 == 1) {
      rows[byte][found] = u16(bit)
    }
  }

  rows
}

// Finds a bit for each byte of a block that's inside a word, and the edges are where those bits
// change. So no branch depends on the size of a word.
simd fn Window.find_edges(edit self, size: Size) {
  require size <= window_bytes

  @breaks.page_ends.clear()
  var before = Judged { in_word: 0, characters: 0 }, edge_count: Size = 0
  for block in 0..=size / block_size {
    start = block * block_size
    var view = [u8(0); view_size]
    for k in 0..view_size { view[k] = @text[start + k] }
    classes = classify(view)
    carry = before.carry()
    before = judge_common(classes, carry) else judge_any(@text[..size], start, classes, carry)

    edges = before.in_word ^ ((before.in_word <<% 1) | carry.follows_word)
    for part in 0..block_size / 8 {
      byte = u8.wrap(edges >> (8 * part))
      edit row = @edges[edge_count..edge_count + 8]
      for k in 0..8 { row[k] = bit_positions[byte][k] +% u16(start + 8 * part) }
      edge_count += byte.count_ones()
    }

    @break_bits.store_le64(block * (block_size / 8), classes.line_feeds | classes.form_feeds)
    each_set_bit(classes.form_feeds & block_bits, bit => @breaks.page_ends.push(start + bit))
  }

  @word_count = edge_count / 2
  @number_breaks(size)
}

// Counts the breaks, and turns each page end's offset into its number among them.
inline fn Window.number_breaks(edit self, size: Size) {
  var count: Size = 0
  for group in 0..=size / 32 {
    @earlier_breaks[group] = Count(count)
    count += @break_bits.load_le32(4 * group).count_ones()
  }

  @breaks.count = @breaks_before(u16(size))
  for i in 0..@breaks.page_ends.size {
    @breaks.page_ends[i] = @breaks_before(u16(@breaks.page_ends[i]))
  }
}

pub inline fn each_set_bit(mask: u64, visit: fn(masks.Lane64)) {
  var rest = mask
  while rest != 0 {
    visit(rest.trailing_zeros())
    rest = masks.clear_first_set_bit(rest)
  }
}

// Each has a bit for each byte of a view. A character of several bytes has the bit of its first.
data Classes {
  letters: u64,  // ASCII letters and digits
  apostrophes: u64,
  line_feeds: u64,
  form_feeds: u64,
  not_plain: u64,          // zero bytes, and all that isn't ASCII
  latin_letters: u64,      // nearly all of U+00C0 to U+027F, which take two bytes
  punctuation: u64,        // U+2010 to U+2027, the dashes and curly quotes, which take three
  curly_apostrophes: u64,  // U+2018 and U+2019
}

inline fn classify(view: [u8; view_size]) -> Classes {
  // The signs × and ÷ are among the Latin letters, and end with 0x97 and 0xb7.
  ends_letter =
    masks.bitmask_x64(k => view[k] -% 0x80 < 0x40) & ~masks.bitmask_x64(k => view[k] | 0x20 == 0xb7)
  punctuation = masks.bitmask_x64(k => view[k] == 0xe2)
    & (masks.bitmask_x64(k => view[k] == 0x80) >> 1)
    & (masks.bitmask_x64(k => view[k] -% 0x90 < 0x18) >> 2)

  Classes {
    letters: masks.bitmask_x64(k => (view[k] -% 'a' < 26) | (view[k] -% '0' < 10)),
    apostrophes: masks.bitmask_x64(k => view[k] == '\''),
    line_feeds: masks.bitmask_x64(k => view[k] == '\n'),
    form_feeds: masks.bitmask_x64(k => view[k] == form_feed),
    not_plain: masks.bitmask_x64(k => view[k] -% 1 >= 0x7f),
    latin_letters: masks.bitmask_x64(k => view[k] -% 0xc3 < 7) & (ends_letter >> 1),
    punctuation,
    curly_apostrophes: punctuation & (masks.bitmask_x64(k => view[k] | 1 == 0x99) >> 2),
  }
}

// The bytes of a block that are in words, and those of the longer characters that begin in it.
data Judged { in_word: u64, characters: u64 }

// What a block needs from the one before: whether that ended in a word, and the bytes of a
// character that it began.
data Carry { follows_word: u64, bytes: u64, in_word: u64 }

inline fn Judged.carry(self) -> Carry {
  Carry {
    follows_word: (@in_word >> (block_size - 1)) & 1,
    bytes: @characters >> block_size,
    in_word: (@in_word & @characters) >> block_size,
  }
}

inline fn two_bytes(firsts: u64) -> u64 { firsts | (firsts <<% 1) }
inline fn three_bytes(firsts: u64) -> u64 { two_bytes(firsts) | (firsts <<% 2) }

// Judges a block by its classes alone. Returns none if it has a character that isn't in any, or if
// one of those could follow its last apostrophe.
inline fn judge_common(classes: Classes, carry: Carry) -> Judged? {
  characters =
    two_bytes(classes.latin_letters & block_bits) | three_bytes(classes.punctuation & block_bits)
  known = carry.bytes | two_bytes(classes.latin_letters) | three_bytes(classes.punctuation)
  if classes.not_plain & ~known & judged_bits != 0 { return none }

  letters = classes.letters | two_bytes(classes.latin_letters) | carry.in_word
  follows_word = (letters <<% 1) | carry.follows_word
  inner = (classes.apostrophes & follows_word & (letters >> 1))
    | three_bytes(classes.curly_apostrophes & follows_word & (letters >> 3))
  Judged { in_word: letters | inner, characters }
}

// Judges a block by decoding its apostrophes, and all that isn't plain.
inline fn judge_any(text: [u8], start: Size, classes: Classes, carry: Carry) -> Judged {
  to_decode = (classes.not_plain | classes.apostrophes) & block_bits & ~carry.bytes
  decode(text, start, to_decode, classes.letters | carry.in_word, carry.follows_word)
}

fn decode(text: [u8], start: Size, to_decode: u64, letters: u64, was_in_word: u64) -> Judged {
  var judged = Judged { in_word: letters, characters: 0 }, rest = to_decode
  while rest != 0 {
    bit = rest.trailing_zeros()
    (char, size) = text.decode_char(start + bit)
      else fail Flawed { offset: start + bit, flaw: :not_utf8 }
    if char == '\0' { fail Flawed { offset: start + bit, flaw: :zero_byte } }
    follows_word = (((judged.in_word <<% 1) | was_in_word) >> bit) & 1 == 1
    char_bits = ((u64(1) << size) - 1) << bit
    if is_in_word(char, follows_word, text[start + bit + size..]) { judged.in_word |= char_bits }
    judged.characters |= char_bits
    rest &= ~char_bits
  }

  judged
}

inline fn is_in_word(char: Char, follows_word: Bool, after: [u8]) -> Bool {
  match role(char) {
    :letter => true
    :mark | :invisible => follows_word
    :apostrophe => follows_word
      and skip_invisible(after).decode_char(0) is some((next, _))
      and role(next) is :letter | :mark
    :separator => false
  }
}

const ascii_letters = ascii_set_where(byte => byte.is_letter())

// Returns the size of the word that begins the piece, however long it is, or none if it may go on
// in the next piece.
pub fn first_word_size(piece: [u8], is_last: Bool) -> Size? {
  text = if is_last { piece } else { piece.trim_partial_char() }
  var end: Size = 0
  while text.decode_char(end) is some((char, size))
      and is_in_word(char, end > 0, text[end + size..]) {
    end = text.skip(end + size, ascii_letters)
  }

  if not is_last and may_go_on(text[end..]) { none } else { end }
}

pub fn is_one_word(text: Str) -> Bool {
  not text.is_empty() and first_word_size(text, true) == text.size
}
