// Writes the concordance's text, which has a line such as "love (2): 1.4.17 3.120.2" for each
// headword. A line can be far larger than memory, so it's passed to `write` in pieces.
import io
import ./places { Layout, Place }
import ./scratch

// Beyond a piece, the buffer has room for the longest reference, and for a wide store at its end.
const buffer_bytes = scratch.piece_bytes + 3 * " {Int.max_value()}".size + 8

// The bytes `..size` are waiting to be written. Between calls, they're less than a piece.
pub type Listing { layout: Layout, buffer: List<u8>, size: Size = 0 }

pub fn Listing.new(layout: Layout) -> Listing {
  Listing { layout, buffer: List.filled(buffer_bytes, u8(0)) }
}

pub fn Listing.begin_entry(edit self, headword: [u8], count: Size, write: fn([u8]) fails io.Error) {
  @add_text(headword, write)
  @add_text(" ({count}):", write)
}

pub inline fn Listing.add(edit self, place: Place, write: fn([u8]) fails io.Error) {
  reference = @layout.unpack(place)
  var at = store_field(edit @buffer, @size, ' ', reference.volume)
  at = store_field(edit @buffer, at, '.', reference.page)
  @size = store_field(edit @buffer, at, '.', reference.line)
  if @size >= scratch.piece_bytes { @flush(write) }
}

pub fn Listing.end_entry(edit self, write: fn([u8]) fails io.Error) { @add_text("\n", write) }

pub fn Listing.flush(edit self, write: fn([u8]) fails io.Error) {
  write(@buffer[..@size])
  @size = 0
}

fn Listing.add_text(edit self, text: [u8], write: fn([u8]) fails io.Error) {
  if @size + text.size >= scratch.piece_bytes {
    @flush(write)
    write(text)
  } else {
    @buffer[@size..@size + text.size].copy_from(text)
    @size += text.size
  }
}

// Numbers are written four digits at a time, from a table.
const group_limit = 10_000

// A number's four digits, with any leading zeros, and how many are left without those.
data Group { digits: u32, size: u8 }

const groups: List<Group> = List.filled_by(group_limit, number => Group {
  digits: number.zero_pad(4).bytes.load_le32(0),
  size: u8("{number}".size),
})

// Stores a separator and a number, and returns where they end. It may overwrite a few bytes more.
inline fn store_field(edit buffer: [u8], at: Size, separator: u8, number: Size) -> Size {
  if number >= group_limit { return store_long_field(edit buffer, at, separator, number) }
  store_short_field(edit buffer, at, separator, number)
}

inline fn store_short_field(edit buffer: [u8], at: Size, separator: u8, number: Size) -> Size {
  group = groups[number]
  digits = u64(group.digits) >> (8 * (4 - Int(group.size)))
  buffer.store_le64(at, (digits << 8) | u64(separator))
  at + 1 + group.size
}

fn store_long_field(edit buffer: [u8], at: Size, separator: u8, number: Size) -> Size {
  if number < group_limit { return store_short_field(edit buffer, at, separator, number) }
  end = store_long_field(edit buffer, at, separator, number / group_limit)
  buffer.store_le32(end, groups[number % group_limit].digits)
  end + 4
}
