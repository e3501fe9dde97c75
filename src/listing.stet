// Writes the concordance's text, which has a line such as "love (2): 1.4.17 3.120.2" for each
// headword. A line can be far larger than memory, so it's passed to `write` in pieces.
import io
import ./places { Layout, Place }
import ./scratch

pub type Listing { layout: Layout, pending: List<u8> = [] }

pub fn Listing.new(layout: Layout) -> Listing { Listing { layout } }

pub fn Listing.begin_entry(edit self, headword: [u8], count: Size) {
  @pending.extend(headword)
  @pending.extend(" (")
  @pending.extend_number(count, 10)
  @pending.extend("):")
}

pub inline fn Listing.add(edit self, place: Place, write: fn([u8]) fails io.Error) {
  reference = @layout.unpack(place)
  @pending.push(' ')
  @pending.extend_number(reference.volume, 10)
  @pending.push('.')
  @pending.extend_number(reference.page, 10)
  @pending.push('.')
  @pending.extend_number(reference.line, 10)
  if @pending.size >= scratch.piece_bytes { @flush(write) }
}

pub fn Listing.end_entry(edit self) { @pending.push('\n') }

pub fn Listing.flush(edit self, write: fn([u8]) fails io.Error) {
  write(@pending)
  @pending.clear()
}
