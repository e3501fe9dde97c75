// The lists of one load, in memory, as the text that will be written. Each has exactly the bytes
// that were counted for it, so an occurrence goes straight into its final slot, and nothing is
// compared or moved.

// Up to seven bytes of text, with their number in an eighth, so that one store places them.
pub type Snippet { bits: u64 } where bits >> 61 != 0

pub fn Snippet.new(text: [u8]) -> Snippet {
  require 1 <= text.size <= 7
  claim result.text() == text

  padded = text.load_le64_padded()
  bits = padded | (u64(text.size) << 61)
  prove u8.wrap(padded >> 56) == 0

  // The size is in the last byte, so it changes none of the text.
  prove every k in 0..7 { bits.le_bytes()[k] == u8.wrap(padded >> (8 * k)) }
  Snippet { bits }
}

pub inline fn Snippet.size(self) -> Int { Int(@bits >> 61) }
pub spec fn Snippet.text(self) -> List<u8> { copy @bits.le_bytes()[..@size()] }

// A list's line has a heading, the list and a line feed. The shortest heading is like "a (1):".
pub data Extent { heading: Size where it >= 6, list: Size }

pub fn Extent.size(self) -> Size { @heading + @list + 1 }

// A store may overwrite this many bytes after a list's end. Those are a line feed and a heading, so
// they're written last.
const least_gap = 7

// The memory goes on this far past the last list, so that one guard covers three stores.
const spare_bytes = 24

// A list has the bytes `start..end`, and has filled those before `next`.
data Space { start: Size, next: Size, end: Size }

pub type Lists { text: List<u8>, spaces: List<Space> }
  claim every space in @spaces {
    space.start <= space.next <= space.end and space.end + spare_bytes <= @text.size
  }
  claim every later in 0..@spaces.size {
    every earlier in 0..later { @spaces[earlier].end + least_gap <= @spaces[later].start }
  }

pub spec fn Lists.count(self) -> Int { @spaces.size }
pub spec fn Lists.counted(self, list: Int) -> Int { @spaces[list].end - @spaces[list].start }

// Where a list's line begins, or for the list after the last, where the load's text ends.
spec fn Lists.line_start(self, list: Int) -> Int {
  if list == 0 { 0 } else { @spaces[list - 1].end + 1 }
}

pub spec fn Lists.heading(self, list: Int) -> [u8] { @text[@line_start(list)..@spaces[list].start] }
pub spec fn Lists.size(self) -> Int { @line_start(@count()) }
pub spec fn Lists.capacity(self) -> Int { @text.size - spare_bytes }

// Whether the memory is as large as another's, and each list has the same space in it.
pub spec fn Lists.is_laid_out_as(self, other: Lists) -> Bool {
  @capacity() == other.capacity() and @count() == other.count() and every list, space in @spaces {
    space.start == other.spaces[list].start and space.end == other.spaces[list].end
  }
}

// Whether this is `earlier` with some text added to the end of one list, and no other change.
pub spec fn Lists.extends(self, earlier: Lists, list: Int, text: [u8]) -> Bool {
  @is_laid_out_as(earlier)
    and 0 <= list < @count()
    and @held(list) == earlier.held(list) + text
    and every other in 0..@count() { other == list or @held(other) == earlier.held(other) }
}

pub fn Lists.held(self, list: Int) -> [u8] { @text[@spaces[list].start..@spaces[list].next] }

// The memory is allocated once, and used by each load in turn.
pub fn Lists.new(size: Size) -> Lists {
  claim result.capacity() == size

  Lists { text: List.filled(size + spare_bytes, u8(0)), spaces: [] }
}

// Starts a load, with an empty list for each extent. They have to fit in the memory.
pub fn Lists.lay_out(edit self, extents: [Extent]) {
  claim @count() == extents.size
  claim every list in 0..extents.size {
    @counted(list) == extents[list].list
      and @held(list).is_empty()
      and @heading(list).size == extents[list].heading
  }

  claim @size() == extents.sum(extent => extent.heading + extent.list + 1)
  claim @capacity() == (old self).capacity()

  @spaces.clear()
  var line_start: Size = 0
  for extent in extents {
    start = line_start + extent.heading
    end = start + extent.list
    if end + spare_bytes > @text.size { panic("a load is larger than the memory for it") }
    @spaces.push(Space { start, next: start, end })
    line_start = end + 1
  }
}

// Adds text to the end of a list.
pub inline fn Lists.put(edit self, list: Size, snippet: Snippet) {
  claim @extends(old self, list, snippet.text())

  at = @advance(list, snippet.size())
  @text.store_le64(at, snippet.bits)
}

// Does as three calls of `put` would, but finds the list just once.
pub inline fn Lists.put_three(
  edit self,
  list: Size,
  first: Snippet,
  second: Snippet,
  third: Snippet,
) {
  claim @extends(old self, list, first.text() + second.text() + third.text())

  at = @advance(list, first.size() + second.size() + third.size())
  edit room = @text[at..at + spare_bytes]
  room.store_le64(0, first.bits)
  room.store_le64(first.size(), second.bits)
  room.store_le64(first.size() + second.size(), third.bits)
}

// Does as `put` does, for text of any size.
pub inline fn Lists.put_text(edit self, list: Size, text: [u8]) {
  claim @extends(old self, list, text)

  at = @advance(list, text.size)
  @text[at..at + text.size].copy_from(text)
}

// Returns where the list's next bytes go.
inline fn Lists.advance(edit self, list: Size, size: Size) -> Size {
  edit space = @spaces[list]
  if space.next + size > space.end { panic("a list has more occurrences than were counted") }
  space.next += size
  space.next - size
}

// Returns a list that has been filled.
fn Lists.finished(self, list: Size) -> [u8] {
  claim result == @held(list) and result.size == @counted(list)

  space = @spaces[list]
  if space.next != space.end { panic("a list has fewer occurrences than were counted") }
  @text[space.start..space.end]
}

// Once the lists are full, adds their headings and line feeds.
pub inline fn Lists.finish(edit self, write_heading: fn(Size, edit [u8])) {
  claim @is_laid_out_as(old self)
  claim every list in 0..@count() {
    @held(list) == (old self).held(list) and @held(list).size == @counted(list)
  }

  claim @whole_text() == @lines(@count())

  var line_start: Size = 0
  for list in 0..@spaces.size {
    invariant @is_laid_out_as(old self)
      and @spaces == old @spaces
      and line_start == @line_start(list)

    // A heading lies between two lists, so writing it undoes nothing.
    invariant every other in 0..@count() { @held(other) == (old self).held(other) }

    // Each earlier line stays finished.
    invariant every done in 0..list { @is_finished(done) }

    start = @spaces[list].start
    end = start + @finished(list).size
    write_heading(list, edit @text[line_start..start])
    @text[end] = '\n'
    line_start = end + 1
  }

  proof text_is_lines(self, @count())
}

// Returns the load's text, once it's finished.
pub fn Lists.whole_text(self) -> [u8] {
  claim result.size == @size()

  @text[..@spaces.last().map(space => space.end + 1) else 0]
}

// The first `count` lines, each of which is a heading, a list and a line feed.
pub spec fn Lists.lines(self, count: Int) -> [u8] {
  if not 0 < count <= @count() {
    []
  } else {
    @lines(count - 1) + @heading(count - 1) + @held(count - 1) + "\n"
  }
}

spec fn Lists.is_finished(self, list: Int) -> Bool {
  @spaces[list].next == @spaces[list].end and @text[@spaces[list].end] == '\n'
}

proof fn text_is_lines(lists: Lists, count: Int) {
  require 0 <= count <= lists.count(), every list in 0..count { lists.is_finished(list) }
  claim lists.text[..lists.line_start(count)] == lists.lines(count)

  if count > 0 { text_is_lines(lists, count - 1) }
}
