// The lists of one load, in memory, as the text that will be written. Each has exactly the bytes
// that were counted for it, so an occurrence goes straight into its final slot, and nothing is
// compared or moved.

// Up to seven bytes of text, with their number in an eighth, so that one store places them.
pub type Snippet { bits: u64 } where bits >> 61 != 0

pub fn Snippet.new(text: [u8]) -> Snippet {
  require 1 <= text.size <= 7

  Snippet { bits: text.load_le64_padded() | (u64(text.size) << 61) }
}

pub inline fn Snippet.size(self) -> Int { Int(@bits >> 61) }
pub spec fn Snippet.text(self) -> List<u8> { copy @bits.le_bytes()[..@size()] }

// A list's line has a heading, the list and a line feed. The shortest heading is like "a (1):".
pub data Extent { heading: Size where it >= 6, list: Size }

pub fn Extent.size(self) -> Size { @heading + @list + 1 }

// A store may overwrite this many bytes after a list's end. Those are a line feed and a heading, so
// they're written last.
const least_gap = 7

// The memory goes on this far past the last list, so that one guard covers three stores.
const spare_bytes = 24

// A list has the bytes `start..end`, and has filled those before `next`.
data Space { start: Size, next: Size, end: Size }

pub type Lists { text: List<u8>, spaces: List<Space> }
  claim every space in @spaces {
    space.start <= space.next <= space.end and space.end + spare_bytes <= @text.size
  }
  claim every later in 0..@spaces.size {
    every earlier in 0..later { @spaces[earlier].end + least_gap <= @spaces[later].start }
  }

pub spec fn Lists.count(self) -> Int { @spaces.size }
pub spec fn Lists.counted(self, list: Int) -> Int { @spaces[list].end - @spaces[list].start }

pub fn Lists.held(self, list: Int) -> [u8] { @text[@spaces[list].start..@spaces[list].next] }

// The memory is allocated once, and used by each load in turn.
pub fn Lists.new(size: Size) -> Lists {
  Lists { text: List.filled(size + spare_bytes, u8(0)), spaces: [] }
}

// Starts a load, with an empty list for each extent. They have to fit in the memory.
pub fn Lists.lay_out(edit self, extents: [Extent]) {
  claim @count() == extents.size
  claim every list in 0..extents.size {
    @counted(list) == extents[list].list and @held(list).is_empty()
  }

  @spaces.clear()
  var line_start: Size = 0
  for extent in extents {
    start = line_start + extent.heading
    end = start + extent.list
    if end + spare_bytes > @text.size { panic("a load is larger than the memory for it") }
    @spaces.push(Space { start, next: start, end })
    line_start = end + 1
  }
}

// Adds text to the end of a list.
pub inline fn Lists.put(edit self, list: Size, snippet: Snippet) {
  claim @count() == (old self).count() and list < @count()
  claim @held(list) == (old self).held(list) + snippet.text()
  claim every other in 0..@count() { other == list or @held(other) == (old self).held(other) }

  claim every any_list in 0..@count() { @counted(any_list) == (old self).counted(any_list) }

  at = @advance(list, snippet.size())
  @text.store_le64(at, snippet.bits)
}

// Does as three calls of `put` would, but finds the list just once.
pub inline fn Lists.put_three(
  edit self,
  list: Size,
  first: Snippet,
  second: Snippet,
  third: Snippet,
) {
  claim @count() == (old self).count() and list < @count()
  claim @held(list) == (old self).held(list) + first.text() + second.text() + third.text()
  claim every other in 0..@count() { other == list or @held(other) == (old self).held(other) }

  claim every any_list in 0..@count() { @counted(any_list) == (old self).counted(any_list) }

  at = @advance(list, first.size() + second.size() + third.size())
  edit room = @text[at..at + spare_bytes]
  room.store_le64(0, first.bits)
  room.store_le64(first.size(), second.bits)
  room.store_le64(first.size() + second.size(), third.bits)
}

// Returns where the list's next bytes go.
inline fn Lists.advance(edit self, list: Size, size: Size) -> Size {
  edit space = @spaces[list]
  if space.next + size > space.end { panic("a list has more occurrences than were counted") }
  space.next += size
  space.next - size
}

// Returns a list that has been filled.
fn Lists.finished(self, list: Size) -> [u8] {
  claim result == @held(list) and result.size == @counted(list)

  space = @spaces[list]
  if space.next != space.end { panic("a list has fewer occurrences than were counted") }
  @text[space.start..space.end]
}

// Once the lists are full, adds their headings and line feeds, and returns the load's whole text.
pub inline fn Lists.finish(edit self, write_heading: fn(Size, edit [u8])) -> edit [u8] {
  var line_start: Size = 0
  for list, space in @spaces {
    end = space.start + @finished(list).size
    write_heading(list, edit @text[line_start..space.start])
    @text[end] = '\n'
    line_start = end + 1
  }

  @text[..line_start]
}
