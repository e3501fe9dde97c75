// Stores the loads in the transcript's own file, over the parts of it that have been read.
//
// The system takes several times as long to store bytes in a new part of a file as in an old one.
import io

// How much is read or written at a time.
pub const piece_bytes = 64 * 1024

// A reader may load this many bytes from anywhere in what it's given.
pub const load_bytes = 8

// Acts as a second file, in pages. Each is put somewhere in the real one when it's first written.
pub type Overlay {
  pub readonly page_bytes: Size where it > 0,
  writes_are_small: Bool,
  offsets: List<Size>,  // where each page is in the real file

  // The bytes `unread_start..unread_end` are still to be read. Those from `free_start` up to them
  // have been read, and not yet reused.
  free_start: Size = 0,
  pub readonly unread_start: Size = 0,
  pub readonly unread_end: Size,

  next_new: Size,  // where the next page goes if none of those is free
  file_size: Size,
}
  claim @free_start <= @unread_start <= @unread_end <= min(@next_new, @file_size)
  claim every offset in @offsets { offset == unwritten or @is_allocated(offset) }

  // No two pages are in one place.
  claim every later in 0..@offsets.size {
    every earlier in 0..later { are_apart(@offsets[earlier], @offsets[later], @page_bytes) }
  }

spec fn Overlay.is_allocated(self, offset: Int) -> Bool {
  end = offset + @page_bytes
  end <= @free_start
    or (@unread_end <= offset and end <= @next_new and (end <= @file_size or not @is_grown_early()))
}

spec fn are_apart(first: Int, second: Int, page_bytes: Int) -> Bool {
  first == unwritten or second == unwritten or (first - second).abs() >= page_bytes
}

const unwritten: Size = 1 << 56

// A small write into what a large one stored is slower than one into a new part of the file. So if
// the writes will be smaller than this, nothing is overwritten.
const least_overwrite = 1024

// `write_bytes` is the usual size of a write.
pub fn Overlay.new(size: Size, page_bytes: Size, write_bytes: Size, file_size: Size) -> Overlay {
  claim result.unread_start == 0 and result.unread_end == file_size

  offsets = List.filled(size.ceil_div(page_bytes), unwritten)
  Overlay {
    page_bytes,
    writes_are_small: write_bytes < least_overwrite,
    offsets,
    unread_end: file_size,
    next_new: file_size,
    file_size,
  }
}

// Lets the real file's bytes before `end` be overwritten.
pub fn Overlay.release(edit self, end: Size) {
  require @unread_start <= end <= @unread_end
  claim self == Overlay { ..old self, unread_start: end }

  @unread_start = end
}

// Where a byte of the overlay is in the real file, once its page has been written.
pub spec fn Overlay.offset_of(self, at: Int) -> Int? {
  offset = try @offsets.get(at / @page_bytes)
  if offset == unwritten { none } else { offset + at % @page_bytes }
}

pub proof fn no_two_bytes_share_a_place(overlay: Overlay, first: Size, second: Size) {
  require overlay.offset_of(first) is not none
  claim (overlay.offset_of(first) == overlay.offset_of(second)) == (first == second)
}

// The bytes have to be within one page.
pub fn Overlay.write_at(edit self, file: io.File, at: Size, bytes: [u8]) {
  require at % @page_bytes + bytes.size <= @page_bytes

  // Nothing that's still unread is overwritten, and nor is any other page.
  claim before io.File.write_at(_, start, written) {
    start + written.size <= old @unread_start or old @unread_end <= start
  }

  claim before io.File.write_at(_, start, written) {
    every page, offset in old @offsets {
      page == at / old @page_bytes
        or offset == unwritten
        or start + written.size <= offset
        or offset + old @page_bytes <= start
    }
  }

  // The bytes go where they'll be looked for, and no page ever moves.
  claim if succeeds and not bytes.is_empty() {
    last io.File.write_at(_, start, written) returned _
      and written == bytes
      and @offset_of(at) == start
  }

  claim every other: Size {
    (old self).offset_of(other) is none or @offset_of(other) == (old self).offset_of(other)
  }

  claim @unread_start == old @unread_start and @unread_end == old @unread_end

  if bytes.is_empty() { return }
  page = at / @page_bytes
  if @offsets[page] == unwritten { @allocate(file, page) }
  file.write_at(@offsets[page] + at % @page_bytes, bytes)
}

const zeros = [u8(0); 4 * piece_bytes]

// A large file grows by large writes, which is much quicker than by many small ones.
fn Overlay.is_grown_early(self) -> Bool { not @writes_are_small and @file_size >= zeros.size }

fn Overlay.allocate(edit self, file: io.File, page: Size) {
  if not @writes_are_small and @free_start + @page_bytes <= @unread_start {
    @offsets[page] = @free_start
    @free_start += @page_bytes
    return
  }

  while @is_grown_early() and @file_size < @next_new + @page_bytes {
    size = zeros.size - @file_size % zeros.size
    file.write_at(@file_size, zeros[..size])
    @file_size += size
  }

  @offsets[page] = @next_new
  @next_new += @page_bytes
}

// Passes on the bytes `start..end` a page at a time, each time with `load_bytes` more after them.
pub inline fn Overlay.each_piece<E>(
  self,
  file: io.File,
  start: Size,
  end: Size,
  edit buffer: List<u8>,
  handle: fn([u8]) fails E,
) {
  buffer.grow_to(@page_bytes + load_bytes, 0)
  var at = start
  while at < end {
    size = min(end - at, @page_bytes - at % @page_bytes)
    @read_at(file, at, edit buffer[..size])
    handle(buffer[..size + load_bytes])
    at += size
  }
}

// The bytes have to be within one page, which has been written.
fn Overlay.read_at(self, file: io.File, at: Size, edit bytes: [u8]) {
  require at % @page_bytes + bytes.size <= @page_bytes, @offsets[at / @page_bytes] != unwritten
  claim before io.File.read_at(_, start, _) { @offset_of(at) == start }
  claim if succeeds { last io.File.read_at returned count and count == bytes.size }

  offset = @offsets[at / @page_bytes] + at % @page_bytes
  if file.read_at(offset, edit bytes) < bytes.size { fail file.error(:changed) }
}
