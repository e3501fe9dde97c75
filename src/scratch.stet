// Stores the loads in the transcript's own file, over the parts of it that have been read.
//
// The system takes several times as long to store bytes in a new part of a file as in an old one.
import io

// How much is read or written at a time.
pub const piece_bytes = 64 * 1024

// A reader may load this many bytes from anywhere in what it's given.
pub const load_bytes = 8

// Acts as a second file, in pages. Each is put somewhere in the real one when it's first written.
pub type Overlay {
  page_bytes: Size where it > 0,
  writes_are_small: Bool,
  offsets: List<Size>,   // where each page is in the real file
  free_start: Size = 0,  // the bytes `free_start..free_end` have been read, and not yet reused
  free_end: Size = 0,
  next_new: Size,  // where the next page goes if none of those is free
  file_size: Size,
}

const unwritten: Size = 1 << 56

// A small write into what a large one stored is slower than one into a new part of the file. So if
// the writes will be smaller than this, nothing is overwritten.
const least_overwrite = 1024

// `write_bytes` is the usual size of a write.
pub fn Overlay.new(size: Size, page_bytes: Size, write_bytes: Size, file_size: Size) -> Overlay {
  offsets = List.filled(size.ceil_div(page_bytes), unwritten)
  Overlay {
    page_bytes,
    writes_are_small: write_bytes < least_overwrite,
    offsets,
    next_new: file_size,
    file_size,
  }
}

// Lets the real file's bytes before `end` be overwritten.
pub fn Overlay.release(edit self, end: Size) { @free_end = end }

// The bytes have to be within one page.
pub fn Overlay.write_at(edit self, file: io.File, at: Size, bytes: [u8]) {
  require at % @page_bytes + bytes.size <= @page_bytes

  if bytes.is_empty() { return }
  page = at / @page_bytes
  if @offsets[page] == unwritten { @offsets[page] = @allocate(file) }
  file.write_at(@offsets[page] + at % @page_bytes, bytes)
}

const zeros = [u8(0); 4 * piece_bytes]

fn Overlay.allocate(edit self, file: io.File) -> Size {
  if not @writes_are_small and @free_start + @page_bytes <= @free_end {
    @free_start += @page_bytes
    return @free_start - @page_bytes
  }

  // A large file grows by large writes, which is much quicker than by many small ones.
  @next_new += @page_bytes
  while not @writes_are_small and zeros.size <= @file_size < @next_new {
    size = zeros.size - @file_size % zeros.size
    file.write_at(@file_size, zeros[..size])
    @file_size += size
  }

  @next_new - @page_bytes
}

// Passes on the bytes `start..end` a page at a time, each time with `load_bytes` more after them.
pub inline fn Overlay.each_piece<E>(
  self,
  file: io.File,
  start: Size,
  end: Size,
  edit buffer: List<u8>,
  handle: fn([u8]) fails E,
) {
  buffer.grow_to(@page_bytes + load_bytes, 0)
  var at = start
  while at < end {
    size = min(end - at, @page_bytes - at % @page_bytes)
    offset = @offsets[at / @page_bytes] + at % @page_bytes
    if file.read_at(offset, edit buffer[..size]) < size { fail file.error(:changed) }
    handle(buffer[..size + load_bytes])
    at += size
  }
}
