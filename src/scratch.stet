// Reads back the scratch files that one pass leaves for the next.
import io

// How much is read or written at a time. It's a multiple of the size of every kind of record.
pub const piece_bytes = 64 * 1024

// Passes on the bytes `start..end` in pieces, which all have `piece_bytes` apart from the last.
pub fn each_piece<E>(file: io.File, start: Size, end: Size, handle: fn([u8]) fails E) {
  var buffer = List.filled(min(piece_bytes, end - start), u8(0))
  for at in start..end by piece_bytes {
    size = min(piece_bytes, end - at)
    if file.read_at(at, edit buffer[..size]) < size { fail file.error(:changed) }
    handle(buffer[..size])
  }
}
