import file_changes
import system { FakeDisk }

with Fs, Disk, FileInfo, FileControl = FakeDisk.new()

type Region = Int where 0 <= it < 3
type Step = read_on(u8) | write(Region, u8)

const region_bytes = 4000

// A file grows in another way once it's as large as `zeros`.
test "what's written reads back, and what's still unread is unharmed" (
  steps: List<Step>,
  is_large: Bool,
  overwrites: Bool,
) {
  size = if is_large { zeros.size + 1 } else { 300 }
  file = file_changes.create_unnamed(".")
  file.write_at(0, List.filled(size, u8(7)))
  var overlay = Overlay(3 * region_bytes, 6, if overwrites { least_overwrite } else { 2 }, size)
  var model = List.filled(3, List<u8>())
  var read = 0
  for step in steps.first_items(region_bytes / 2) {
    match step {
      :read_on(count) => {
        read = min(read + count % 16, size)
        overlay.release(read)
      }
      :write(region, byte) => {
        overlay.write_at(file, region * region_bytes + model[region].size, [byte, ~byte])
        model[region].extend([byte, ~byte])
      }
    }
  }

  expect file.read_exact(read, size - read) == List.filled(size - read, u8(7))
  for region, expected in model {
    var found = List<u8>(), buffer = List<u8>()
    start = region * region_bytes
    overlay.each_piece(file, start, start + expected.size, edit buffer, piece => {
      found.extend(piece[..piece.size - load_bytes])
    })

    expect found == expected
  }
}

test "a scratch file that has been cut short fails the read" {
  file = file_changes.create_unnamed(".")
  var overlay = Overlay(12, 6, least_overwrite, 0), buffer = List<u8>()
  overlay.write_at(file, 6, "abcd")
  file.resize(3)
  expect overlay.each_piece(file, 6, 10, edit buffer, _ => {}) fails io.Error {
    reason: :changed,
    ..,
  }
}
