import file_changes
import system { FakeDisk }
import ./places { Reference }
import ./sharing

with Fs, Disk, FileInfo, FileControl = FakeDisk.new()

// Real volumes with such numbers would be too large for a test, so the census is overstated.
fn concordance_with_largest(largest: Reference) -> Text {
  io.save("volume", "c b a\nb\u{c}d c")
  files: List<io.File> = [file_changes.create_unnamed(".")]
  var census = counting.count(["volume"], [sharing.Share { first: 0, end: 1 }], files, [])
  census.largest = largest

  var written = List<u8>()
  prepared = Concordance.prepare(census, Editorial(), 1024, files)
  prepared.write(piece => written.extend(piece))
  written.utf8_lossy()
}

test "references may take 63 bits, and larger ones are refused" {
  widest = Reference { volume: 127, page: 1 << 27, line: 1 << 27 }
  expect concordance_with_largest(widest)
    == "a (1): 1.1.1\nb (2): 1.1.1 1.1.2\nc (2): 1.1.1 1.2.1\nd (1): 1.2.1\n"
  expect concordance_with_largest(Reference { ..widest, volume: 128 }) fails ReferencesTooLarge {}
}
