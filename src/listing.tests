import ./places { Reference }

// Lists the same entry several times over, and compares that with plain formatting.
fn expect_plain_text(headword: Str, reference: Reference, count: Size, entries: Size) {
  layout = Layout.fitting(reference) else panic("it fits")
  var listing = Listing(layout), written = List<u8>()
  for _ in 0..entries {
    listing.begin_entry(headword, count, piece => written.extend(piece))
    for _ in 0..count {
      listing.add(layout.pack(reference), piece => written.extend(piece))
    }

    listing.end_entry(piece => written.extend(piece))
  }

  listing.flush(piece => written.extend(piece))
  references = " {reference.volume}.{reference.page}.{reference.line}".repeat(count)
  expect written.utf8_lossy() == "{headword} ({count}):{references}\n".repeat(entries)
}

test "any reference is written in plain decimal" (volume: u8, page: u16, line: u32) {
  expect_plain_text("love", Reference { volume, page, line }, 2, 2)
}

test "numbers of every size are written in full" {
  line = 10.pow(each(0..=16)) + each(-1, 0, 1)
  expect_plain_text("love", Reference { volume: 1, page: 1, line }, 1, 1)
}

test "a headword or a reference may cross the end of a piece" {
  headword = "a".repeat(scratch.piece_bytes - each(-1..=32))
  expect_plain_text(headword, Reference { volume: 12, page: 3, line: 1 << 55 }, 3, 2)
}
