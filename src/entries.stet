// The headwords and their totals, packed end to end in alphabetical order. They're kept until the
// last load is written, and take about 14 bytes each this way.
import leb128
import ./tally { Total }

pub data Entry { headword: [u8], total: Total }

pub type Entries { bytes: List<u8> = [], pub readonly count: Size = 0 }

pub fn Entries.new(expected_count: Size) -> Entries {
  var entries = Entries {}
  entries.bytes.reserve(16 * expected_count)
  entries
}

pub fn Entries.push(edit self, headword: [u8], total: Total) {
  for number in [total.count, total.bytes, headword.size] { leb128.put(edit @bytes, u64(number)) }
  @bytes.extend(headword)
  @count += 1
}

// Returns the entry at an offset, and the offset of the next. The first is at 0.
pub inline fn Entries.at(self, offset: Size) -> (Entry, Size) {
  var at: Int = offset
  total = Total { count: @read_number(edit at), bytes: @read_number(edit at) }
  size = @read_number(edit at)
  (Entry { headword: @bytes[at..at + size], total }, at + size)
}

inline fn Entries.read_number(self, edit at: Int) -> Size {
  Size(leb128.read(@bytes, edit at) else panic("an entry starts at this offset"))
}

// Visits `count` entries from an offset on, and returns the offset of the next.
pub inline fn Entries.each(self, offset: Size, count: Size, visit: fn(Entry)) -> Size {
  var at = offset
  for _ in 0..count {
    (entry, next) = @at(at)
    visit(entry)
    at = next
  }

  at
}

test "each entry reads back as it was pushed" (pushed: List<(List<u8>, Total)>) {
  var entries = Entries(0), found = List<(List<u8>, Total)>()
  for (headword, total) in pushed { entries.push(headword, total) }
  _ = entries.each(0, entries.count, entry => found.push((copy entry.headword, entry.total)))
  expect found == pushed
}
