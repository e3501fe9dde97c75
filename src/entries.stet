// The headwords and their totals, packed end to end in alphabetical order. They're kept until the
// last load is written, and take about 14 bytes each this way.
import leb128
import ./tally { Total }

pub data Entry { headword: [u8], total: Total }

pub type Entries {
  bytes: List<u8> = [],
  pub readonly count: Size = 0,
  pub readonly pushed: ProofOnly<List<Pushed>> = proof_only([]),
}
  claim @count == @pushed.size and @bytes == packed(@pushed)

pub spec data Pushed { headword: List<u8>, total: Total }

spec fn packed(pushed: [Pushed]) -> [u8] {
  last = pushed.last() else return []
  packed(pushed[..pushed.size - 1]) + packed_one(last)
}

spec fn packed_one(entry: Pushed) -> [u8] {
  leb128.encoding(entry.total.count)
    + leb128.encoding(entry.total.bytes)
    + leb128.encoding(entry.headword.size)
    + entry.headword
}

pub spec fn Entries.offset_of(self, index: Int) -> Int { packed(@pushed[..index]).size }

pub fn Entries.new(expected_count: Size) -> Entries {
  claim result.count == 0

  var entries = Entries {}
  entries.bytes.reserve(16 * expected_count)
  entries
}

pub fn Entries.push(edit self, headword: [u8], total: Total) {
  claim @pushed == old @pushed + [Pushed { headword, total }]

  for number in [total.count, total.bytes, headword.size] { leb128.put(edit @bytes, u64(number)) }
  @bytes.extend(headword)
  @count += 1
  @pushed = proof_only(@pushed + [Pushed { headword, total }])
}

// Returns the entry at an offset, and the offset of the next. The first is at 0.
pub inline fn Entries.at(self, offset: Size) -> (Entry, Size) {
  claim every index, entry in @pushed {
    if offset == @offset_of(index) {
      result.0.headword == entry.headword
        and result.0.total == entry.total
        and result.1 == @offset_of(index + 1)
    }
  }

  prove every index, entry in @pushed { appears_at(@bytes, packed_one(entry), @offset_of(index)) }
  read_entry(@bytes, offset)
}

inline fn read_entry(bytes: [u8], offset: Size) -> (Entry, Size) {
  claim every entry: Pushed {
    if appears_at(bytes, packed_one(entry), offset) {
      result.0.headword == entry.headword
        and result.0.total == entry.total
        and result.1 == offset + packed_one(entry).size
    }
  }

  var at: Int = offset
  total = Total { count: read_number(bytes, edit at), bytes: read_number(bytes, edit at) }
  size = read_number(bytes, edit at)
  (Entry { headword: bytes[at..at + size], total }, at + size)
}

inline fn read_number(bytes: [u8], edit at: Int) -> Size {
  claim every number: Size {
    if appears_at(bytes, leb128.encoding(number), old at) {
      result == number and at == old at + leb128.encoding(number).size
    }
  }

  Size(leb128.read(bytes, edit at) else panic("an entry starts at this offset"))
}

// Visits `count` entries from an offset on, and returns the offset of the next.
pub inline fn Entries.each(self, offset: Size, count: Size, visit: fn(Entry)) -> Size {
  var at = offset
  for _ in 0..count {
    (entry, next) = @at(at)
    visit(entry)
    at = next
  }

  at
}

test "each entry reads back as it was pushed" (pushed: List<(List<u8>, Total)>) {
  var entries = Entries(0), found = List<(List<u8>, Total)>()
  for (headword, total) in pushed { entries.push(headword, total) }
  _ = entries.each(0, entries.count, entry => found.push((copy entry.headword, entry.total)))
  expect found == pushed
}
