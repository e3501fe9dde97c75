// Counts each form's occurrences, and the bytes that their references will take in the concordance.
import ./lexicon { Form }
import ./listing

pub data Total { count: Size = 0, bytes: Size = 0 }

pub fn Total.plus(self, other: Total) -> Total {
  Total { count: @count + other.count, bytes: @bytes + other.bytes }
}

// A small total, with its count above its bytes, so that one addition counts both. The count is
// always the first to overflow.
pub type Packed = u32

const byte_bits = 19
expect (1 << (32 - byte_bits)) * listing.longest_reference < 1 << byte_bits

// Returns the total for one occurrence.
pub inline fn one_of_size(bytes: Size) -> Packed {
  require bytes <= listing.longest_reference

  (1 << byte_bits) | Packed(bytes)
}

pub fn unpack(packed: Packed) -> Total {
  Total { count: packed >> byte_bits, bytes: packed & ((1 << byte_bits) - 1) }
}

pub type Tally {
  recent: List<Packed> = [],          // by form
  earlier: Map<Form, Total> = Map(),  // what the few frequent forms had when `recent` overflowed
}

// Memory that's reserved costs nothing until it's used, whereas growing leaves some behind.
pub fn Tally.new(expected_forms: Size = 0) -> Tally {
  var tally = Tally {}
  tally.recent.reserve(expected_forms)
  tally
}

pub fn Tally.make_room(edit self, form_count: Size) { @recent.grow_to(form_count, 0) }

// Counts an occurrence of each form. `lines` has the index in `line_totals` of what each one adds.
pub fn Tally.add_all(edit self, forms: [Form], lines: [u32], line_totals: [Packed]) {
  require lines.size == forms.size

  for form in forms { @recent.prefetch(form) }
  for i, form in forms {
    edit recent = @recent[form]
    one = line_totals[lines[i]]
    recent = recent.checked_add(one) else set_aside(edit @earlier, form, recent, one)
  }
}

// Returns what's left to be counted as recent.
fn set_aside(edit earlier: Map<Form, Total>, form: Form, full: Packed, more: Packed) -> Packed {
  edit total = earlier.get_or_insert(form, Total {})
  total = total.plus(unpack(full))
  more
}

// Adds in all that another tally has counted.
pub fn Tally.merge(edit self, take other: Tally) {
  if @recent.is_empty() {
    self = other
    return
  }

  @make_room(other.recent.size)
  for form, more in other.recent {
    edit recent = @recent[form]
    recent = recent.checked_add(more) else set_aside(edit @earlier, Form(form), recent, more)
  }

  for form, more in other.earlier {
    edit total = @earlier.get_or_insert(form, Total {})
    total = total.plus(more)
  }
}

pub inline fn Tally.prefetch(self, form: Form) { @recent.prefetch(form) }

pub fn Tally.total(self, form: Form) -> Total {
  unpack(@recent.get(form) else 0).plus(@earlier.get(form) else Total {})
}

test "a total is exact however often it overflows" {
  size = each(6, listing.longest_reference)
  var tally = Tally()
  tally.make_room(3)
  for count in 1..=20_000 {
    tally.add_all([1], [0], [one_of_size(size)])
    expect tally.total(1) == Total { count, bytes: count * size }
  }

  expect tally.total(2) == Total {} and tally.total(3) == Total {}
}

test "merged tallies have the sum of their totals" {
  var merged = Tally(), count = 0
  for more in [8191, 1, 8191, 20_000, 5] {
    var other = Tally()
    other.make_room(2)
    other.add_all(List.filled(more, Form(1)), List.filled(more, u32(0)), [one_of_size(54)])
    merged.merge(other)
    count += more
    expect merged.total(1) == Total { count, bytes: count * 54 }
  }
}
