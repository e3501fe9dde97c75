// Counts each form's occurrences, and the bytes that their references will take in the concordance.
import ./lexicon { Form }
import ./listing

pub data Total { count: Size = 0, bytes: Size = 0 }

// A total with no limit, for claims.
pub spec data Sum { count: Int = 0, bytes: Int = 0 }

pub spec fn Total.exact(self) -> Sum { Sum { count: @count, bytes: @bytes } }

pub spec fn Sum.plus(self, other: Sum) -> Sum {
  Sum { count: @count + other.count, bytes: @bytes + other.bytes }
}

pub fn Total.plus(self, other: Total) -> Total {
  Total { count: @count + other.count, bytes: @bytes + other.bytes }
}

// A small total, with its count above its bytes, so that one addition counts both. The count is
// always the first to overflow.
pub type Packed = u32

const byte_bits = 19
expect (1 << (32 - byte_bits)) * listing.longest_reference < 1 << byte_bits

// Whether a total's bytes could be those of its occurrences, so that they can't overflow first.
pub spec fn is_sound(packed: Packed) -> Bool {
  unpack(packed).bytes <= unpack(packed).count * listing.longest_reference
}

// Returns the total for one occurrence.
pub inline fn one_of_size(bytes: Size) -> Packed {
  require bytes <= listing.longest_reference
  claim unpack(result) == Total { count: 1, bytes } and is_sound(result)

  (1 << byte_bits) | Packed(bytes)
}

pub fn unpack(packed: Packed) -> Total {
  Total { count: packed >> byte_bits, bytes: packed & ((1 << byte_bits) - 1) }
}

pub type Tally {
  recent: List<Packed> = [],          // by form
  earlier: Map<Form, Total> = Map(),  // what the few frequent forms had when `recent` overflowed
}
  claim every packed in @recent { is_sound(packed) }
  claim every form, _ in @earlier { form < @recent.size }

pub spec fn Tally.sum(self, form: Form) -> Sum {
  unpack(@recent.get(form) else 0).exact().plus((@earlier.get(form) else Total {}).exact())
}

// Memory that's reserved costs nothing until it's used, whereas growing leaves some behind.
pub fn Tally.new(expected_forms: Size = 0) -> Tally {
  claim every form: Form { result.sum(form) == Sum {} }

  var tally = Tally {}
  tally.recent.reserve(expected_forms)
  tally
}

pub fn Tally.make_room(edit self, form_count: Size) {
  claim every form: Form { @sum(form) == (old self).sum(form) }
  claim @recent.size >= form_count

  @recent.grow_to(form_count, 0)
}

// Counts an occurrence of each form. `lines` has the index in `line_totals` of what each one adds.
pub fn Tally.add_all(edit self, forms: [Form], lines: [u32], line_totals: [Packed]) {
  require lines.size == forms.size
  proved require every packed in line_totals { is_sound(packed) }
  claim every form: Form {
    @sum(form) == (old self).sum(form).plus(added(forms, lines, line_totals, form))
  }

  for form in forms { @recent.prefetch(form) }
  for i, form in forms {
    invariant every any_form: Form {
      @sum(any_form)
        == (old self).sum(any_form).plus(added(forms[..i], lines, line_totals, any_form))
    }

    @add(form, line_totals[lines[i]])
  }
}

// What the occurrences of one form among `forms` add up to.
spec fn added(forms: [Form], lines: [u32], line_totals: [Packed], form: Form) -> Sum {
  last = forms.last() else return Sum {}
  one = line_totals.get(lines.get(forms.size - 1) else 0) else 0
  before = added(forms[..forms.size - 1], lines, line_totals, form)
  if last == form { before.plus(unpack(one).exact()) } else { before }
}

inline fn Tally.add(edit self, form: Form, more: Packed) {
  proved require is_sound(more)
  claim @recent.size == old @recent.size
  claim @sum(form) == (old self).sum(form).plus(unpack(more).exact())
  claim every other: Form { other == form or @sum(other) == (old self).sum(other) }

  edit recent = @recent[form]
  recent = recent.checked_add(more) else set_aside(edit @earlier, form, recent, more)
}

// Returns what's left to be counted as recent.
fn set_aside(edit earlier: Map<Form, Total>, form: Form, full: Packed, more: Packed) -> Packed {
  edit total = earlier.get_or_insert(form, Total {})
  total = total.plus(unpack(full))
  more
}

// Adds in all that another tally has counted.
pub fn Tally.merge(edit self, take other: Tally) {
  claim every form: Form {
    @sum(form) == (old self).sum(form).plus((old other).sum(form))
  }

  if @recent.is_empty() {
    self = other
    return
  }

  @make_room(other.recent.size)
  for form, more in other.recent {
    invariant every any_form: Form {
      @sum(any_form)
        == (old self).sum(any_form).plus(unpack(other.recent[..form].get(any_form) else 0).exact())
    }

    @add(Form(form), more)
  }

  for form, more in other.earlier {
    invariant every any_form: Form {
      added_so_far = if _rest.has(any_form) {
        unpack(other.recent.get(any_form) else 0).exact()
      } else {
        other.sum(any_form)
      }

      @sum(any_form) == (old self).sum(any_form).plus(added_so_far)
    }

    edit total = @earlier.get_or_insert(form, Total {})
    total = total.plus(more)
  }
}

pub inline fn Tally.prefetch(self, form: Form) { @recent.prefetch(form) }

pub fn Tally.total(self, form: Form) -> Total {
  claim result.exact() == @sum(form)

  unpack(@recent.get(form) else 0).plus(@earlier.get(form) else Total {})
}

test "a total is exact however often it overflows" {
  size = each(6, listing.longest_reference)
  var tally = Tally()
  tally.make_room(3)
  for count in 1..=20_000 {
    tally.add_all([1], [0], [one_of_size(size)])
    expect tally.total(1) == Total { count, bytes: count * size }
  }

  expect tally.total(2) == Total {} and tally.total(3) == Total {}
}

test "merged tallies have the sum of their totals" {
  var merged = Tally(), count = 0
  for more in [8191, 1, 8191, 20_000, 5] {
    var other = Tally()
    other.make_room(2)
    other.add_all(List.filled(more, Form(1)), List.filled(more, u32(0)), [one_of_size(54)])
    merged.merge(other)
    count += more
    expect merged.total(1) == Total { count, bytes: count * 54 }
  }
}
