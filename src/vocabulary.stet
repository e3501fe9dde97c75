// Gathers the counted forms under their headwords, in alphabetical order.
import parallel
import ./editorial { Editorial }
import ./entries { Entries, Pushed }
import ./lexicon { Form, Forms }
import ./spelling
import ./tally { Sum, Tally, Total }

// Headwords are numbered from 0, in alphabetical order.
pub type Headword = u32

// Stands for the headword of a form that's left out.
pub const no_headword = Headword.max_value()

pub data Vocabulary {
  entries: Entries,             // by headword
  headword_of: List<Headword>,  // by form
}

pub fn Vocabulary.of(
  take forms: Forms,
  take tally: Tally,
  take editorial: Editorial,
) -> Vocabulary {
  keys = into_sort_keys(forms, tally, editorial)
  gather(sorted_forms(keys), keys, tally)
}

// The forms of one headword have the same key, so they're side by side in `order`.
fn gather(order: [Item], keys: Forms, tally: Tally) -> Vocabulary {
  require order.size <= no_headword
  claim result.headword_of.size == keys.count()
  claim every item in order { result.headword_of[item.form] != no_headword }

  // Whatever the order lacks, only a form with no key is left out.
  claim only_keyless_are_left_out(result.headword_of, keys)

  // A form is only ever under the headword that its key spells.
  claim every form, headword in result.headword_of {
    headword == no_headword or is_spelled_by(result.entries.pushed, headword, keys.at(Form(form)))
  }

  // A headword's total is the sum of its forms' totals.
  claim every headword, entry in result.entries.pushed {
    entry.total.exact() == sum_under(headword, result.headword_of, tally)
  }

  var entries = Entries(order.size)
  var headword_of = List.filled(keys.count(), no_headword)
  var total = Total {}
  for position, item in order {
    invariant headword_of.size == keys.count() and entries.count <= position
    invariant every earlier in order[..position] {
      earlier.form < headword_of.size and headword_of[earlier.form] != no_headword
    }

    // The forms that are still being gathered have the next headword's number, and its key.
    invariant every form, headword in headword_of {
      headword == no_headword
        or is_spelled_by(entries.pushed, headword, keys.at(Form(form)))
        or (headword == entries.count
          and position < order.size
          and keys.at(Form(form)) == keys.at(order[position].form))
    }

    invariant every headword, entry in entries.pushed {
      entry.total.exact() == sum_under(headword, headword_of, tally)
    }

    invariant position == order.size
      or total.exact() == sum_under(entries.count, headword_of, tally)

    if order.get(position + lookahead) is some(later) {
      keys.prefetch(later.form)
      tally.prefetch(later.form)
      headword_of.prefetch(later.form)
    }

    if headword_of[item.form] != no_headword { panic("a form was sorted into two places") }
    spec before = headword_of
    headword_of[item.form] = Headword(entries.count)
    prove every headword in 0..no_headword {
      sum_under(headword, headword_of, tally) == sum_under(headword, before, tally)
        .plus(if headword == entries.count { tally.sum(item.form) } else { Sum {} })
    } by {
      sum_gains_a_form(headword, before, tally, item.form, Headword(entries.count))
    }

    total = total.plus(tally.total(item.form))
    if position + 1 == order.size or not item.has_key_of(order[position + 1], keys) {
      entries.push(spelling.from_sort_key(keys.at(item.form)), total)
      total = Total {}
      proof if position + 1 < order.size { sum_of_none(entries.count, headword_of, tally) }
    }
  }

  check_none_dropped(headword_of, keys)
  Vocabulary { entries, headword_of }
}

// A form with no headword is routed nowhere, so no later count would miss it.
fn check_none_dropped(headword_of: [Headword], keys: Forms) {
  claim only_keyless_are_left_out(headword_of, keys)

  for form in 1..headword_of.size {
    if headword_of[form] == no_headword and not keys.at(Form(form)).is_empty() {
      panic("the sort dropped a form")
    }
  }
}

spec fn only_keyless_are_left_out(headword_of: [Headword], keys: Forms) -> Bool {
  every form: Form {
    if 1 <= form < headword_of.size and headword_of[form] == no_headword {
      keys.at(form).is_empty()
    }
  }
}

spec fn is_spelled_by(pushed: [Pushed], headword: Int, key: [u8]) -> Bool {
  0 <= headword < pushed.size and pushed[headword].headword == (key.cut(0).1 else key)
}

// Adds up the totals of the forms that are under a headword.
spec fn sum_under(headword: Int, headword_of: [Headword], tally: Tally) -> Sum {
  last = headword_of.last() else return Sum {}
  form = headword_of.size - 1
  earlier = sum_under(headword, headword_of[..form], tally)
  if last == headword and form <= Form.max_value() {
    earlier.plus(tally.sum(Form(form)))
  } else {
    earlier
  }
}

proof fn sum_of_none(headword: Int, headword_of: [Headword], tally: Tally) {
  require every other in headword_of { other != headword }
  claim sum_under(headword, headword_of, tally) == Sum {}
}

proof fn sum_gains_a_form(
  headword: Int,
  headword_of: [Headword],
  tally: Tally,
  form: Form,
  new: Headword,
) {
  require form < headword_of.size, headword_of[form] != headword
  claim sum_under(headword, headword_of.with_item_at(form, new), tally)
    == sum_under(headword, headword_of, tally)
      .plus(if headword == new { tally.sum(form) } else { Sum {} })

  if form < headword_of.size - 1 {
    sum_gains_a_form(headword, headword_of[..headword_of.size - 1], tally, form, new)
  }
}

const lookahead = 16

// Replaces each form's text with its headword's sort key, or with nothing if it's left out, as it
// is if it's a cue's or on no counted line. It takes a round of parts at a time, so that few new
// keys are held twice.
fn into_sort_keys(take forms: Forms, tally: Tally, take editorial: Editorial) -> Forms {
  (part_size, parts_per_round) = (1024, 32)
  var keys = forms
  for round in 1..keys.count() by part_size * parts_per_round {
    changes = parallel.filled_by(parts_per_round, part => {
      first = round + part * part_size
      changed_keys(keys, first, min(first + part_size, keys.count()), tally, editorial)
    })

    for part in changes {
      for (form, key) in part { keys.replace(form, key) }
    }
  }

  keys
}

// Most forms are their own keys already.
fn changed_keys(
  forms: Forms,
  first: Size,
  end: Size,
  tally: Tally,
  editorial: Editorial,
) -> List<(Form, List<u8>)> {
  var changed = List<(Form, List<u8>)>()
  for form in first..end {
    if tally.total(Form(form)).count == 0 {
      changed.push((Form(form), []))
      continue
    }

    text = forms.at(Form(form)).utf8() else panic("the scanner only finds words that are UTF-8")
    if spelling.is_plain(text) and not editorial.mentions(text) { continue }
    key = editorial.headword_of(text).map(headword => spelling.sort_key(headword)) else []
    if key != text.bytes { changed.push((Form(form), key)) }
  }

  changed
}

// A form, with the first eight bytes of its key, which settle most comparisons. They're in halves
// so that an item needs no padding.
data Item { first_half: u32, second_half: u32, form: Form }

inline fn Item.group(self) -> Size { @first_half >> 16 }
inline fn Item.prefix(self) -> u64 { (u64(@first_half) << 32) | @second_half }

inline fn Item.has_key_of(self, other: Item, keys: Forms) -> Bool {
  @prefix() == other.prefix() and keys.at(@form) == keys.at(other.form)
}

inline fn Item.is_before(self, other: Item, keys: Forms) -> Bool {
  if @prefix() != other.prefix() { return @prefix() < other.prefix() }
  keys.at(@form).less(keys.at(other.form))
}

// Returns the included forms in the order of their keys. They're grouped by their first two bytes,
// and then each group is sorted. That's the program's only comparison sort, and it sees no
// occurrences.
fn sorted_forms(keys: Forms) -> List<Item> {
  var next = List.filled(1 << 16, u32(0))
  each_item(keys, item => { next[item.group()] += 1 })

  var bounds: List<Int> = [0], count: u32 = 0
  for edit in_group in next {
    if in_group == 0 { continue }
    count += replace(edit in_group, count)
    bounds.push(count)
  }

  var order = List.filled(count, Item { first_half: 0, second_half: 0, form: 0 })
  each_item(keys, item => {
    edit position = next[item.group()]
    order[position] = item
    position += 1
  })

  parallel.parts(edit order, bounds, (_, edit group) => {
    group.sort_with((first, second) => first.is_before(second, keys))
  })

  order
}

inline fn each_item(keys: Forms, visit: fn(Item)) {
  for form in 1..keys.count() {
    key = keys.at(Form(form))
    if key.is_empty() { continue }
    prefix = key.load_le64_padded().swap_bytes()
    visit(Item {
      first_half: u32(prefix >> 32),
      second_half: u32(prefix & 0xffff_ffff),
      form: Form(form),
    })
  }
}
