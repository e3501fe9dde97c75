// Gathers the counted forms under their headwords, in alphabetical order.
import parallel
import ./editorial { Editorial }
import ./entries { Entries }
import ./lexicon { Form, Forms }
import ./spelling
import ./tally { Tally, Total }

// Headwords are numbered from 0, in alphabetical order.
pub type Headword = u32

// Stands for the headword of a form that's left out.
pub const no_headword = Headword.max_value()

pub data Vocabulary {
  entries: Entries,             // by headword
  headword_of: List<Headword>,  // by form
}

pub fn Vocabulary.of(
  take forms: Forms,
  take tally: Tally,
  take editorial: Editorial,
) -> Vocabulary {
  keys = into_sort_keys(forms, editorial)
  order = sorted_forms(keys)
  var entries = Entries(order.size)
  var headword_of = List.filled(keys.count(), no_headword)
  var total = Total {}
  for position, item in order {
    if order.get(position + lookahead) is some(later) {
      keys.prefetch(later.form)
      tally.prefetch(later.form)
      headword_of.prefetch(later.form)
    }

    headword_of[item.form] = Headword(entries.count)
    total = total.plus(tally.total(item.form))

    // The forms of one headword have the same key, so they're now side by side.
    if position + 1 == order.size or item.is_before(order[position + 1], keys) {
      entries.push(spelling.from_sort_key(keys.at(item.form)), total)
      total = Total {}
    }
  }

  Vocabulary { entries, headword_of }
}

const lookahead = 16

// Replaces each form's text with its headword's sort key, or with nothing if it's left out. It
// takes a round of parts at a time, so that few new keys are held twice.
fn into_sort_keys(take forms: Forms, take editorial: Editorial) -> Forms {
  (part_size, parts_per_round) = (1024, 32)
  var keys = forms
  for round in 1..keys.count() by part_size * parts_per_round {
    changes = parallel.filled_by(parts_per_round, part => {
      first = round + part * part_size
      changed_keys(keys, first, min(first + part_size, keys.count()), editorial)
    })

    for part in changes {
      for (form, key) in part { keys.replace(form, key) }
    }
  }

  keys
}

// Most forms are their own keys already.
fn changed_keys(
  forms: Forms,
  first: Size,
  end: Size,
  editorial: Editorial,
) -> List<(Form, List<u8>)> {
  var changed = List<(Form, List<u8>)>()
  for form in first..end {
    text = forms.at(Form(form)).utf8() else panic("the scanner only finds words that are UTF-8")
    if spelling.is_plain(text) and not editorial.mentions(text) { continue }
    key = editorial.headword_of(text).map(headword => spelling.sort_key(headword)) else []
    if key != text.bytes { changed.push((Form(form), key)) }
  }

  changed
}

// A form, with the first eight bytes of its key, which settle most comparisons. They're in halves
// so that an item needs no padding.
data Item { first_half: u32, second_half: u32, form: Form }

inline fn Item.group(self) -> Size { @first_half >> 16 }
inline fn Item.prefix(self) -> u64 { (u64(@first_half) << 32) | @second_half }

inline fn Item.is_before(self, other: Item, keys: Forms) -> Bool {
  if @prefix() != other.prefix() { return @prefix() < other.prefix() }
  keys.at(@form).less(keys.at(other.form))
}

// Returns the included forms in the order of their keys. They're grouped by their first two bytes,
// and then each group is sorted. That's the program's only comparison sort, and it sees no
// occurrences.
fn sorted_forms(keys: Forms) -> List<Item> {
  var next = List.filled(1 << 16, u32(0))
  each_item(keys, item => { next[item.group()] += 1 })

  var bounds: List<Int> = [0], count: u32 = 0
  for edit in_group in next {
    if in_group == 0 { continue }
    count += replace(edit in_group, count)
    bounds.push(count)
  }

  var order = List.filled(count, Item { first_half: 0, second_half: 0, form: 0 })
  each_item(keys, item => {
    edit position = next[item.group()]
    order[position] = item
    position += 1
  })

  parallel.parts(edit order, bounds, (_, edit group) => {
    group.sort_with((first, second) => first.is_before(second, keys))
  })

  order
}

inline fn each_item(keys: Forms, visit: fn(Item)) {
  for form in 1..keys.count() {
    key = keys.at(Form(form))
    if key.is_empty() { continue }
    prefix = key.load_le64_padded().swap_bytes()
    visit(Item {
      first_half: u32(prefix >> 32),
      second_half: u32(prefix & 0xffff_ffff),
      form: Form(form),
    })
  }
}
