// Finds the form of each word in a window. Most words are common ones, which a small cache answers
// with no branch. Only the rest are looked up in the lexicon.
import arrays
import ./lexicon { Form, Known, Query }
import ./words { Window }

// A word and its place in the window.
pub data Found { form: Form, start: u16, end: u16 }

const cache_bits = 15
const longest_cached = 12

// The first eight bytes of a word, and then the next four, with its form above them. No word begins
// with the byte 1, so a slot that's unused matches none.
data Slot { low: u64 = 1, high_and_form: u64 = 0 }

// For each size of word, the bits of a slot that it fills. The last is for all longer words, which
// become zeros, and so match no slot.
const slot_masks: [lexicon.Key; longest_cached + 2] =
  arrays.filled_by(size => lexicon.key_masks[if size > longest_cached { 0 } else { size }])

const most_words = words.window_bytes / 2

pub type Finder {
  cache: [Slot; 1 << cache_bits] = [Slot {}; 1 << cache_bits],
  found: [Found; most_words] = [Found { form: 0, start: 0, end: 0 }; most_words],
  missed: [u16; most_words] = [0; most_words],  // the indexes in `found` that the cache didn't have
  queries: List<Query> = [],
}

pub fn Finder.new() -> Finder { Finder {} }

// Returns the window's words in order. Nearly all of those that are left out are dropped, and the
// rest have the form `left_out`.
pub fn Finder.find(edit self, window: Window) -> edit [Found] {
  (found_count, missed_count) = @try_cache(window)
  @queries.clear()
  for index in @missed[..missed_count] {
    @queries.push(Query.of(window.text, @found[index].start, @found[index].end))
  }

  if not Known.find(window.text, edit @queries) { Known.add(window.text, edit @queries) }
  for i, query in @queries {
    form = query.form else panic("the lexicon answers every query")
    @found[@missed[i]].form = form
    if query.end - query.start <= longest_cached { remember(edit @cache, query.key, form) }
  }

  @found[..found_count]
}

inline fn slot_of(low: u64, high: u64) -> Int {
  Int(((low +% high) *% 0x9e37_79b9_7f4a_7c15) >> (64 - cache_bits))
}

// Every word is stored in both lists, and then kept or overwritten.
simd fn Finder.try_cache(edit self, window: Window) -> (Size, Size) {
  require window.word_count <= most_words

  var found_count: Size = 0, missed_count: Size = 0
  for word in 0..window.word_count {
    (start, end) = window.bounds(word)
    mask = slot_masks[min(end -% start, longest_cached + 1)]
    low = window.text.load_le64(start) & mask.low
    high = window.text.load_le64(Int(start) + 8) & mask.high
    slot = @cache[slot_of(low, high)]
    (low_change, high_change) = (slot.low ^ low, slot.high_and_form ^ high)

    @missed[missed_count] = u16(found_count)
    missed_count += Int(low_change | (high_change <<% 32) != 0)

    // With no change at all, the slot has this word, and its form is `left_out`.
    @found[found_count] = Found { form: Form(high_change >> 32), start, end }
    found_count += Int(low_change | high_change != 0)
  }

  (found_count, missed_count)
}

inline fn remember(edit cache: [Slot; 1 << cache_bits], key: lexicon.Key, form: Form) {
  cache[slot_of(key.low, key.high)] = Slot {
    low: key.low,
    high_and_form: key.high | (u64(form) << 32),
  }
}
