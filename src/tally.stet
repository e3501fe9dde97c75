// Numbers and counts the forms in a text. A form is a word exactly as it's written, so "The" and
// "the" are two. Case and the editor's table are applied later, once to each form, which keeps them
// out of the loop that runs for each occurrence.
import xxh
import ./strings { Strings }

// Forms are numbered from 0, in the order of their first occurrences.
pub type Form = u32

pub data Counts { forms: Strings, counts: List<Size> }

// A short word is its own key, which saves reading its text. No word has a zero byte, so the
// padding can't make two of them equal. A long word's key is its hash, and is told apart by a `low`
// of 0.
data Key { low: u64, high: u64 }

const short_word_size = 16

type Entry { key: Key, count: Size }

// A hash table with linear probing, which is never more than half full.
pub type Tally {
  forms: Strings = Strings(),
  entries: List<Entry> = [],
  buckets: List<u32> = List.filled(16, u32(0)),  // a form's number plus 1, or 0 if it's empty
}

pub fn Tally.new() -> Tally { Tally {} }

inline fn key_of(text: [u8], start: Size, end: Size) -> Key {
  size = end - start
  if size > short_word_size { return Key { low: 0, high: xxh.xxh64(text[start..end]) } }
  if start + short_word_size > text.size {
    return Key {
      low: text[start..end].load_le64_padded(),
      high: text[min(start + 8, end)..end].load_le64_padded(),
    }
  }

  // Reading past the word and masking the rest needs no branch on its size.
  mask = key_masks[size]
  Key { low: text.load_le64(start) & mask.low, high: text.load_le64(start + 8) & mask.high }
}

const key_masks: List<Key> = List.filled_by(short_word_size + 1, size => Key {
  low: List.filled(size, u8(0xff)).load_le64_padded(),
  high: List.filled(max(size - 8, 0), u8(0xff)).load_le64_padded(),
})

inline fn first_bucket(key: Key, bucket_count: Size) -> Int {
  mixed = key.low ^ (key.high *% 0xc2b2_ae3d_27d4_eb4f)
  Int(((mixed ^ (mixed >> 29)) *% 0x9e37_79b9_7f4a_7c15).mul_high(u64(bucket_count)))
}

const batch_size = 64

// Counts the text's words, and appends the number of each one's form to `found`. `edges` has the
// offsets at which each word starts and ends, in turn.
//
// A rare word misses the cache twice, for its bucket and for its entry. So each of those is
// prefetched for a whole batch of words before any is needed, and the waits overlap.
pub simd fn Tally.add_words(edit self, text: [u8], edges: [Size], edit found: List<Form>) {
  var keys = [Key { low: 0, high: 0 }; batch_size], buckets = [0; batch_size]
  for batch in edges.chunks(2 * batch_size) {
    count = batch.size / 2
    for i in 0..count {
      keys[i] = key_of(text, batch[2 * i], batch[2 * i + 1])
      buckets[i] = first_bucket(keys[i], @buckets.size)
      @buckets.prefetch(buckets[i])
    }

    for i in 0..count { @entries.prefetch(Int(@buckets[buckets[i]]) - 1) }
    for i in 0..count {
      found.push(@add(text[batch[2 * i]..batch[2 * i + 1]], keys[i]))
    }
  }
}

inline fn Tally.add(edit self, word: [u8], key: Key) -> Form {
  var bucket = first_bucket(key, @buckets.size)
  while @buckets[bucket] != 0 {
    form = @buckets[bucket] - 1
    if @entries[form].key == key and (word.size <= short_word_size or @forms.at(form) == word) {
      @entries[form].count += 1
      return form
    }

    bucket = (bucket + 1) & (@buckets.size - 1)
  }

  @add_new(word, key)
}

fn Tally.add_new(edit self, word: [u8], key: Key) -> Form {
  form = Form(@entries.size)
  @forms.push(word)
  @entries.push(Entry { key, count: 1 })
  if @entries.size * 2 > @buckets.size {
    @buckets = List.filled(@buckets.size * 2, u32(0))
    for earlier in 0..form { @link(earlier) }
  }

  @link(form)
  form
}

fn Tally.link(edit self, form: Form) {
  var bucket = first_bucket(@entries[form].key, @buckets.size)
  while @buckets[bucket] != 0 { bucket = (bucket + 1) & (@buckets.size - 1) }
  @buckets[bucket] = form + 1
}

// Frees the hash table, and keeps the results.
pub fn Tally.finish(take self) -> Counts {
  counts = @entries.map(entry => entry.count)
  Counts { forms: take @forms, counts }
}
