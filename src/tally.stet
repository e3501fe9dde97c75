// Numbers and counts the forms in a text. A form is a word exactly as it's written, so "The" and
// "the" are two. Case and the editor's table are applied later, once to each form, which keeps them
// out of the loop that runs for each occurrence.
import xxh
import ./strings { Strings }

// Forms are numbered from 0, in the order of their first occurrences.
pub type Form = u32

pub data Counts { forms: Strings, counts: List<Size> }

type Entry { key: u64, count: Size }

// A hash table with linear probing, which is never more than half full.
pub type Tally {
  forms: Strings = Strings(),
  entries: List<Entry> = [],
  buckets: List<u32> = List.filled(16, u32(0)),  // a form's number plus 1, or 0 if it's empty
}

pub fn Tally.new() -> Tally { Tally {} }

const short_word_size = 8

// A short word is its own key, which saves comparing its bytes. No word has a zero byte, so the
// padding can't make two of them equal, and a long word's key is told apart by its low byte of 0.
inline fn key_of(word: [u8]) -> u64 {
  if word.size <= short_word_size { word.load_le64_padded() } else { xxh.xxh64(word) <<% 8 }
}

inline fn first_bucket(key: u64, bucket_count: Size) -> Int {
  Int((key *% 0x9e37_79b9_7f4a_7c15).mul_high(u64(bucket_count)))
}

// Counts one occurrence of a word, and returns the number of its form.
pub inline fn Tally.add(edit self, word: [u8]) -> Form {
  key = key_of(word)
  var bucket = first_bucket(key, @buckets.size)
  while @buckets[bucket] != 0 {
    form = @buckets[bucket] - 1
    if @entries[form].key == key and (word.size <= short_word_size or @forms.at(form) == word) {
      @entries[form].count += 1
      return form
    }

    bucket = (bucket + 1) & (@buckets.size - 1)
  }

  @add_new(word, key)
}

fn Tally.add_new(edit self, word: [u8], key: u64) -> Form {
  form = Form(@entries.size)
  @forms.push(word)
  @entries.push(Entry { key, count: 1 })
  if @entries.size * 2 > @buckets.size {
    @buckets = List.filled(@buckets.size * 2, u32(0))
    for earlier in 0..form { @link(earlier) }
  }

  @link(form)
  form
}

fn Tally.link(edit self, form: Form) {
  var bucket = first_bucket(@entries[form].key, @buckets.size)
  while @buckets[bucket] != 0 { bucket = (bucket + 1) & (@buckets.size - 1) }
  @buckets[bucket] = form + 1
}

// Frees the hash table, and keeps the results.
pub fn Tally.finish(take self) -> Counts {
  counts = @entries.map(entry => entry.count)
  Counts { forms: take @forms, counts }
}
