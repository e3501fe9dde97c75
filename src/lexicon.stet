// Numbers the forms in a text. A form is a word as it's written, but with its ASCII letters in
// lower case. The rest of its spelling and the editor's table are applied later, once to each form,
// which keeps them out of the loop that runs for each occurrence.
import xxh
import ./strings { Strings }

// Forms are numbered from 1, in the order that they're added.
pub type Form = u32

// Stands for any word that's known to be left out.
pub const left_out: Form = 0

// A short word is its own key, padded with zeros. No word has a zero byte, so the padding can't
// make two of them equal. A long word's key is its hash, and is told apart by a first byte of 0.
pub data Key { low: u64, high: u64 }

pub const key_bytes = 16

// For each size of word, the bits of a key that it fills.
const key_masks: List<Key> = List.filled_by(key_bytes + 1, size => Key {
  low: List.filled(size, u8(0xff)).load_le64_padded(),
  high: List.filled(max(size - 8, 0), u8(0xff)).load_le64_padded(),
})

// The word at `start..end` of a text, and then its form, once that's found.
pub data Query { start: Size, end: Size, key: Key, form: Form? = none }

// The text has to go on for `key_bytes` after `start`, even if the word doesn't. Reading past the
// word and masking the rest needs no branch on its size.
pub inline fn Query.of(text: [u8], start: Size, end: Size) -> Query {
  if end - start > key_bytes {
    return Query { start, end, key: Key { low: 0, high: xxh.xxh64(text[start..end]) } }
  }

  mask = key_masks[end - start]
  low = text.load_le64(start) & mask.low
  Query { start, end, key: Key { low, high: text.load_le64(start + 8) & mask.high } }
}

fn Query.of_word(word: [u8]) -> Query {
  if word.size > key_bytes { return Query.of(word, 0, word.size) }
  low = word.load_le64_padded()
  Query {
    start: 0,
    end: word.size,
    key: Key { low, high: word[min(8, word.size)..].load_le64_padded() },
  }
}

// The text of each form. A short form's is in its key. A long form's key has its index in
// `long_words`, above the first byte.
pub type Forms { keys: List<u8> = List.filled(key_bytes, u8(0)), long_words: Strings = Strings() }

// Returns the number of forms, with `left_out`.
pub inline fn Forms.count(self) -> Size { @keys.size / key_bytes }

pub inline fn Forms.at(self, form: Form) -> [u8] {
  require form != left_out

  Key { low, high } = @key(form)
  if low & 0xff == 0 { return @long_words.at(Int(low >> 8)) }
  bits = if high == 0 { low.bit_width() } else { 64 + high.bit_width() }
  @keys.chunk(form, key_bytes)[..bits.ceil_div(8)]
}

pub inline fn Forms.prefetch(self, form: Form) { @keys.prefetch(key_bytes * Int(form)) }

// Gives a form other bytes, which needn't be a word.
pub fn Forms.replace(edit self, form: Form, bytes: [u8]) {
  @keys.store_le64(key_bytes * Int(form), u64(@long_words.count()) << 8)
  @long_words.push(bytes)
}

inline fn Forms.key(self, form: Form) -> Key {
  key = @keys.chunk(form, key_bytes)
  Key { low: key.load_le64(0), high: key.load_le64(8) }
}

inline fn Forms.matches(self, form: Form, text: [u8], query: Query) -> Bool {
  key = @key(form)
  if query.key.low != 0 {
    return (key.low == query.key.low) & (key.high == query.key.high)
  }

  key.high == query.key.high and @at(form) == text[query.start..query.end]
}

fn Forms.push(edit self, word: [u8], key: Key) {
  if key.low == 0 {
    @keys.put_le64(u64(@long_words.count()) << 8)
    @long_words.push(word)
  } else {
    @keys.put_le64(key.low)
  }

  @keys.put_le64(key.high)
}

// All the cores share one lexicon. They only hold one another up to add a word that's new.
pub locked port Known = Lexicon { find, add, add_word, write_out, finish }

// A hash table with linear probing, which is never more than three quarters full. A bucket has a
// form, and in the bits above that some of its hash, so that few keys are read in vain.
pub type Lexicon { pub readonly forms: Forms = Forms {}, buckets: List<u32> }

const empty: u32 = 0

// `expected` is a guess at the number of forms. Growing would hold up every core, and leave memory
// behind that's of no use.
pub fn Lexicon.new(expected: Size = 0) -> Lexicon {
  size = 1 << u64(max(expected * 4 / 3, 15)).bit_width()
  var lexicon = Lexicon { buckets: List.filled(size, empty) }
  lexicon.forms.keys.reserve(expected * key_bytes)
  lexicon
}

// Uses up the next form, so that no word ever has it. Its text is empty.
pub fn Lexicon.set_aside(edit self, form: Form) {
  require form == @forms.count()

  @forms.push("", Key { low: 0, high: 0 })
  if @is_crowded() { @grow() }
}

// Empties the lexicon, and returns the forms that it had.
pub fn Lexicon.finish(edit self) -> Forms {
  @buckets = List.filled(16, empty)
  replace(edit @forms, Forms {})
}

// A long form's index isn't part of its hash.
inline fn hash_of(key: Key) -> u64 {
  mixed = (if key.low & 0xff == 0 { 0 } else { key.low }) ^ (key.high *% 0xc2b2_ae3d_27d4_eb4f)
  (mixed ^ (mixed >> 29)) *% 0x9e37_79b9_7f4a_7c15
}

inline fn Lexicon.form_bits(self) -> u32 { u32(min(@buckets.size - 1, Int(u32.max_value()))) }
inline fn Lexicon.first_bucket(self, hash: u64) -> Int { Int(hash.mul_high(u64(@buckets.size))) }
inline fn Lexicon.tag(self, hash: u64) -> u32 { u32.wrap(hash) & ~@form_bits() }
inline fn Lexicon.form_in(self, bucket: Int) -> Form { @buckets[bucket] & @form_bits() }
inline fn Lexicon.after(self, bucket: Int) -> Int { (bucket + 1) & (@buckets.size - 1) }

// Returns the first bucket from `first` on that has this hash's tag, or is empty.
inline fn Lexicon.candidate(self, first: Int, hash: u64) -> Int {
  var bucket = first
  while (@buckets[bucket] & ~@form_bits() != @tag(hash)) & (@buckets[bucket] != empty) {
    bucket = @after(bucket)
  }

  bucket
}

const batch_size = 128

// Answers the queries whose words are known, and returns whether they all were.
//
// A rare word misses the processor's cache twice, for its bucket and for its key. So each of those
// is prefetched for a whole batch of words before any is needed, and the waits overlap.
pub simd fn Lexicon.find(self, text: [u8], edit queries: [Query]) -> Bool {
  var hashes = [u64(0); batch_size], buckets = [0; batch_size], found_all = true
  for first in 0..queries.size by batch_size {
    edit batch = queries[first..min(first + batch_size, queries.size)]
    for i in 0..batch.size {
      hashes[i] = hash_of(batch[i].key)
      @buckets.prefetch(@first_bucket(hashes[i]))
    }

    for i in 0..batch.size {
      buckets[i] = @candidate(@first_bucket(hashes[i]), hashes[i])
      @forms.prefetch(@form_in(buckets[i]))
    }

    for i in 0..batch.size {
      form = @form_in(@probe(buckets[i], hashes[i], text, batch[i]))
      if form == empty { found_all = false } else { batch[i].form = form }
    }
  }

  found_all
}

// Answers the rest of the queries, adding the words that are new.
pub fn Lexicon.add(edit self, text: [u8], edit queries: [Query]) {
  for edit query in queries {
    if query.form is none { query.form = @find_or_insert(text, query) }
  }
}

pub fn Lexicon.add_word(edit self, word: [u8]) -> Form {
  @find_or_insert(word, Query.of_word(word))
}

pub fn Lexicon.find_word(self, word: [u8]) -> Form? {
  query = Query.of_word(word)
  hash = hash_of(query.key)
  form = @form_in(@probe(@candidate(@first_bucket(hash), hash), hash, word, query))
  if form == empty { none } else { form }
}

// Returns the forms' text end to end, and the offset of each one in it, and then of the end.
pub fn Lexicon.write_out(self, forms: [Form]) -> (List<u8>, List<Size>) {
  var text = List<u8>(), offsets: List<Size> = [0]
  for form in forms { @forms.prefetch(form) }
  for form in forms {
    text.extend(@forms.at(form))
    offsets.push(text.size)
  }

  (text, offsets)
}

// Returns the bucket that has the word, or else the empty one where it belongs.
inline fn Lexicon.probe(self, first_candidate: Int, hash: u64, text: [u8], query: Query) -> Int {
  var bucket = first_candidate
  while @buckets[bucket] != empty and not @forms.matches(@form_in(bucket), text, query) {
    bucket = @candidate(@after(bucket), hash)
  }

  bucket
}

fn Lexicon.find_or_insert(edit self, text: [u8], query: Query) -> Form {
  hash = hash_of(query.key)
  bucket = @probe(@candidate(@first_bucket(hash), hash), hash, text, query)
  if @buckets[bucket] != empty { return @form_in(bucket) }
  form = Form(@forms.count())
  @forms.push(text[query.start..query.end], query.key)
  @buckets[bucket] = @tag(hash) | form
  if @is_crowded() { @grow() }
  form
}

inline fn Lexicon.is_crowded(self) -> Bool { @forms.count() * 4 > @buckets.size * 3 }

fn Lexicon.grow(edit self) {
  size = @buckets.size * 2
  @buckets = []  // The old buckets are freed before the new ones are made.
  @buckets = List.filled(size, empty)
  for form in 1..@forms.count() {
    hash = hash_of(@forms.key(Form(form)))
    var bucket = @first_bucket(hash)
    while @buckets[bucket] != empty { bucket = @after(bucket) }
    @buckets[bucket] = @tag(hash) | Form(form)
  }
}
