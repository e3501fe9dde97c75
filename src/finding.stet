// Finds the form of each word in a window. Most words are common ones, which a small cache answers
// with no branch. Only the rest are looked up in the lexicon.
import masks
import cpu/simd
import cpu/simd512
import ./lexicon { Form, Known, Query }
import ./packing
import ./sieve { Sieve }
import ./words { Window }

const cache_bits = 16
const longest_cached = 12

type SlotIndex = u32 where it < 1 << cache_bits

// The first eight bytes of a word, and then the next four, with its form above them. No word begins
// with the byte 1, so a slot that's unused matches none.
data Slot { low: u64 = 1, high_and_form: u64 = u64(missed) << 32 }

type Cache = [Slot; 1 << cache_bits]

// The cache's answer for a word that it doesn't have.
const missed = Form.max_value()

const most_words = words.window_bytes / 2

pub type Finder {
  sieve: Sieve,
  cache: Cache = [Slot {}; 1 << cache_bits],
  pub readonly form_count: Size = 1,  // every form that it has found is below this

  // Each word that's kept has its form, and above that its offset, until they're parted.
  count: Size = 0,
  kept: [u64; most_words] = [0; most_words],
  forms: [Form; most_words] = [0; most_words],
  lines: [u32; most_words] = [0; most_words],

  // The words that the cache didn't have, and their indexes in `forms`.
  queries: List<Query> = [],
  queried: List<Size> = [],
}

pub fn Finder.new(sieve: Sieve) -> Finder { Finder { sieve } }

pub inline fn Finder.found_forms(self) -> [Form] { @forms[..@count] }

// Returns the number of breaks before each word.
pub inline fn Finder.found_lines(self) -> [u32] { @lines[..@count] }

// Finds the window's words in order. Nearly all of those that the sieve doesn't keep are dropped,
// and the rest have the form `left_out`.
pub fn Finder.find(edit self, window: Window) {
  @try_cache(window)
  @find_lines(window)
  if not Known.find(window.text, edit @queries) { Known.add(window.text, edit @queries) }
  for i, query in @queries {
    form = @sifted(query.form else panic("the lexicon answers every query"))
    @forms[@queried[i]] = form
    @form_count = max(@form_count, Int(form) + 1)
    if query.end - query.start <= longest_cached { remember(edit @cache, query.key, form) }
  }
}

// Finds the form of a word that's too long for a window.
pub fn Finder.find_long(self, word: [u8]) -> Form { @sifted(Known.add_word(word.lower_ascii())) }

inline fn Finder.sifted(self, form: Form) -> Form {
  if @sieve.keeps(form) { form } else { lexicon.left_out }
}

inline fn slot_of(low: u64, high: u64) -> SlotIndex {
  SlotIndex(((low +% high) *% 0x9e37_79b9_7f4a_7c15) >> (64 - cache_bits))
}

// The forms that come first tend to be the commonest, so one doesn't give way to a much later one.
inline fn remember(edit cache: Cache, key: lexicon.Key, form: Form) {
  edit slot = cache[slot_of(key.low, key.high)]
  if u64(form) <= 2 * (slot.high_and_form >> 32) {
    slot = Slot { low: key.low, high_and_form: key.high | (u64(form) << 32) }
  }
}

const lanes = 8
const batch_size = 64

// The keys of a batch of words, and then the cache's answers, each below its word's offset.
data Batch {
  lows: [u64; batch_size] = [0; batch_size],
  highs: [u64; batch_size] = [0; batch_size],
  slots: [SlotIndex; batch_size] = [0; batch_size],
  answers: [u64; batch_size] = [0; batch_size],
}

// Most slots are too seldom used to stay near the processor, so a whole batch of them is prefetched
// before any is read.
simd fn Finder.try_cache(edit self, window: Window) {
  require window.word_count <= most_words

  simd.enable_gathers()
  simd512.enable()

  @count = 0
  @queries.clear()
  @queried.clear()
  var batch = Batch {}
  for first in 0..window.word_count by batch_size {
    batch.read_keys(window, first)
    for k in 0..batch_size { @cache.prefetch(batch.slots[k]) }
    batch.look_up(@cache)
    @keep(batch, window, first)
  }
}

// Lanes past the window's last word have stale bounds, so their sizes may wrap. They're ignored.
inline fn Batch.read_keys(edit self, window: Window, first: Size) {
  for row in 0..batch_size / lanes {
    for lane in 0..lanes {
      k = row * lanes + lane
      (start, end) = window.wide_bounds(first + k)
      bits = (end -% start) <<% 3
      low = window.text.load_le64(Int(start)) & ((u64(2) <<% Int(min(bits -% 1, 63))) -% 1)
      high = packing.low_bits(window.text.load_le64(Int(start) + 8), Int(max(bits, 64) % 64))

      // A longer word gets a key that matches no slot.
      @lows[k] = if bits > 8 * longest_cached { 0 } else { low }
      @highs[k] = high
      @slots[k] = slot_of(low, high)
      @answers[k] = start << 32
    }
  }
}

inline fn Batch.look_up(edit self, cache: Cache) {
  for row in 0..batch_size / lanes {
    for lane in 0..lanes {
      k = row * lanes + lane
      form_and_change = cache[@slots[k]].high_and_form ^ @highs[k]
      change = (cache[@slots[k]].low ^ @lows[k]) | (form_and_change <<% 32)
      @answers[k] |= if change == 0 { form_and_change >> 32 } else { u64(missed) }
    }
  }
}

inline fn Finder.keep(edit self, batch: Batch, window: Window, first: Size) {
  count = min(window.word_count - first, batch_size)
  in_window = u64.max_value() >> (batch_size - count)
  kept = masks.bitmask_x64(k => form_in(batch.answers[k]) != lexicon.left_out) & in_window
  words.each_set_bit(masks.bitmask_x64(k => form_in(batch.answers[k]) == missed) & in_window, k => {
    (start, end) = window.bounds(first + k)
    @queries.push(Query.of(window.text, start, end))
    @queried.push(@count + packing.low_bits(kept, k).count_ones())
  })

  // Every word is stored, and then kept or overwritten.
  edit room = @kept[@count..@count + batch_size]
  var next = 0
  for answer in batch.answers[..count] {
    room[next] = answer
    next += Int(form_in(answer) != lexicon.left_out)
  }

  @count += next
}

inline fn form_in(answer: u64) -> Form { Form(answer & 0xffff_ffff) }

simd fn Finder.find_lines(edit self, window: Window) {
  require @count <= most_words

  simd.enable_gathers()
  simd512.enable()

  for row in 0..@count.ceil_div(16) {
    for lane in 0..16 {
      k = row * 16 + lane
      @forms[k] = form_in(@kept[k])
      @lines[k] = window.breaks_before(u16((@kept[k] >> 32) & 0xffff))
    }
  }
}
