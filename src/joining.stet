// With --join, stands just before the counting, and passes on each broken word whole, at the line
// where it begins. With a map, it comes after the trimming, so it never sees a head or a foot.
//
// Any word may turn out to be a first part, so each is held back until the next begins. The breaks
// that follow it aren't held, but made again from the next word's reference.
import io
import ./breaks { Breaks }
import ./cues { Cue }
import ./lexicon { Form, Known, Query }
import ./places { Reference }
import ./sieve { Sieve }
import ./stretch { Stretch }

pub type Joiner {
  sieve: Sieve,                                // for the words that turn out not to be parts
  at: Reference = places.before_first_volume,  // where the next stretch begins
  batch: Batch = Batch(places.before_first_volume),

  // The word that's held back, and whether the next is another part of it.
  parts: List<Form> = [],
  word_at: Reference = places.before_first_volume,
  is_broken: Bool = false,
}

pub fn Joiner.new(sieve: Sieve) -> Joiner { Joiner { sieve } }

pub fn Joiner.begin_volume(edit self, index: Size) {
  @at = places.start_of_volume(index)
  @batch = Batch(@at)
  @is_broken = false
}

// Takes the next stretch of the volume, which has every word, and the cues.
pub fn Joiner.add(edit self, stretch: Stretch, pass_on: fn(Stretch) fails io.Error) {
  references = stretch.breaks.references(@at)
  for i, form in stretch.forms {
    if cues.is_cue(form) {
      @is_broken = form == Cue.hyphen.form
      continue
    }

    if not replace(edit @is_broken, false) {
      @end_word(pass_on)
      @word_at = references[stretch.lines[i]]
    }

    @parts.push(form)
  }

  @at = references[stretch.breaks.count]
}

pub fn Joiner.end_volume(edit self, pass_on: fn(Stretch) fails io.Error) {
  @end_word(pass_on)
  @batch.flush(pass_on)
}

inline fn Joiner.end_word(edit self, pass_on: fn(Stretch) fails io.Error) {
  if @parts.size > 1 or (@parts.size == 1 and @sieve.keeps(@parts[0])) {
    while not @batch.add(@parts, @word_at) { @batch.flush(pass_on) }
  }

  @parts.clear()
}

// The most words, and the most breaks, that are passed on at a time.
const batch_size = 2048

// The words that are waiting to be passed on. The broken ones are looked up together, since the
// cores share the lexicon.
type Batch {
  start: Reference,  // of its first line
  end: Reference,    // of its last line
  breaks: Breaks = Breaks {},
  forms: List<Form> = [],
  lines: List<u32> = [],

  broken: List<Broken> = [],
  parts: List<Form> = [],
}
  claim @breaks.are_in_order() and @breaks.line_after(@breaks.count, @start) == @end.numbers()
  claim @lines.size == @forms.size and every line in @lines { line <= @breaks.count }

// The volume, page and line that one of its words will be counted at.
spec fn Batch.place_of(self, word: Int) -> (Int, Int, Int) {
  @breaks.line_after(@lines.get(word) else 0, @start)
}

// A word's index among a batch's forms, and where it is among the parts.
data Broken { index: Size, first_part: Size, end_part: Size }

fn Batch.new(start: Reference) -> Batch { Batch { start, end: start } }

// Adds the breaks that lead to a word's line, and then the word. Returns false if the batch fills
// up before the word is in.
inline fn Batch.add(edit self, parts: [Form], at: Reference) -> Bool {
  require at.volume == @end.volume, at.line >= 1, (@end.page, @end.line) <= (at.page, at.line)
  claim @start == old @start and @forms.size == old @forms.size + Int(result)
  claim result or @forms.size == batch_size or @breaks.count == batch_size
  claim if result { @place_of(old @forms.size) == at.numbers() }
  claim every word in 0..old @forms.size {
    @forms[word] == (old @forms)[word] and @place_of(word) == (old self).place_of(word)
  }

  while (@end.page, @end.line) < (at.page, at.line) {
    invariant at.volume == @end.volume and (@end.page, @end.line) <= (at.page, at.line)

    if @breaks.count == batch_size { return false }
    kind: places.Break = if @end.page < at.page { :page } else { :line }
    @breaks.push(kind)
    @end = @end.after(kind)
  }

  if @forms.size == batch_size { return false }
  if parts.size > 1 {
    first_part = @parts.size
    @parts.extend(parts)
    @broken.push(Broken { index: @forms.size, first_part, end_part: @parts.size })
  }

  @forms.push(parts[0])
  @lines.push(u32(@breaks.count))
  true
}

fn Batch.flush(edit self, pass_on: fn(Stretch) fails io.Error) {
  claim if succeeds { @start == old @end and @forms.is_empty() }

  look_up(@broken, @parts, edit @forms)
  var last_form: Form = 0
  for form in @forms { last_form = max(last_form, form) }
  pass_on(Stretch { breaks: @breaks, forms: @forms, lines: @lines, form_count: Int(last_form) + 1 })

  @start = @end
  @breaks = Breaks {}
  @forms.clear()
  @lines.clear()
  @broken.clear()
  @parts.clear()
}

// Gives each broken word the form that it would have had if it were written whole.
fn look_up(broken: [Broken], parts: [Form], edit forms: [Form]) {
  var (text, offsets) = Known.write_out(parts)
  text.grow_by(lexicon.key_bytes, 0)
  var queries = broken.map(word => Query.of(text, offsets[word.first_part], offsets[word.end_part]))
  if not Known.find(text, edit queries) { Known.add(text, edit queries) }
  for i, word in broken {
    forms[word.index] = queries[i].form else panic("the lexicon answers every query")
  }
}
