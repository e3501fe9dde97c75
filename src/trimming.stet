// With a map, stands between finding the words and counting them. It passes on only the words of
// the counted lines, with breaks that number those lines as they're printed.
//
// A line can't be told from the foot until its page ends, so the text is held back until then. A
// long page is held in a scratch file, and so takes no more memory than a short one.
import io
import ./breaks { Breaks }
import ./cues { Cue }
import ./lexicon { Form }
import ./pages { PageMap, Section, Volume }
import ./places { Reference }
import ./stretch { Stretch }
import ./transcript { Passage, Transcript }

pub type Trimmer {
  map: read PageMap,
  file: io.File,                    // for what's held
  held: Transcript = Transcript(),  // each of its passages ends on the page that's being read
  form_count: Size = 0,             // every form that it has held is below this

  // These count the lines that have a word, even in the head or the foot.
  held_from: Reference = places.before_first_volume,
  at: Reference = places.before_first_volume,

  line_has_word: Bool = false,  // so far, in the line that's being read
  pub readonly last_word_page: Size = 0,
}

pub fn Trimmer.new(map: PageMap, take file: io.File) -> Trimmer { Trimmer { map, file } }

pub fn Trimmer.begin_volume(edit self, index: Size) {
  @at = places.start_of_volume(index)
  @held_from = @at
  @last_word_page = 0
}

// Takes the next stretch of the volume. `has_word` says which of its lines have any word, even one
// that's excluded.
pub fn Trimmer.add(
  edit self,
  stretch: Stretch,
  take has_word: List<Bool>,
  pass_on: fn(Stretch) fails io.Error,
) {
  Stretch { breaks, forms, lines, form_count } = stretch
  var is_kept = has_word, moved = List<u32>()
  if @line_has_word { is_kept[0] = true }
  @line_has_word = is_kept[breaks.count]
  if is_kept.find_last_where(kept => kept) is some(line) {
    @last_word_page = @at.page + breaks.page_ends.count(page_end => page_end < line)
  }

  worded = breaks.keeping(is_kept, edit moved)
  if not worded.page_ends.is_empty() { @release(lines_of_ended(worded, 0, @at), pass_on) }
  @form_count = max(@form_count, form_count)
  @held.add(@file, worded, forms, lines.map(line => moved[line]), @form_count)
  @at = worded.last_line(@at)
}

// The end of a volume ends its last page, just as a form feed would.
pub fn Trimmer.end_volume(edit self, pass_on: fn(Stretch) fails io.Error) {
  form_feed = Breaks { count: 1, page_ends: [0] }
  @add(Stretch { breaks: form_feed, forms: [], lines: [], form_count: 0 }, [false, false], pass_on)
  @release(0, pass_on)
}

// Passes on all that's held, now that the page that it ends on is known to have `line_count` lines.
fn Trimmer.release(edit self, line_count: Size, pass_on: fn(Stretch) fails io.Error) {
  volume = @map.volume(@at.volume)
  @held.drain(@file, passage => {
    var moved = List<u32>()
    is_kept = counted_lines(passage.breaks, @held_from, volume, line_count)
    counted = passage.breaks.keeping(is_kept, edit moved)

    // The cue of a line that has no word has moved to the next line, but doesn't share its fate.
    (forms, lines) = kept_words(passage, moved, (form, line) => {
      if form == Cue.wordless.form {
        not is_passed_over(passage.breaks, @held_from, volume, line_count, line)
      } else {
        is_kept[line]
      }
    })

    pass_on(Stretch { breaks: counted, forms, lines, form_count: @form_count })
    @held_from = passage.breaks.last_line(@held_from)
  })
}

// Returns the number of lines on a page that ends in the stretch. Each has its own line feed, so
// the page ends with one more, which is empty.
fn lines_of_ended(worded: Breaks, page: Size, start: Reference) -> Size {
  proved require worded.are_in_order() and page < worded.page_ends.size
  claim result == worded.line_after(worded.page_ends[page], start).2 - 1

  (first, count) = worded.page(page, start)
  first.line + count - 2
}

// Returns the number of lines on any of the stretch's pages. Its last has `last_count`.
inline fn lines_of(worded: Breaks, page: Size, start: Reference, last_count: Size) -> Size {
  proved require worded.are_in_order()

  if page < worded.page_ends.size { lines_of_ended(worded, page, start) } else { last_count }
}

// Whether a line is counted, given its place among the `line_count` on its page that have a word.
spec fn is_counted(volume: Volume, numbers: (Int, Int, Int), line_count: Int) -> Bool {
  section = volume.section_at(numbers.1)
  (lines_above, lines_below) = (numbers.2 - 1, line_count - numbers.2)
  section.style is not :skipped and lines_above >= section.head and lines_below >= section.foot
}

spec fn lines_on_page(worded: Breaks, page: Int, start: Reference, last_count: Int) -> Int {
  page_end = worded.page_ends.get(page) else return last_count
  worded.line_after(page_end, start).2 - 1
}

// The lines `first..=last` of a page are counted, among those that have a word. There may be none.
data Body { first: Int, last: Int }

inline fn Body.of(section: Section, line_count: Size) -> Body {
  last = if section.style is :skipped { 0 } else { line_count - section.foot }
  Body { first: section.head + 1, last }
}

inline fn Body.has(self, line: Int) -> Bool { @first <= line <= @last }
inline fn Body.has_line_before(self, line: Int) -> Bool { @has(@first) and @first < line }
inline fn Body.has_line_from(self, line: Int) -> Bool { @has(@last) and line <= @last }

// Returns whether each of a stretch's lines is counted. Its last page has `last_count` in all.
fn counted_lines(worded: Breaks, start: Reference, volume: Volume, last_count: Size) -> List<Bool> {
  require worded.are_in_order()
  claim result.size == worded.count + 1
  claim every passed, answer in result {
    numbers = worded.line_after(passed, start)
    line_count = lines_on_page(worded, numbers.1 - start.page, start, last_count)
    answer == is_counted(volume, numbers, line_count)
  }

  var counted = List<Bool>()
  counted.reserve(worded.count + 1)
  for page in 0..worded.page_ends.size + 1 {
    invariant counted.size == worded.lines_before(page)

    (first, count) = worded.page(page, start)
    body = Body.of(volume.section_of(first.page), lines_of(worded, page, start, last_count))
    for line in 0..count { counted.push(body.has(first.line + line)) }
  }

  counted
}

// Whether a broken word is joined across a line that has no word, such as a rule, given the line of
// the stretch that it's just above.
fn is_passed_over(
  worded: Breaks,
  start: Reference,
  volume: Volume,
  last_count: Size,
  below: Size,
) -> Bool {
  require worded.are_in_order(), below <= worded.count
  claim {
    numbers = worded.line_after(below, start)
    line_count = lines_on_page(worded, numbers.1 - start.page, start, last_count)
    result == is_outside_text(volume, numbers, line_count)
  }

  page = worded.page_ends.partition_point(page_end => page_end < below)
  (first, _) = worded.page(page, start)
  section = volume.section_of(first.page)
  line_count = lines_of(worded, page, start, last_count)
  body = Body.of(section, line_count)
  line = first.line + below - worded.lines_before(page)

  // If any of the page's lines is counted, the first after its head is.
  prove is_counted(volume, (first.volume, first.page, body.first), line_count)
    == body.has(body.first)

  section.style is :skipped
    or (section.head > 0 and not body.has_line_before(line))
    or (section.foot > 0 and not body.has_line_from(line))
}

// Whether the space above a line is on a skipped page, or by a head with no counted line before it,
// or by a foot with none after it.
spec fn is_outside_text(volume: Volume, numbers: (Int, Int, Int), line_count: Int) -> Bool {
  (index, page, below) = numbers
  section = volume.section_at(page)
  is_after_text = any line in 1..below { is_counted(volume, (index, page, line), line_count) }
  is_before_text = any line in below..line_count + 1 {
    is_counted(volume, (index, page, line), line_count)
  }

  section.style is :skipped
    or (section.head > 0 and not is_after_text)
    or (section.foot > 0 and not is_before_text)
}

// Returns the forms that are kept, and their lines' new indexes.
fn kept_words(
  passage: Passage,
  moved: [u32],
  is_kept: fn(Form, Size) -> Bool,
) -> (List<Form>, List<u32>) {
  var forms = List<Form>(), lines = List<u32>()
  passage.each_word(
    _ => {},
    (form, line) => {
      if is_kept(form, line) {
        forms.push(form)
        lines.push(moved[line])
      }
    },
  )

  (forms, lines)
}
