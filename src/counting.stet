// The first pass, which reads each volume once, counts its words and transcribes it.
import cores
import file_changes
import io
import ./breaks { Breaks }
import ./cues { Prompter }
import ./finding { Finder }
import ./flaws { Flaw, LineEnds }
import ./joining { Joiner }
import ./lexicon { Forms, Known, Lexicon }
import ./listing
import ./pages { PageMap }
import ./places { Reference }
import ./reading
import ./sharing { Share }
import ./tally { Tally }
import ./transcript { Transcript }
import ./trimming { Stretch, Trimmer }
import ./words { Window }

pub data BadText { at: Reference, flaw: Flaw }

pub data Census {
  forms: Forms,
  tally: Tally,
  transcripts: List<Transcript>,  // one for each core
  largest: Reference,             // the largest volume, page and line, which needn't occur together
  last_word_pages: List<Size>,    // with a map, the page of each volume's last word, or 0
}

// Guesses how many forms a text of this size has, by Heaps' law. A larger vocabulary is left to
// grow.
pub fn guess_forms(bytes: F64) -> Size { Size((12.0 * bytes.sqrt()).to_int_clamped(0, 350_000)) }

// Counts the shares on a core for each of the files, which gets that core's transcript. With a
// map, each core makes one more file in `scratch`, for as long as it's counting.
pub fn count(
  volumes: [Path],
  shares: [Share],
  files: [io.File],
  scratch: Path,
  leaving_out: [Text],
  expected_forms: Size = 0,
  map: PageMap? = none,
  joins: Bool = false,  // whether broken words are rejoined
) -> Census {
  (known, first_included) = if joins {
    joining.new_lexicon(leaving_out, expected_forms)
  } else {
    (Lexicon(leaving_out, expected_forms), 1)
  }

  with Known = take known, Work = Sheet(shares, files.size) {
    cores.each(files.size, core => {
      count_shares(volumes, core, Counter {
        ledger: Ledger { file: files[core], map, tally: Tally(expected_forms) },
        prompter: if joins { some(Prompter()) } else { none },
        trimmer: new_trimmer(map, scratch, joins),
        joiner: if joins { some(Joiner(first_included)) } else { none },
      })
    })

    Work.finish(Known.finish())
  }
}

fn new_trimmer(map: PageMap?, scratch: Path, has_cues: Bool) -> Trimmer? {
  Trimmer(try map, file_changes.create_unnamed(scratch), has_cues)
}

fn count_shares(volumes: [Path], core: Size, take counter: Counter) {
  while Work.next_share() is some(share) {
    for index in share.first..share.end {
      reading.in_pieces(volumes[index], (edit reader) => {
        counter.add_volume(index, edit reader)
      }) catch failure {
        return Work.give_up(index, match failure {
          BadText(bad) => :bad_text(bad)
          io.Error(error) => :failed(error)
        })
      }
    }
  }

  var ledger = take counter.ledger
  ledger.transcript.flush(ledger.file) catch error {
    return Work.give_up(volumes.size, :failed(error))
  }

  Work.hand_in(core, take ledger.tally, take ledger.transcript, ledger.largest)
}

locked port Work = Sheet { next_share, end_volume, give_up, hand_in, finish }

// The shares that are still to be counted, and what has come of the others.
type Sheet {
  waiting: List<Share>,  // the last is next
  tally: Tally = Tally(),
  transcripts: List<Transcript>,
  largest: Reference = places.before_first_volume,
  last_word_pages: List<Size> = [],
  first_failure: (Size, Failure)? = none,  // with its volume
}

type Failure = bad_text(BadText) | failed(io.Error)

fn Sheet.new(shares: [Share], core_count: Size) -> Sheet {
  Sheet { waiting: shares.reversed(), transcripts: List.filled(core_count, Transcript()) }
}

fn Sheet.next_share(edit self) -> Share? { @waiting.pop() }

fn Sheet.end_volume(edit self, index: Size, last_word_page: Size) {
  @last_word_pages.grow_to(index + 1, 0)
  @last_word_pages[index] = last_word_page
}

// The earlier shares have all begun, and go on. So the failure that's reported is the one that a
// single core would have met.
fn Sheet.give_up(edit self, volume: Size, take failure: Failure) {
  @waiting.clear()
  if @first_failure is some((earlier, _)) and earlier < volume { return }
  @first_failure = (volume, failure)
}

fn Sheet.hand_in(
  edit self,
  core: Size,
  take tally: Tally,
  take transcript: Transcript,
  largest: Reference,
) {
  @tally.merge(tally)
  @transcripts[core] = transcript
  @largest = @largest.widened_to(largest)
}

fn Sheet.finish(edit self, take forms: Forms) -> Census fails BadText | io.Error {
  match @first_failure {
    some((_, :bad_text(bad))) => fail bad
    some((_, :failed(error))) => fail error
    none => Census {
      forms,
      tally: replace(edit @tally, Tally()),
      transcripts: replace(edit @transcripts, []),
      largest: @largest,
      last_word_pages: @last_word_pages,
    }
  }
}

type Counter {
  ledger: Ledger,

  // The words pass through these in turn, on their way to the ledger.
  prompter: Prompter?,  // with --join
  trimmer: Trimmer?,    // with a map
  joiner: Joiner?,      // with --join

  at: Reference = places.before_first_volume,  // with the file's own page and line

  window: Box<Window> = Box.of(Window()),
  finder: Box<Finder> = Box.of(Finder()),
}

fn Counter.add_volume(edit self, index: Size, edit reader: io.Reader) {
  @at = places.start_of_volume(index)
  @ledger.begin_volume(index)
  if edit @prompter is some(prompter) { prompter = Prompter() }
  if edit @trimmer is some(trimmer) { trimmer.begin_volume(index) }
  if edit @joiner is some(joiner) { joiner.begin_volume(index) }
  var line_ends = LineEnds.neither
  loop {
    is_last = reader.fill(words.window_bytes) < words.window_bytes
    piece = reader.buffered().first_items(words.window_bytes)
    line_ends = line_ends.after(piece)
    covered = @add_piece(piece, is_last)
    if is_last { break }
    reader.skip(covered)
    if covered == 0 { @add_long_word(edit reader) }
  }

  if line_ends is :only_returns {
    fail BadText { at: places.start_of_volume(index), flaw: :only_returns }
  }

  if edit @trimmer is some(trimmer) {
    trimmer.end_volume(stretch => record(stretch, edit @joiner, edit @ledger))
    Work.end_volume(index, trimmer.last_word_page)
  }

  if edit @joiner is some(joiner) { joiner.end_volume(whole => @ledger.add(whole)) }
}

fn record(stretch: Stretch, edit joiner: Joiner?, edit ledger: Ledger) {
  edit given = joiner else return ledger.add(stretch)
  given.add(stretch, whole => ledger.add(whole))
}

// Counts a word that's too long for a window.
fn Counter.add_long_word(edit self, edit reader: io.Reader) {
  (text, size) = read_long_word(edit reader)
  form = Known.add_word(text[..size].lower_ascii())
  (no_breaks, forms, lines) = (Breaks {}, [form], [u32(0)])
  var word = Stretch { breaks: no_breaks, forms, lines, form_count: Int(form) + 1 }
  if edit @prompter is some(prompter) {
    prompter.read_word(text[..size], form, text[size..])
    word = Stretch { ..word, forms: prompter.forms, lines: prompter.lines }
  }

  edit trimmer = @trimmer else return record(word, edit @joiner, edit @ledger)
  trimmer.add(word, [true], stretch => record(stretch, edit @joiner, edit @ledger))
}

// Returns the text that the reader has passed, and the size of the word that begins it. Invisible
// joiners are dropped along the way, so a run of them is never held whole.
fn read_long_word(edit reader: io.Reader) -> (List<u8>, Size) {
  var text = List<u8>()
  loop {
    passed = text.size
    wanted = max(passed, words.window_bytes)
    is_last = reader.fill(wanted) < wanted
    text.extend(reader.buffered())
    if words.first_word_size(text, is_last) is some(size) {
      // The reader may already be past an apostrophe that turns out not to be in the word.
      if size > passed { reader.skip(size - passed) }
      text.truncate(max(size, passed))
      return (text, size)
    }

    so_far = text.trim_partial_char().utf8() else panic("it's all the start of a word")
    reader.skip(so_far.size - passed)
    text = words.without_invisible(so_far).into_bytes()
  }
}

fn Counter.add_piece(edit self, piece: [u8], is_last: Bool) -> Size {
  covered = @window.value.scan(piece, is_last) catch words.Flawed { offset, flaw } {
    fail BadText { at: reference_after(piece[..offset], @at), flaw }
  }

  @finder.value.find(@window.value)
  var found = Stretch {
    breaks: @window.value.breaks,
    forms: @finder.value.found_forms(),
    lines: @finder.value.found_lines(),
    form_count: @finder.value.form_count,
  }

  if edit @prompter is some(prompter) {
    prompter.read_window(@window.value, covered, found.forms, found.lines)
    found = Stretch { ..found, forms: prompter.forms, lines: prompter.lines }
  }

  if edit @trimmer is some(trimmer) {
    trimmer.add(
      found,
      @window.value.lines_with_words(),
      stretch => record(stretch, edit @joiner, edit @ledger),
    )
  } else {
    record(found, edit @joiner, edit @ledger)
  }

  @at = end_of(found.breaks, @at)
  covered
}

fn end_of(breaks: Breaks, start: Reference) -> Reference {
  require breaks.are_in_order()

  breaks.last_line(start)
}

// What one core has counted and transcribed.
type Ledger {
  file: read io.File,  // the transcript's
  map: read PageMap?,
  transcript: Transcript = Transcript(),
  tally: Tally,
  at: Reference = places.before_first_volume,
  largest: Reference = places.before_first_volume,
  line_totals: List<tally.Packed> = [],  // what an occurrence adds, for each line of the stretch
}

fn Ledger.begin_volume(edit self, index: Size) {
  @at = places.start_of_volume(index)
  @transcript.begin_volume(index)
}

fn Ledger.add(edit self, stretch: Stretch) {
  @at = size_lines(stretch.breaks, @at, @map, edit @line_totals, edit @largest)
  @tally.make_room(stretch.form_count)
  @tally.add_all(stretch.forms, stretch.lines, @line_totals)
  @transcript.add(@file, stretch.breaks, stretch.forms, stretch.lines, stretch.form_count)
}

// Finds what an occurrence adds for each line of a stretch, and returns the reference of the last.
fn size_lines(
  breaks: Breaks,
  start: Reference,
  map: PageMap?,
  edit totals: List<tally.Packed>,
  edit largest: Reference,
) -> Reference {
  require breaks.are_in_order()
  claim totals.size == breaks.count + 1
    and result.numbers() == breaks.line_after(breaks.count, start)
  claim every passed, total in totals { is_one_at(total, map, breaks.line_after(passed, start)) }
  claim largest.covers((old largest).numbers())
  claim every passed in 0..totals.size { largest.covers(breaks.line_after(passed, start)) }

  totals.clear()
  for page in 0..breaks.page_ends.size + 1 {
    invariant totals.size == breaks.lines_before(page)

    (first, count) = breaks.page(page, start)
    largest = largest.widened_to(Reference { ..first, line: first.line + count - 1 })
    size_page(first, count, map, edit totals)
  }

  breaks.last_line(start)
}

// A reference's size only changes where a line's number gains a digit.
inline fn size_page(first: Reference, count: Size, map: PageMap?, edit totals: List<tally.Packed>) {
  claim totals.size == old totals.size + count and totals[..old totals.size] == old totals
  claim every line in 0..count {
    is_one_at(totals[old totals.size + line], map, (first.volume, first.page, first.line + line))
  }

  var line = first.line
  end = first.line + count
  while line < end {
    invariant first.line <= line <= end and totals.size == old totals.size + line - first.line

    next = min(end, listing.next_with_more_digits(line))
    reference = Reference { ..first, line }
    size = match map {
      some(given) => listing.printed_size(given, reference)
      none => listing.reference_size(reference)
    }

    totals.grow_by(next - line, tally.one_of_size(size))
    line = next
  }
}

// Whether this is the total of one occurrence, with the bytes that its reference is written in.
spec fn is_one_at(total: tally.Packed, map: PageMap?, numbers: (Int, Int, Int)) -> Bool {
  (volume, page, line) = numbers
  text = match map {
    some(given) => listing.printed_text(given, volume, page, line)
    none => listing.reference_text(volume, page, line)
  }

  tally.is_sound(total)
    and tally.unpack(total).count == 1
    and tally.unpack(total).bytes == text.size
}

fn reference_after(text: [u8], start: Reference) -> Reference {
  var at = start
  for byte in text {
    if byte == '\n' { at = at.after(:line) }
    if byte == words.form_feed { at = at.after(:page) }
  }

  at
}
