// The first pass, which reads each volume once, counts its words and transcribes it.
import cores
import io
import ./breaks { Breaks }
import ./finding { Finder }
import ./lexicon { Forms, Known, Lexicon }
import ./listing
import ./places { Reference }
import ./sharing { Share }
import ./tally { Tally }
import ./transcript { Transcript }
import ./words { Window }

pub data NotUtf8 { at: Reference }

pub data Census {
  forms: Forms,
  tally: Tally,
  transcripts: List<Transcript>,  // one for each core
  largest: Reference,             // the largest volume, page and line, which needn't occur together
}

// Guesses how many forms a text of this size has, by Heaps' law. A larger vocabulary is left to
// grow.
pub fn guess_forms(bytes: F64) -> Size { Size((12.0 * bytes.sqrt()).to_int_clamped(0, 350_000)) }

// Counts the shares on a core for each of the files, which gets that core's transcript.
pub fn count(
  volumes: [Path],
  shares: [Share],
  files: [io.File],
  leaving_out: [Text],
  expected_forms: Size = 0,
) -> Census {
  with Known = Lexicon(leaving_out, expected_forms), Work = Sheet(shares, files.size) {
    cores.each(files.size, core => count_shares(volumes, core, files[core], expected_forms))
    Work.finish(Known.finish())
  }
}

fn count_shares(volumes: [Path], core: Size, file: io.File, expected_forms: Size) {
  var counter = Counter { file, tally: Tally(expected_forms) }
  while Work.next_share() is some(share) {
    for index in share.first..share.end {
      counter.add_volume(index, volumes[index]) catch failure {
        return Work.give_up(index, match failure {
          NotUtf8(bad) => :not_utf8(bad)
          io.Error(error) => :failed(error)
        })
      }
    }
  }

  counter.transcript.flush(file) catch error { return Work.give_up(volumes.size, :failed(error)) }
  Work.hand_in(core, take counter.tally, take counter.transcript, counter.largest)
}

locked port Work = Sheet { next_share, give_up, hand_in, finish }

// The shares that are still to be counted, and what has come of the others.
type Sheet {
  waiting: List<Share>,  // the last is next
  tally: Tally = Tally(),
  transcripts: List<Transcript>,
  largest: Reference = places.before_first_volume,
  first_failure: (Size, Failure)? = none,  // with its volume
}

type Failure = not_utf8(NotUtf8) | failed(io.Error)

fn Sheet.new(shares: [Share], core_count: Size) -> Sheet {
  Sheet { waiting: shares.reversed(), transcripts: List.filled(core_count, Transcript()) }
}

fn Sheet.next_share(edit self) -> Share? { @waiting.pop() }

// The earlier shares have all begun, and go on. So the failure that's reported is the one that a
// single core would have met.
fn Sheet.give_up(edit self, volume: Size, take failure: Failure) {
  @waiting.clear()
  if @first_failure is some((earlier, _)) and earlier < volume { return }
  @first_failure = (volume, failure)
}

fn Sheet.hand_in(
  edit self,
  core: Size,
  take tally: Tally,
  take transcript: Transcript,
  largest: Reference,
) {
  @tally.merge(tally)
  @transcripts[core] = transcript
  @largest = @largest.widened_to(largest)
}

fn Sheet.finish(edit self, take forms: Forms) -> Census fails NotUtf8 | io.Error {
  match @first_failure {
    some((_, :not_utf8(bad))) => fail bad
    some((_, :failed(error))) => fail error
    none => Census {
      forms,
      tally: replace(edit @tally, Tally()),
      transcripts: replace(edit @transcripts, []),
      largest: @largest,
    }
  }
}

type Counter {
  file: read io.File,  // the transcript's
  transcript: Transcript = Transcript(),
  tally: Tally,
  at: Reference = places.before_first_volume,
  largest: Reference = places.before_first_volume,

  window: Box<Window> = Box.of(Window()),
  finder: Box<Finder> = Box.of(Finder()),
  line_totals: List<tally.Packed> = [],  // what an occurrence adds, for each line of the window
}

fn Counter.add_volume(edit self, index: Size, path: Path) {
  var reader = io.reader(path)
  @at = places.start_of_volume(index)
  @transcript.begin_volume(index)
  loop {
    is_last = reader.fill(words.window_bytes) < words.window_bytes
    covered = @add_piece(reader.buffered().first_items(words.window_bytes), is_last)
    if is_last { return }
    reader.skip(covered)
    if covered == 0 { @add_long_word(edit reader) }
  }
}

// Counts a word that's too long for a window.
fn Counter.add_long_word(edit self, edit reader: io.Reader) {
  form = Known.add_word(read_long_word(edit reader).lower_ascii())
  @tally.make_room(Int(form) + 1)
  @tally.add_all([form], [0], [tally.one_of_size(listing.reference_size(@at))])
  @transcript.add(@file, Breaks {}, [form], [0], Int(form) + 1)
}

// Invisible joiners are dropped along the way, so a run of them is never held whole.
fn read_long_word(edit reader: io.Reader) -> List<u8> {
  var text = List<u8>()
  loop {
    passed = text.size
    wanted = max(passed, words.window_bytes)
    is_last = reader.fill(wanted) < wanted
    text.extend(reader.buffered())
    if words.first_word_size(text, is_last) is some(size) {
      // The reader may already be past an apostrophe that turns out not to be in the word.
      if size > passed { reader.skip(size - passed) }
      text.truncate(size)
      return text
    }

    so_far = text.trim_partial_char().utf8() else panic("it's all the start of a word")
    reader.skip(so_far.size - passed)
    text = words.without_invisible(so_far).into_bytes()
  }
}

fn Counter.add_piece(edit self, piece: [u8], is_last: Bool) -> Size {
  covered = @window.value.scan(piece, is_last) catch words.NotUtf8 { offset } {
    fail NotUtf8 { at: reference_after(piece[..offset], @at) }
  }

  @at = size_lines(@window.value.breaks, @at, edit @line_totals, edit @largest)
  @finder.value.find(@window.value)
  forms = @finder.value.found_forms()
  lines = @finder.value.found_lines()
  form_count = @finder.value.form_count
  @tally.make_room(form_count)
  @tally.add_all(forms, lines, @line_totals)
  @transcript.add(@file, @window.value.breaks, forms, lines, form_count)
  covered
}

// Finds what an occurrence adds for each line of a window, and returns the reference of the last.
fn size_lines(
  breaks: Breaks,
  start: Reference,
  edit totals: List<tally.Packed>,
  edit largest: Reference,
) -> Reference {
  require breaks.are_in_order()
  claim totals.size == breaks.count + 1
    and result.numbers() == breaks.line_after(breaks.count, start)
  claim every passed, total in totals { is_one_at(total, breaks.line_after(passed, start)) }
  claim largest.covers((old largest).numbers())
  claim every passed in 0..totals.size { largest.covers(breaks.line_after(passed, start)) }

  totals.clear()
  for page in 0..breaks.page_ends.size + 1 {
    invariant totals.size == breaks.lines_before(page)

    (first, count) = breaks.page(page, start)
    largest = largest.widened_to(Reference { ..first, line: first.line + count - 1 })
    size_page(first, count, edit totals)
  }

  breaks.last_line(start)
}

// A reference's size only changes where a line's number gains a digit.
inline fn size_page(first: Reference, count: Size, edit totals: List<tally.Packed>) {
  claim totals.size == old totals.size + count and totals[..old totals.size] == old totals
  claim every line in 0..count {
    is_one_at(totals[old totals.size + line], (first.volume, first.page, first.line + line))
  }

  var line = first.line
  end = first.line + count
  while line < end {
    invariant first.line <= line <= end and totals.size == old totals.size + line - first.line

    next = min(end, listing.next_with_more_digits(line))
    size = listing.reference_size(Reference { ..first, line })
    totals.grow_by(next - line, tally.one_of_size(size))
    line = next
  }
}

// Whether this is the total of one occurrence, with the bytes that its reference is written in.
spec fn is_one_at(total: tally.Packed, numbers: (Int, Int, Int)) -> Bool {
  tally.is_sound(total)
    and tally.unpack(total).count == 1
    and tally.unpack(total).bytes == listing.reference_text(numbers.0, numbers.1, numbers.2).size
}

fn reference_after(text: [u8], start: Reference) -> Reference {
  var at = start
  for byte in text {
    if byte == '\n' { at = at.after(:line) }
    if byte == words.form_feed { at = at.after(:page) }
  }

  at
}
