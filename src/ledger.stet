// The last stage of counting. It counts each word, with the bytes that its reference will take in
// the concordance, and transcribes it.
import io
import ./breaks { Breaks }
import ./listing
import ./pages { PageMap }
import ./places { Reference }
import ./stretch { Stretch }
import ./tally { Tally }
import ./transcript { Transcript }

// What one core has counted and transcribed.
pub data Counted { tally: Tally, transcript: Transcript, largest: Reference }

pub type Ledger {
  file: read io.File,  // the transcript's
  map: read PageMap?,
  transcript: Transcript = Transcript(),
  tally: Tally,
  at: Reference = places.before_first_volume,
  largest: Reference = places.before_first_volume,
  line_totals: List<tally.Packed> = [],  // what an occurrence adds, for each line of the stretch
}

pub fn Ledger.new(file: io.File, map: read PageMap?, expected_forms: Size) -> Ledger {
  Ledger { file, map, tally: Tally(expected_forms) }
}

pub fn Ledger.begin_volume(edit self, index: Size) {
  @at = places.start_of_volume(index)
  @transcript.begin_volume(index)
}

pub fn Ledger.add(edit self, stretch: stretch.Stretch) {
  @at = size_lines(stretch.breaks, @at, @map, edit @line_totals, edit @largest)
  @tally.make_room(stretch.form_count)
  @tally.add_all(stretch.forms, stretch.lines, @line_totals)
  @transcript.add(@file, stretch.breaks, stretch.forms, stretch.lines, stretch.form_count)
}

pub fn Ledger.finish(take self) -> Counted {
  var ledger = self
  ledger.transcript.flush(ledger.file)
  Counted { tally: take ledger.tally, transcript: take ledger.transcript, largest: ledger.largest }
}

// Finds what an occurrence adds for each line of a stretch, and returns the reference of the last.
fn size_lines(
  breaks: Breaks,
  start: Reference,
  map: PageMap?,
  edit totals: List<tally.Packed>,
  edit largest: Reference,
) -> Reference {
  require breaks.are_in_order()
  claim totals.size == breaks.count + 1
    and result.numbers() == breaks.line_after(breaks.count, start)
  claim every passed, total in totals { is_one_at(total, map, breaks.line_after(passed, start)) }
  claim largest.covers((old largest).numbers())
  claim every passed in 0..totals.size { largest.covers(breaks.line_after(passed, start)) }

  totals.clear()
  for page in 0..breaks.page_ends.size + 1 {
    invariant totals.size == breaks.lines_before(page)

    (first, count) = breaks.page(page, start)
    largest = largest.widened_to(Reference { ..first, line: first.line + count - 1 })
    size_page(first, count, map, edit totals)
  }

  breaks.last_line(start)
}

// A reference's size only changes where a line's number gains a digit.
inline fn size_page(first: Reference, count: Size, map: PageMap?, edit totals: List<tally.Packed>) {
  claim totals.size == old totals.size + count and totals[..old totals.size] == old totals
  claim every line in 0..count {
    is_one_at(totals[old totals.size + line], map, (first.volume, first.page, first.line + line))
  }

  var line = first.line
  end = first.line + count
  while line < end {
    invariant first.line <= line <= end and totals.size == old totals.size + line - first.line

    next = min(end, listing.next_with_more_digits(line))
    reference = Reference { ..first, line }
    size = match map {
      some(given) => listing.printed_size(given, reference)
      none => listing.reference_size(reference)
    }

    totals.grow_by(next - line, tally.one_of_size(size))
    line = next
  }
}

// Whether this is the total of one occurrence, with the bytes that its reference is written in.
spec fn is_one_at(total: tally.Packed, map: PageMap?, numbers: (Int, Int, Int)) -> Bool {
  (volume, page, line) = numbers
  text = match map {
    some(given) => listing.printed_text(given, volume, page, line)
    none => listing.reference_text(volume, page, line)
  }

  tally.is_sound(total)
    and tally.unpack(total).count == 1
    and tally.unpack(total).bytes == text.size
}
