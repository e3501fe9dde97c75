// The first pass, which reads each volume once, counts its words and transcribes it.
import io
import ./finding { Finder }
import ./lexicon { Forms, Lexicon }
import ./listing
import ./places { Breaks, Reference }
import ./tally { Tally }
import ./transcript { Transcript }
import ./words { Window }

pub data NotUtf8 { at: Reference }

pub data Census {
  forms: Forms,
  tally: Tally,
  largest: Reference,  // the largest volume, page and line, which needn't occur together
  transcript: Transcript,
}

pub type Counter {
  file: read io.File,  // the transcript's
  lexicon: Lexicon,
  tally: Tally = Tally(),
  transcript: Transcript = Transcript(),
  at: Reference = places.before_first_volume,
  largest: Reference = places.before_first_volume,
  begins_volume: Bool = false,  // whether the next passage does

  window: Box<Window> = Box.of(Window()),
  finder: Box<Finder> = Box.of(Finder()),
  line_totals: List<tally.Packed> = [],  // what an occurrence adds, for each line of the window
}

pub fn Counter.new(leaving_out: [Text], scratch_file: io.File) -> Counter {
  Counter { file: scratch_file, lexicon: Lexicon(leaving_out) }
}

pub fn Counter.add_volume(edit self, take reader: io.Reader) {
  @at = @at.after(:volume)
  @begins_volume = true
  loop {
    is_last = reader.fill(words.window_bytes) < words.window_bytes
    covered = @add_piece(reader.buffered().first_items(words.window_bytes), is_last)
    if is_last { return }
    reader.skip(covered)
    if covered == 0 { @add_long_word(edit reader) }
  }
}

// Counts a word that's too long for a window.
fn Counter.add_long_word(edit self, edit reader: io.Reader) {
  var wanted = 2 * words.window_bytes
  loop {
    is_last = reader.fill(wanted) < wanted
    if words.first_word_size(reader.buffered(), is_last) is some(size) {
      form = @lexicon.add_word(reader.buffered()[..size].lower_ascii())
      @tally.make_room(@lexicon.count())
      @tally.add(form, tally.one_of_size(listing.reference_size(@at)))
      @transcript.add(@file, false, Breaks {}, 1, @lexicon.count(), _ => (form, 0))
      reader.skip(size)
      return
    }

    wanted *= 2
  }
}

simd fn Counter.add_piece(edit self, piece: [u8], is_last: Bool) -> Size {
  covered = @window.value.scan(piece, is_last) catch words.NotUtf8 { offset } {
    fail NotUtf8 { at: reference_after(piece[..offset], @at) }
  }

  @pass_lines()
  window = @window.value
  found = @finder.value.find(window, edit @lexicon)
  @tally.make_room(@lexicon.count())
  @transcript.add(@file, @begins_volume, window.breaks, found.size, @lexicon.count(), i => {
    if i + 16 < found.size { @tally.prefetch(found[i + 16].form) }
    line = window.breaks_before(found[i].start)
    @tally.add(found[i].form, @line_totals[line])
    (found[i].form, line)
  })

  @begins_volume = false
  covered
}

fn Counter.pass_lines(edit self) {
  @line_totals.clear()
  @at = @window.value.breaks.each_page(@at, (first, lines) => {
    end = first.line + lines
    @largest = Reference {
      volume: first.volume,
      page: max(@largest.page, first.page),
      line: max(@largest.line, end - 1),
    }

    // A reference's size only changes where a line's number gains a digit.
    var line = first.line
    while line < end {
      next = min(end, 10.pow(listing.digits(line)))
      size = listing.reference_size(Reference { ..first, line })
      @line_totals.grow_by(next - line, tally.one_of_size(size))
      line = next
    }
  })
}

fn reference_after(text: [u8], start: Reference) -> Reference {
  var at = start
  for byte in text {
    if byte == '\n' { at = at.after(:line) }
    if byte == words.form_feed { at = at.after(:page) }
  }

  at
}

pub fn Counter.finish(take self) -> Census {
  var counter = self
  counter.transcript.flush(counter.file)
  Counter { lexicon, tally: totals, transcript, largest, .. } = take counter
  Census { forms: lexicon.finish(), tally: totals, largest, transcript }
}
