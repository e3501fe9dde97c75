// The first pass, which reads each volume once, counts its words and transcribes it.
import io
import ./places { Break, Reference }
import ./scratch
import ./tally { Tally }
import ./transcript { Transcript }
import ./words

pub data NotUtf8 { at: Reference }

pub data Census {
  counts: tally.Counts,
  largest: Reference,  // the largest volume, page and line, which needn't occur together
  transcript: Transcript,
}

pub type Counter {
  tally: Tally = Tally(),
  transcript: Transcript,
  at: Reference = places.before_first_volume,
  largest: Reference = places.before_first_volume,

  // These hold the current piece's words.
  window: Box<words.Window> = Box.of(words.Window()),
  edges: List<Size> = [],
  forms: List<tally.Form> = [],
}

pub fn Counter.new(take scratch_file: io.File) -> Counter {
  Counter { transcript: Transcript(scratch_file) }
}

pub fn Counter.add_volume(edit self, take reader: io.Reader) {
  @add_break(:volume)
  loop {
    is_last = reader.fill(words.window_bytes) < words.window_bytes
    covered = @add_piece(reader.buffered().first_items(words.window_bytes), is_last)
    reader.skip(covered)
    if covered == 0 and not is_last { @add_long_word(edit reader) }
    @transcript.flush()
    if is_last { return }
  }
}

// Counts a word that's too long for a window.
fn Counter.add_long_word(edit self, edit reader: io.Reader) {
  var wanted = 2 * words.window_bytes
  loop {
    is_last = reader.fill(wanted) < wanted
    if words.first_word_size(reader.buffered(), is_last) is some(size) {
      @forms.clear()
      @tally.add_words(reader.buffered()[..size].lower_ascii(), [0, size], edit @forms)
      @transcript.add_words(@forms)
      reader.skip(size)
      return
    }

    wanted *= 2
  }
}

fn Counter.add_piece(edit self, piece: [u8], is_last: Bool) -> Size {
  covered = @window.value.scan(piece, is_last) catch words.NotUtf8 { offset } {
    fail NotUtf8 { at: reference_after(piece[..offset], @at) }
  }

  @edges.clear()
  for word in 0..@window.value.word_count {
    (start, end) = @window.value.bounds(word)
    @edges.extend([Size(start), Size(end)])
  }

  @forms.clear()
  @tally.add_words(@window.value.text, @edges, edit @forms)

  var written: Size = 0, pages: Size = 0
  for number in 0..@window.value.breaks.count {
    first = written
    while written < @forms.size
        and @window.value.breaks_before(u16(@edges[2 * written])) == number {
      written += 1
    }

    @transcript.add_words(@forms[first..written])
    ends_page = @window.value.breaks.page_ends.get(pages) == number
    @add_break(if ends_page { :page } else { :line })
    pages += Int(ends_page)
  }

  @transcript.add_words(@forms[written..])
  covered
}

fn reference_after(text: [u8], start: Reference) -> Reference {
  var at = start
  for byte in text {
    if byte == '\n' { at = at.after(:line) }
    if byte == words.form_feed { at = at.after(:page) }
  }

  at
}

inline fn Counter.add_break(edit self, kind: Break) {
  @transcript.add_break(kind)
  @at = @at.after(kind)
  @largest = Reference {
    volume: @at.volume,
    page: max(@largest.page, @at.page),
    line: max(@largest.line, @at.line),
  }
}

pub fn Counter.finish(take self) -> Census {
  Counter { tally, transcript, largest, .. } = take self
  Census { counts: tally.finish(), largest, transcript }
}
