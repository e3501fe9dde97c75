// The first pass, which reads each volume once, counts its words and transcribes it.
import io
import ./finding { Finder }
import ./lexicon { Forms, Lexicon }
import ./places { Breaks, Reference }
import ./transcript { Transcript }
import ./words { Window }

pub data NotUtf8 { at: Reference }

pub data Census {
  forms: Forms,
  counts: List<Size>,  // by form
  largest: Reference,  // the largest volume, page and line, which needn't occur together
  transcript: Transcript,
}

pub type Counter {
  lexicon: Lexicon,
  counts: List<Size> = [],
  transcript: Transcript,
  at: Reference = places.before_first_volume,
  largest: Reference = places.before_first_volume,
  begins_volume: Bool = false,  // whether the next passage does

  window: Box<Window> = Box.of(Window()),
  finder: Box<Finder> = Box.of(Finder()),
}

pub fn Counter.new(leaving_out: [Text], take scratch_file: io.File) -> Counter {
  Counter { lexicon: Lexicon(leaving_out), transcript: Transcript(scratch_file) }
}

pub fn Counter.add_volume(edit self, take reader: io.Reader) {
  @at = @at.after(:volume)
  @begins_volume = true
  loop {
    is_last = reader.fill(words.window_bytes) < words.window_bytes
    covered = @add_piece(reader.buffered().first_items(words.window_bytes), is_last)
    if is_last { return }
    reader.skip(covered)
    if covered == 0 { @add_long_word(edit reader) }
  }
}

// Counts a word that's too long for a window.
fn Counter.add_long_word(edit self, edit reader: io.Reader) {
  var wanted = 2 * words.window_bytes
  loop {
    is_last = reader.fill(wanted) < wanted
    if words.first_word_size(reader.buffered(), is_last) is some(size) {
      form = @lexicon.add_word(reader.buffered()[..size].lower_ascii())
      @counts.grow_to(@lexicon.count(), 0)
      @counts[form] += 1
      @transcript.add(false, Breaks {}, 1, @counts.size, _ => (form, 0))
      reader.skip(size)
      return
    }

    wanted *= 2
  }
}

simd fn Counter.add_piece(edit self, piece: [u8], is_last: Bool) -> Size {
  edit window = @window.value
  covered = window.scan(piece, is_last) catch words.NotUtf8 { offset } {
    fail NotUtf8 { at: reference_after(piece[..offset], @at) }
  }

  found = @finder.value.find(window, edit @lexicon)
  @counts.grow_to(@lexicon.count(), 0)
  edit counts = @counts[..]
  @transcript.add(@begins_volume, window.breaks, found.size, counts.size, i => {
    counts[found[i].form] += 1
    (found[i].form, window.breaks_before(found[i].start))
  })

  @begins_volume = false
  @at = window.breaks.each_page(@at, (first, lines) => {
    @largest = Reference {
      volume: first.volume,
      page: max(@largest.page, first.page),
      line: max(@largest.line, first.line + lines - 1),
    }
  })

  covered
}

fn reference_after(text: [u8], start: Reference) -> Reference {
  var at = start
  for byte in text {
    if byte == '\n' { at = at.after(:line) }
    if byte == words.form_feed { at = at.after(:page) }
  }

  at
}

pub fn Counter.finish(take self) -> Census {
  var counter = self
  counter.transcript.flush()
  Counter { lexicon, counts, transcript, largest, .. } = take counter
  Census { forms: lexicon.finish(), counts, largest, transcript }
}
