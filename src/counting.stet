// The first pass, which reads each volume once, counts its words and transcribes it.
import cores
import io
import ./finding { Finder }
import ./lexicon { Forms, Known, Lexicon }
import ./listing
import ./places { Breaks, Reference }
import ./sharing { Share }
import ./tally { Tally }
import ./transcript { Transcript }
import ./words { Window }

pub data NotUtf8 { at: Reference }

pub data Census {
  forms: Forms,
  tally: Tally,
  transcripts: List<Transcript>,  // one for each share
  largest: Reference,             // the largest volume, page and line, which needn't occur together
}

type Outcome = counted(Tally, Transcript, largest: Reference) | not_utf8(NotUtf8) | failed(io.Error)

// Counts each share on a core of its own, and transcribes it to its own file.
pub fn count(volumes: [Path], shares: [Share], files: [io.File], leaving_out: [Text]) -> Census {
  with Known = Lexicon(leaving_out) {
    // A failure doesn't stop the other cores, so the one that's reported is always the first.
    outcomes = cores.map(List.filled_by(shares.size, index => index), index => {
      count_share(volumes, shares[index], files[index]) catch failure {
        match failure {
          NotUtf8(bad) => Outcome.not_utf8(bad)
          io.Error(error) => Outcome.failed(error)
        }
      }
    })

    var census = Census {
      forms: Known.finish(),
      tally: Tally(),
      transcripts: [],
      largest: places.before_volume(0),
    }

    for outcome in take outcomes {
      match take outcome {
        :counted(totals, passages, largest) => {
          census.tally.merge(totals)
          census.transcripts.push(passages)
          census.largest = census.largest.widened_to(largest)
        }
        :not_utf8(bad) => fail bad
        :failed(error) => fail error
      }
    }

    census
  }
}

fn count_share(volumes: [Path], share: Share, file: io.File) -> Outcome {
  start = places.before_volume(share.first)
  var counter = Counter { file, transcript: Transcript(start), at: start, largest: start }
  for volume in volumes[share.first..share.end] { counter.add_volume(io.reader(volume)) }
  counter.transcript.flush(file)
  :counted(take counter.tally, take counter.transcript, counter.largest)
}

type Counter {
  file: read io.File,  // the transcript's
  transcript: Transcript,
  tally: Tally = Tally(),
  at: Reference,
  largest: Reference,
  begins_volume: Bool = false,  // whether the next passage does

  window: Box<Window> = Box.of(Window()),
  finder: Box<Finder> = Box.of(Finder()),
  line_totals: List<tally.Packed> = [],  // what an occurrence adds, for each line of the window
}

fn Counter.add_volume(edit self, take reader: io.Reader) {
  @at = @at.after(:volume)
  @begins_volume = true
  loop {
    is_last = reader.fill(words.window_bytes) < words.window_bytes
    covered = @add_piece(reader.buffered().first_items(words.window_bytes), is_last)
    if is_last { return }
    reader.skip(covered)
    if covered == 0 { @add_long_word(edit reader) }
  }
}

// Counts a word that's too long for a window.
fn Counter.add_long_word(edit self, edit reader: io.Reader) {
  var wanted = 2 * words.window_bytes
  loop {
    is_last = reader.fill(wanted) < wanted
    if words.first_word_size(reader.buffered(), is_last) is some(size) {
      form = Known.add_word(reader.buffered()[..size].lower_ascii())
      @tally.make_room(Int(form) + 1)
      @tally.add_all([form], [0], [tally.one_of_size(listing.reference_size(@at))])
      @transcript.add(@file, false, Breaks {}, [form], [0], Int(form) + 1)
      reader.skip(size)
      return
    }

    wanted *= 2
  }
}

fn Counter.add_piece(edit self, piece: [u8], is_last: Bool) -> Size {
  covered = @window.value.scan(piece, is_last) catch words.NotUtf8 { offset } {
    fail NotUtf8 { at: reference_after(piece[..offset], @at) }
  }

  @pass_lines()
  @finder.value.find(@window.value)
  forms = @finder.value.found_forms()
  lines = @finder.value.found_lines()
  form_count = @finder.value.form_count
  @tally.make_room(form_count)
  @tally.add_all(forms, lines, @line_totals)
  @transcript.add(@file, @begins_volume, @window.value.breaks, forms, lines, form_count)
  @begins_volume = false
  covered
}

fn Counter.pass_lines(edit self) {
  @line_totals.clear()
  @at = @window.value.breaks.each_page(@at, (first, lines) => {
    end = first.line + lines
    @largest = @largest.widened_to(Reference { ..first, line: end - 1 })

    // A reference's size only changes where a line's number gains a digit.
    var line = first.line
    while line < end {
      next = min(end, 10.pow(listing.digits(line)))
      size = listing.reference_size(Reference { ..first, line })
      @line_totals.grow_by(next - line, tally.one_of_size(size))
      line = next
    }
  })
}

fn reference_after(text: [u8], start: Reference) -> Reference {
  var at = start
  for byte in text {
    if byte == '\n' { at = at.after(:line) }
    if byte == words.form_feed { at = at.after(:page) }
  }

  at
}
