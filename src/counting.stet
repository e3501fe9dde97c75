// The first pass, which reads each volume once, counts its words and transcribes it.
import io
import ./places { Break, Reference }
import ./scratch
import ./tally { Tally }
import ./transcript { Transcript }
import ./words

pub data NotUtf8 { at: Reference }

pub data Census {
  counts: tally.Counts,
  largest: Reference,  // the largest volume, page and line, which needn't occur together
  transcript: Transcript,
}

pub type Counter {
  tally: Tally = Tally(),
  transcript: Transcript,
  at: Reference = places.before_first_volume,
  largest: Reference = places.before_first_volume,

  // These hold the current piece's words.
  tokens: words.Tokens = words.Tokens {},
  forms: List<tally.Form> = [],
}

pub fn Counter.new(take scratch_file: io.File) -> Counter {
  Counter { transcript: Transcript(scratch_file) }
}

pub fn Counter.add_volume(edit self, take reader: io.Reader) {
  @add_break(:volume)
  var piece_size = scratch.piece_bytes
  loop {
    is_last = reader.fill(piece_size) < piece_size
    piece = reader.buffered().first_items(piece_size)
    covered = @add_piece(piece, is_last)
    @transcript.flush()
    if is_last { return }

    // A word that was cut off is scanned again. Doubling keeps that cheap for a very long one.
    piece_size = max(scratch.piece_bytes, 2 * (piece.size - covered))
    reader.skip(covered)
  }
}

fn Counter.add_piece(edit self, piece: [u8], is_last: Bool) -> Size {
  covered = words.scan(piece, is_last, edit @tokens) catch words.NotUtf8 { offset } {
    fail NotUtf8 { at: reference_after(piece[..offset], @at) }
  }

  @forms.clear()
  @tally.add_words(piece, @tokens.edges, edit @forms)

  var written: Size = 0
  for index in 0..@tokens.breaks.size {
    (words_before, kind) = @tokens.breaks[index]
    @transcript.add_words(@forms[written..words_before])
    @add_break(kind)
    written = words_before
  }

  @transcript.add_words(@forms[written..])
  covered
}

fn reference_after(text: [u8], start: Reference) -> Reference {
  var at = start
  for byte in text {
    if byte == '\n' { at = at.after(:line) }
    if byte == words.form_feed { at = at.after(:page) }
  }

  at
}

inline fn Counter.add_break(edit self, kind: Break) {
  @transcript.add_break(kind)
  @at = @at.after(kind)
  @largest = Reference {
    volume: @at.volume,
    page: max(@largest.page, @at.page),
    line: max(@largest.line, @at.line),
  }
}

pub fn Counter.finish(take self) -> Census {
  Counter { tally, transcript, largest, .. } = take self
  Census { counts: tally.finish(), largest, transcript }
}
