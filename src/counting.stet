// The first pass, which reads each volume once, counts its words and transcribes it.
import io
import ./places { Break, Reference }
import ./scratch
import ./tally { Tally }
import ./transcript { Transcript }
import ./words

pub data NotUtf8 { at: Reference }

pub data Census {
  counts: tally.Counts,
  largest: Reference,  // the largest volume, page and line, which needn't occur together
  transcript: Transcript,
}

pub type Counter {
  tally: Tally = Tally(),
  transcript: Transcript,
  at: Reference = places.before_first_volume,
  largest: Reference = places.before_first_volume,
}

pub fn Counter.new(take scratch_file: io.File) -> Counter {
  Counter { transcript: Transcript(scratch_file) }
}

pub fn Counter.add_volume(edit self, take reader: io.Reader) {
  @add_break(:volume)
  var piece_size = scratch.piece_bytes
  loop {
    is_last = reader.fill(piece_size) < piece_size
    piece = reader.buffered().first_items(piece_size)
    covered = @add_piece(piece, is_last)
    @transcript.flush()
    if is_last { return }

    // A word that was cut off is scanned again. Doubling keeps that cheap for a very long one.
    piece_size = max(scratch.piece_bytes, 2 * (piece.size - covered))
    reader.skip(covered)
  }
}

fn Counter.add_piece(edit self, piece: [u8], is_last: Bool) -> Size {
  words.scan(piece, is_last, token => match token {
    :word(word) => @transcript.add_word(@tally.add(word))
    :line_end => @add_break(:line)
    :page_end => @add_break(:page)
  }) catch _ {
    fail NotUtf8 { at: @at }
  }
}

inline fn Counter.add_break(edit self, kind: Break) {
  @transcript.add_break(kind)
  @at = @at.after(kind)
  @largest = Reference {
    volume: @at.volume,
    page: max(@largest.page, @at.page),
    line: max(@largest.line, @at.line),
  }
}

pub fn Counter.finish(take self) -> Census {
  Counter { tally, transcript, largest, .. } = take self
  Census { counts: tally.finish(), largest, transcript }
}
