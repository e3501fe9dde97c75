// What makes a text unfit to read, whether it's a volume or one of the editor's files.
pub table Flaw | message: Str {
  not_utf8     | "the text isn't UTF-8"
  zero_byte    | "the text isn't UTF-8: it has a zero byte, as UTF-16 does"
  only_returns | "lines have to end with line feeds, and not only with carriage returns"
}

// What a text has had so far. Once there's a line feed, carriage returns don't matter.
pub type LineEnds = neither | only_returns | line_feed

pub fn LineEnds.after(self, piece: [u8]) -> LineEnds {
  if self is :line_feed or piece.has('\n') { return :line_feed }
  if piece.has('\r') { :only_returns } else { self }
}
