// Reads the lines of any of the editor's files: the table, the exclusions or the map.
import ./flaws { Flaw, LineEnds }
import ./words

// Each kind of file has its own kind of mistake.
pub data BadLine<M> { number: Int, fault: Fault<M> }

pub type Fault<M> = in_text(Flaw) | mistake(M)

// Passes on each line that has more than a comment, which begins with #. Invisible joiners are left
// out, even before a byte-order mark.
pub fn each_line<M>(file: [u8], handle: fn(Str) fails M) fails BadLine<M> {
  // Such a file is all one line, so a comment at its start would hide the rest. But if it's in
  // another encoding, that's the first thing to mend.
  if LineEnds.neither.after(file) is :only_returns {
    _ = decode(file) catch flaw { fail BadLine<M> { number: 1, fault: :in_text(flaw) } }
    fail BadLine<M> { number: 1, fault: :in_text(:only_returns) }
  }

  for index, bytes in (words.skip_invisible(file).strip_prefix("\u{feff}") else file).lines() {
    number = index + 1
    line = decode(bytes) catch flaw { fail BadLine<M> { number, fault: :in_text(flaw) } }
    content = words.without_invisible(line.cut('#').0)
    if content.is_blank() { continue }
    handle(content) catch mistake { fail BadLine<M> { number, fault: :mistake(mistake) } }
  }
}

fn decode(bytes: [u8]) -> Str {
  text = bytes.utf8() else fail Flaw.not_utf8
  if text.has('\0') { fail Flaw.zero_byte }
  text
}
