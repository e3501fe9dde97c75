// Reads a word that's too long for a window.
import io
import ./words

// Returns the text that the reader has passed, and the size of the word that begins it. Invisible
// joiners are dropped along the way, so a run of them is never held whole.
pub fn read(edit reader: io.Reader) -> (List<u8>, Size) {
  var text = List<u8>()
  loop {
    passed = text.size
    wanted = max(passed, words.window_bytes)
    is_last = reader.fill(wanted) < wanted
    text.extend(reader.buffered())
    if words.first_word_size(text, is_last) is some(size) {
      // The reader may already be past an apostrophe that turns out not to be in the word.
      if size > passed { reader.skip(size - passed) }
      text.truncate(max(size, passed))
      return (text, size)
    }

    so_far = text.trim_partial_char().utf8() else panic("it's all the start of a word")
    reader.skip(so_far.size - passed)
    text = words.without_invisible(so_far).into_bytes()
  }
}
