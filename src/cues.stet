// With --join, puts cues among a text's forms, which say where a word may be broken.
//
// Whether it is broken is decided later. With a map, that depends on which lines are left out, and
// by the time that's known the text is gone.
import ./lexicon { Form, Lexicon }
import ./words { Window }

// Each is on the line that it describes. No word has its form, since `new_lexicon` sets those
// aside.
pub table Cue | form: Form {
  hyphen      | 1  // The line ends with what may be a word's first part.
  bad_start   | 2  // The line's first word can't be a second part.
  wordless    | 3  // The line has no word, but isn't blank.
}

pub inline fn is_cue(form: Form) -> Bool { form <= Cue.wordless.form }

// Returns the lexicon for an edition. It's the same without --join, so that no stage has to know
// whether a form may be a cue.
pub fn new_lexicon(expected_forms: Size = 0) -> Lexicon {
  var known = Lexicon(expected_forms)
  for cue in Cue.all { known.set_aside(cue.form) }
  known
}

// What a line has had so far, apart from invisible joiners. A part doesn't end with a digit.
type Progress = blank | wordless | part | part_and_hyphen | other

table after(progress: Progress, char: Char) -> Progress {
  :blank or :part_and_hyphen | ' ' or '\t' or '\r' => progress
  :blank or :wordless        | _                   => :wordless
  :part                      | '-' or '\u{2010}'   => :part_and_hyphen
  _                          | _                   => :other
}

// Reads one volume, a stretch at a time.
pub type Prompter {
  progress: Progress = :blank,

  // The latest stretch's words and cues, and the number of breaks before each.
  pub readonly forms: List<Form> = [],
  pub readonly lines: List<u32> = [],
}

pub fn Prompter.new() -> Prompter { Prompter {} }

// Reads a window that covers `size` bytes, given the form and the line of every one of its words.
pub fn Prompter.read_window(edit self, window: Window, size: Size, forms: [Form], lines: [u32]) {
  require forms.size == window.word_count, lines.size == window.word_count

  @forms.clear()
  @lines.clear()
  var first: Size = 0, gap_start: Size = 0, line: u32 = 0
  while first < forms.size {
    var last = first
    while lines.get(last + 1) == lines[first] { last += 1 }
    (start, end) = (window.bounds(first).0, window.bounds(last).1)
    @read_gap(window.text[gap_start..start], line)
    line = lines[first]
    @read_words(window.text[start..end], forms[first..last + 1], line)
    (first, gap_start) = (last + 1, end)
  }

  @read_gap(window.text[gap_start..size], line)
}

// Reads a stretch that has just one word, and then the text `gap`.
pub fn Prompter.read_word(edit self, word: [u8], form: Form, gap: [u8]) {
  @forms.clear()
  @lines.clear()
  @read_words(word, [form], 0)
  @read_gap(gap, 0)
}

// The text is on one line, and begins and ends with a word. What's between them doesn't matter.
inline fn Prompter.read_words(edit self, text: [u8], forms: [Form], line: u32) {
  if @progress is :wordless or (@progress is :blank and text[0].is_digit()) {
    @push(:bad_start, line)
  }

  @forms.extend(forms)
  @lines.grow_by(forms.size, line)
  @progress = if ends_with_digit(text) { :other } else { :part }
}

// Reads text that has no word.
inline fn Prompter.read_gap(edit self, text: [u8], first_line: u32) {
  var at: Size = 0, line = first_line
  while at < text.size {
    (char, size) = text.decode_char(at) else panic("the scanner only passes text that's UTF-8")
    at += size
    if char is '\n' | '\u{c}' {
      if @progress is :part_and_hyphen { @push(:hyphen, line) }
      if @progress is :wordless { @push(:wordless, line) }
      @progress = :blank
      line += 1
    } else if not words.is_invisible_joiner(char) {
      @progress = after(@progress, char)
    }
  }
}

inline fn Prompter.push(edit self, cue: Cue, line: u32) {
  @forms.push(cue.form)
  @lines.push(line)
}

// A word may have invisible joiners at its end.
inline fn ends_with_digit(word: [u8]) -> Bool {
  for at in reverse 0..word.size {
    if word.decode_char(at) is some((char, _)) and not words.is_invisible_joiner(char) {
      return char is '0'..='9'
    }
  }

  false
}
