// Helpers that draw texts, and retype them in ways that should make no difference.

// Texts of these have letters, marks and apostrophes side by side in every order.
pub table Scrap | text: Str {
  letter        | "a"
  capital       | "B"
  sigma         | "Σ"
  mark          | "\u{301}"
  apostrophe    | "'"
  inside        | "a'b"
  space         | " "
  line          | "\r\n"
  page          | "\u{c}"
}

table Apostrophe | text: Str {
  straight       | "'"
  closing        | "’"
  opening        | "‘"
  modifier       | "\u{2bc}"
}

pub type Styles = List<Apostrophe> where it.size > 0

pub fn restyled(text: Str, styles: Styles) -> Text {
  var changed = ""
  for index, char in text.char_list() {
    changed.add(if char == '\'' { styles[index % styles.size].text } else { "{char}" })
  }

  changed
}

pub table Invisible | text: Str {
  soft_hyphen       | "\u{ad}"
  grapheme_joiner   | "\u{34f}"
  non_joiner        | "\u{200c}"
  joiner            | "\u{200d}"
  word_joiner       | "\u{2060}"
}

type Run = List<Invisible> where it.size <= 3
pub type Runs = List<Run> where it.size > 0

// Puts the runs in turn before each character, and at the end.
pub fn sprinkled(text: Str, runs: Runs) -> Text {
  var changed = ""
  for index, piece in text.char_list().map(char => "{char}") + [""] {
    for invisible in runs[index % runs.size] { changed.add(invisible.text) }
    changed.add(piece)
  }

  changed
}
