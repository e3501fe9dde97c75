const any_word: Form = 9

// Shows each word as "w" and each cue by its name, with its line. The text is read in two pieces.
fn cued_in_two(text: Str, cut: Size) -> Text {
  var window = Box.of(Window()), prompter = Prompter(), shown = List<Text>()
  var start: Size = 0, first_line = 1
  for (end, is_last) in [(cut, false), (text.size, true)] {
    covered = window.value.scan(text.bytes[start..end], is_last)
    lines = List.filled_by(
      window.value.word_count,
      word => window.value.breaks_before(window.value.bounds(word).0),
    )

    prompter.read_window(window.value, covered, lines.map(_ => any_word), lines)
    for i, form in prompter.forms {
      name = Cue.all.first_where(cue => cue.form == form).map(cue => "{cue.name}") else "w"
      shown.push("{name}{first_line + Int(prompter.lines[i])}")
    }

    (start, first_line) = (start + covered, first_line + window.value.breaks.count)
  }

  shown.join(" ")
}

// The cues have to be the same wherever the text is cut.
fn cued(text: Str) -> Text {
  whole = cued_in_two(text, 0)
  for cut in 1..=text.size { expect cued_in_two(text, cut) == whole }
  whole
}

test "no word has a cue's form, even once the lexicon has grown" {
  var known = new_lexicon()
  written = Cue.all.map(cue => "{cue.name}") + List.filled_by(100, i => "w".repeat(i + 1))
  forms = written.map(word => known.add_word(word))
  expect forms == List.filled_by(written.size, i => Form(4 + i))
  expect Cue.all.all(cue => is_cue(cue.form)) and not forms.any(form => is_cue(form))
}

test "a hyphen that's right after a word and ends its line or page has a cue" {
  (hyphen, spacing, end) = (each("-", "\u{2010}"), each("", " \t\r"), each("\n", "\u{c}"))
  expect cued("a b{hyphen}{spacing}{end}{spacing}{end}{spacing}c") == "w1 w1 hyphen1 w3"
}

test "a line that ends with a dash, or any hyphen that can't break a word, has no cue" {
  end = each("", "—", "–", "--", "\u{2011}", " -", "- -", "-.", "'-", "-\u{a0}", "\u{ad}", "1-")
  expect cued("a{end}\nb") == "w1 w2"
  expect cued("a-b\nc- d\ne-") == "w1 w1 w2 w2 w3"
}

test "a line that begins with a digit, or with anything but a word, has a cue" {
  start = each("1", "“", "'", "-", "\u{301}", "\u{a0}", " * ")
  expect cued("a\n{start}b 2 “c") == "w1 bad_start2 w2 w2 w2"
}

test "a line that has no word but isn't blank has a cue" {
  expect cued("* * *\n \t\r\n-\u{c}a") == "wordless1 wordless3 w4"
}

test "only the digits from 0 to 9 count, and only next to the break" {
  expect cued("1a-\nb2c-\n٣-\n1\u{301}-\n")
    == "bad_start1 w1 hyphen1 w2 hyphen2 w3 hyphen3 " + "bad_start4 w4 hyphen4"
}

test "invisible joiners change no cue" {
  text = "a- \n \n b1-\n2c'-\n*\n"
  invisible = each("\u{ad}", "\u{34f}", "\u{2060}\u{200c}")
  expect cued(text.char_list().map(char => "{invisible}{char}").join("")) == cued(text)
}
