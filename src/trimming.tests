import file_changes
import system { FakeDisk }
import ./map_file
import ./words

with Fs, Disk, FileInfo, FileControl = FakeDisk.new()

// Each letter is a word, whose form is its byte, and "x" is excluded. A "~" is the cue for a line
// that has no word.
fn Trimmer.add_text(edit self, text: Str, pass_on: fn(Stretch) fails io.Error) {
  var window = Box.of(words.Window()), forms = List<Form>(), lines = List<u32>()
  _ = window.value.scan(text, true)
  for offset, byte in text.bytes {
    if byte is 'a'..='w' | '~' {
      forms.push(if byte == '~' { Cue.wordless.form } else { Form(byte) })
      lines.push(window.value.breaks_before(u16(offset)))
    }
  }

  stretch = Stretch { breaks: window.value.breaks, forms, lines, form_count: 256 }
  @add(stretch, window.value.lines_with_words(), pass_on)
}

// Returns the words that are passed on, like "a2.1", and the page of the last word. The volume is
// trimmed twice, since the first time mustn't change the second.
fn trimmed(settings: Str, stretches: [Text]) -> (List<Text>, Size) {
  map = map_file.parse("volume 1\n{settings}", 1)
  var trimmer = Trimmer(map, file_changes.create_unnamed(".")), found = List<Text>()
  for _ in 0..2 {
    var passed = List<(Breaks, List<Form>, List<u32>)>()
    trimmer.begin_volume(0)
    for text in stretches {
      trimmer.add_text(text, kept => passed.push((kept.breaks, kept.forms, kept.lines)))
    }

    trimmer.end_volume(kept => passed.push((kept.breaks, kept.forms, kept.lines)))
    found = referenced(passed)
  }

  (found, trimmer.last_word_page)
}

fn referenced(passed: [(Breaks, List<Form>, List<u32>)]) -> List<Text> {
  var found = List<Text>(), references: List<Reference> = [places.start_of_volume(0)]
  for (breaks, forms, lines) in passed {
    references = [references[references.size - 1]]
    for end in 0..breaks.count {
      references.push(references[end].after(if breaks.page_ends.has(end) { :page } else { :line }))
    }

    for i, form in forms {
      name = if form == Cue.wordless.form { '~' } else { Char(u8(form)) }
      found.push("{name}{references[lines[i]].page}.{references[lines[i]].line}")
    }
  }

  found
}

test "only lines that have a word are counted, even if it's excluded" {
  expect trimmed("", ["\n\na\r\n* *\nx\nb c\u{c}\u{c}\nd\n\u{c}\n"])
    == (["a1.1", "b1.3", "c1.3", "d3.1"], 3)
}

test "a head and a foot may be all of a page" {
  expect trimmed("page 1 head 1 foot 1", ["a\nb\nc\u{c}d\ne\n\n\u{c}f"]) == (["b1.1"], 3)
}

test "the cue of a line that has no word is passed on, unless it's skipped or by a head or a foot" {
  stretches: List<Text> = ["~\na\nb\n~\nc\n~\n\u{c}~\n", "~\u{c}~\u{c}d"]
  (settings, expected) = each(
    ("head 0", "~1.1 a1.1 b1.2 ~1.3 c1.3 ~1.4 ~3.1 d4.1"),
    ("head 1", "b1.1 ~1.2 c1.2 ~1.3"),
    ("foot 1", "~1.1 a1.1 b1.2"),
    ("head 1 foot 1", "b1.1"),
  )

  (found, _) = trimmed("page 1 {settings}\npage 2 skip\npage 3 as 3", stretches)
  expect found.join(" ") == expected
}

test "a page may be longer than the buffer that holds it" {
  stretches = List.filled(5, "a a a a a a a\n".repeat(1000)) + ["\u{c}b"]
  (found, _) = trimmed("page 1 head 1 foot 4997\npage 2 head 0 foot 0", stretches)
  expect found == List<Text>.filled(7, "a1.1") + List<Text>.filled(7, "a1.2") + ["b2.1"]
}

table Piece | text: Str {
  word      | "a "
  line      | "b\n"
  excluded  | "x "
  blank     | "\n"
  page      | "\u{c}"
}

type Few = Int where 0 <= it <= 2

test "wherever a volume is cut into stretches, it's trimmed as its whole pages would be" (
  cut: List<List<Piece>>,
  head: Few,
  foot: Few,
) {
  stretches = cut.map(pieces => pieces.map(piece => piece.text).join(""))
  var expected = List<Text>(), last_page: Size = 0
  for index, page in stretches.join("").split('\u{c}').list() {
    lines = page.split('\n').filter(line => not line.is_empty())
    if not lines.is_empty() { last_page = index + 1 }
    if index + 1 == 3 { continue }
    for line in head..lines.size - foot {
      for word in lines[line].words() {
        if word != "x" { expected.push("{word}{index + 1}.{line - head + 1}") }
      }
    }
  }

  expect trimmed("page 1 head {head} foot {foot}\npage 3 skip\npage 4 as 4", stretches)
    == (expected, last_page)
}

test "wherever a volume is cut, a line with no word is passed over just as its whole page says" (
  cut: List<List<Piece?>>,
  head: Few,
  foot: Few,
) {
  stretches = cut.map(pieces => pieces.map(piece => piece?.text else "\n~\n").join(""))
  var expected = List<Text>()
  for index, page in stretches.join("").split('\u{c}').list() {
    if index + 1 == 3 { continue }
    lines = page.split('\n').filter(line => not line.is_empty())
    worded = List.filled_by(lines.size, at => at).filter(at => lines[at] != "~")
    counted = if head + foot < worded.size { worded[head..worded.size - foot] } else { [] }
    for at, line in lines {
      (before, after) = (counted.count(other => other < at), counted.count(other => other > at))
      if line == "~" and not (head > 0 and before == 0) and not (foot > 0 and after == 0) {
        expected.push("~{index + 1}.{before + 1}")
      }
    }
  }

  (found, _) = trimmed("page 1 head {head} foot {foot}\npage 3 skip\npage 4 as 4", stretches)
  expect found.filter(name => name.starts_with("~")) == expected
}
