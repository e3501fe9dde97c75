// Each stretch has words, cues such as "<hyphen>" and the breaks "/" and "//", with spaces between.
fn Joiner.add_text(edit self, text: Str, pass_on: fn(Stretch) fails io.Error) {
  var breaks = Breaks {}, forms = List<Form>(), lines = List<u32>()
  for item in text.words() {
    if item == "//" { breaks.page_ends.push(breaks.count) }
    if item is "/" | "//" {
      breaks.count += 1
    } else {
      cue = Cue.all.first_where(named => item == "<{named.name}>")
      forms.push(cue?.form else Known.add_word(item))
      lines.push(u32(breaks.count))
    }
  }

  @add(Stretch { breaks, forms, lines, form_count: 0 }, pass_on)
}

// Returns the words that are passed on, like "a2.1". The word "the" is left out. The volume is
// joined twice, since the first time mustn't change the second.
fn joined(stretches: [Text]) -> List<Text> {
  var known = cues.new_lexicon()
  exclusions = Sieve(edit known, ["the"])
  with Known = take known {
    var joiner = Joiner(exclusions), found = List<Text>()
    for _ in 0..2 {
      var at = places.start_of_volume(0)
      found.clear()
      joiner.begin_volume(0)
      for text in stretches {
        joiner.add_text(text, whole => show(whole, edit at, edit found))
      }

      joiner.end_volume(whole => show(whole, edit at, edit found))
    }

    found
  }
}

fn show(stretch: Stretch, edit at: Reference, edit found: List<Text>) {
  var references: List<Reference> = [at]
  for end in 0..stretch.breaks.count {
    at = at.after(if stretch.breaks.page_ends.has(end) { :page } else { :line })
    references.push(at)
  }

  for i, form in stretch.forms {
    expect form < stretch.form_count
    Reference { page, line, .. } = references[stretch.lines[i]]
    found.push("{Known.write_out([form]).0.utf8_lossy()}{page}.{line}")
  }
}

test "a broken word is passed on whole, at the line where it begins" {
  expect joined(["a im <hyphen> / pedi <hyphen> / // / ment b / c"])
    == ["a1.1", "impediment1.1", "b2.2", "c2.3"]
}

test "any cue but a hyphen keeps the parts apart, and so does the end of a volume" {
  expect joined(["a <hyphen> / <bad_start> b <hyphen> / <wordless> / c <hyphen> /"])
    == ["a1.1", "b1.2", "c1.4"]
}

test "a word that's left out is dropped, unless it's a part" {
  expect joined(["the the <hyphen> / me ba <hyphen> / the the"]) == ["theme1.1", "bathe1.2"]
}

test "there may be more words, breaks or parts than a batch holds" {
  count = each(batch_size - 1, batch_size, batch_size + 1, 40 * batch_size)
  expect joined(["a ".repeat(count)]) == List<Text>.filled(count, "a1.1")
  expect joined(["a <hyphen>", "// ".repeat(count), "/ ".repeat(count), "b c"])
    == ["ab1.1", "c{count + 1}.{count + 1}"]
  expect joined(["a <hyphen> / ".repeat(count), "b c"])
    == ["{"a".repeat(count)}b1.1", "c1.{count + 1}"]
}

table Piece | text: Str {
  word      | "a "
  left_out  | "the "
  broken    | "b <hyphen> / "
  wordless  | "<wordless> / "
  line      | "/ "
  page      | "// "
}

test "where a volume is cut into stretches changes nothing" (pieces: List<Piece>) {
  text = pieces.map(piece => piece.text).join("")
  expect joined(text.words().map(item => "{item}")) == joined([text])
}
