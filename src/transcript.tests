import file_changes
import system { FakeDisk }

with Fs, Disk, FileInfo, FileControl = FakeDisk.new()

// A code needs more than 32 bits if there are many forms and many breaks.
test "passages read back as they were added" (passages: List<(Size?, u16, List<(Form, u16)>)>) {
  file = file_changes.create_unnamed(".")
  var transcript = Transcript()
  expected = passages.map(
    ((new_volume, count, words)) => (
      new_volume,
      Breaks { count, page_ends: if count > 1 { [0, count - 1] } else { [] } },
      words.map(((form, line)) => (form, Size(min(line, count)))),
    )
  )

  for (new_volume, breaks, words) in expected {
    form_count = Int(words.map(word => word.0).max() else 0) + 1
    if new_volume is some(index) { transcript.begin_volume(index) }
    transcript.add(
      file,
      breaks,
      words.map(word => word.0),
      words.map(word => u32(word.1)),
      form_count,
    )
  }

  transcript.flush(file)
  var found = List<(Size?, Breaks, List<(Form, Size)>)>()
  transcript.replay(file, passage => {
    var words = List<(Form, Size)>()
    passage.each_word(_ => {}, (form, line) => words.push((form, line)))
    found.push((passage.new_volume, passage.breaks, words))
  })

  expect found == expected
}

// The cuts are inside the second passage's header, and inside its codes.
test "a transcript that has been cut short fails the replay" {
  file = file_changes.create_unnamed(".")
  var transcript = Transcript()
  transcript.begin_volume(0)
  for _ in 0..2 { transcript.add(file, Breaks {}, [1, 2], [0, 0], 3) }
  transcript.flush(file)
  file.resize(transcript.size / 2 + each(0, 4, header_bytes + 4))
  expect transcript.replay(file, _ => {}) fails io.Error { reason: :changed, .. }
}

// Each passage takes a little more than a quarter of a piece.
test "a drained transcript gives each passage once, whether or not it has reached the file" {
  file = file_changes.create_unnamed(".")
  var transcript = Transcript()
  size = scratch.piece_bytes / 16
  for count in [1, 9, 0, 3, 4, 2] {
    for form in 0..count {
      transcript.add(file, Breaks {}, List.filled(size, Form(form)), List.filled(size, u32(0)), 9)
    }

    var found = List<Form>()
    transcript.drain(file, passage => passage.each_word(_ => {}, (form, _) => found.push(form)))
    expect found == List.filled_by(count * size, index => Form(index / size))
  }
}
