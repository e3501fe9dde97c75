import file_changes
import sim
import system { FakeDisk }
import tasks
import ./counting { Rules }
import ./places { Reference }
import ./tally
import ./workload { Workload }

with Fs, Disk, FileInfo, FileControl = FakeDisk.new()

// `alter` may change the census, between counting and the other passes.
fn prepared(volume: Str, memory: Size, alter: fn(edit Census)) -> Concordance {
  io.save("volume", volume)
  files: List<io.File> = [file_changes.create_unnamed(".")]
  var census = counting.count(Workload.of(["volume"], 1), Rules {}, files, ".")
  alter(edit census)
  Concordance.prepare(census, Editorial(), Budget(memory, 1), files)
}

fn Concordance.text(self) -> Text {
  var written = List<u8>()
  @write(piece => written.extend(piece))
  written.utf8_lossy()
}

// Real volumes with such numbers would be too large for a test, so the census is overstated.
fn concordance_with_largest(largest: Reference) -> Text {
  prepared("c b a\nb\u{c}d c", 1024, (edit census) => { census.largest = largest }).text()
}

test "references may take 63 bits, and larger ones are refused" {
  widest = Reference { volume: 127, page: 1 << 27, line: 1 << 27 }
  expect concordance_with_largest(widest)
    == "a (1): 1.1.1\nb (2): 1.1.1 1.1.2\nc (2): 1.1.1 1.2.1\nd (1): 1.2.1\n"
  expect concordance_with_largest(Reference { ..widest, volume: 128 }) fails ReferencesTooLarge {}
}

test "a streamed list can be longer than the piece that it passes through" {
  count = streamed_piece.list / " 1.1.1".size + each(-9, -8, 1)
  expect prepared("a ".repeat(count) + "\nb a", 64, (edit _) => {}).text()
    == "a ({count + 1}):{" 1.1.1".repeat(count)} 1.1.2\nb (1): 1.1.2\n"
}

// Returns the concordance of one word, whose reference was counted as having this size.
fn written_if_counted_as(size: Size, memory: Size) -> Text {
  concordance = prepared("a", memory, (edit census) => {
    form_count = census.forms.count()
    census.tally = tally.Tally()
    census.tally.make_room(form_count)
    census.tally.add_all([u32(form_count - 1)], [0], [tally.one_of_size(size)])
  })

  tasks.isolated(() => concordance.text())
}

// `write` is what's used for a link, a pipe or a device. With 8 bytes, the list is streamed.
test "a list whose bytes were miscounted stops the program, whether or not it's streamed" {
  memory = each(8, 1024)
  expect written_if_counted_as(6, memory) == "a (1): 1.1.1\n"
  sim.allow_panics(1)
  expect written_if_counted_as(each(5, 7), memory) fails tasks.StopReport { .. }
}
