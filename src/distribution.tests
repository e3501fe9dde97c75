import file_changes
import sim
import system { FakeDisk }
import tasks
import ./vocabulary

with Fs, Disk, FileInfo, FileControl = FakeDisk.new()

type SmallForm = u32 where it <= 4
type Slots = Int where 1 <= it <= 12

// Forms 0 and 3 share a headword, and form 2 is left out.
const headwords: List<vocabulary.Headword> = [2, 0, vocabulary.no_headword, 2, 1]

// Each form is in a volume of its own, which either of two cores has counted. The widest layout
// leaves one bit for a list's number.
test "each load gets its own occurrences, in reading order" (
  forms: List<(SmallForm, Bool)>,
  slots: Slots,
  is_widest: Bool,
) {
  layout = Layout.fitting(Reference {
    volume: 65_535,
    page: if is_widest { 1 << 44 } else { 1 },
    line: 2,
  }) else panic("it fits")

  files = List.filled_by(2, _ => file_changes.create_unnamed("."))
  var transcripts = List.filled(2, Transcript()), expected = List.filled(3, List<Reference>())
  for index, (form, is_second) in forms {
    core = Int(is_second)
    transcripts[core].begin_volume(index)
    for line in 1..=2 {
      transcripts[core].add(files[core], Breaks { count: 2 - line }, [form], [0], headwords.size)
      if headwords[form] != vocabulary.no_headword {
        expected[headwords[form]].push(Reference { volume: index + 1, page: 1, line })
      }
    }
  }

  for core in 0..2 { transcripts[core].flush(files[core]) }
  (loads, _, format) = routing.divide(expected.map(list => Size(list.size)), slots, layout)
  regions = Regions.of(loads.map(load => load.size), format, slots * format.record_bytes)
  dealt = Distribution.of(transcripts, files, Routes.of(headwords, loads, format), layout, regions)

  var found = List.filled(3, List<Reference>()), buffer = List<u8>()
  for index, load in loads {
    dealt.each_occurrence(index, edit buffer, (list, place) => {
      found[load.first + list].push(layout.unpack(place))
    })
  }

  expect found == expected
}

// Deals a word on the second line of volume 1, and then one on the first line of `next_volume`.
fn occurrences_read_back(next_volume: Size) -> Size {
  layout = Layout.fitting(Reference { volume: 2, page: 1, line: 2 }) else panic("it fits")
  files: List<io.File> = [file_changes.create_unnamed(".")]
  var transcribed = Transcript()
  for (volume, line) in [(1, 2), (next_volume, 1)] {
    transcribed.begin_volume(volume - 1)
    transcribed.add(files[0], Breaks { count: 1 }, [0], [u32(line - 1)], 1)
  }

  transcribed.flush(files[0])
  (loads, _, format) = routing.divide([2], 64, layout)
  regions = Regions.of([2], format, 64)
  dealt = Distribution.of([transcribed], files, Routes.of([0], loads, format), layout, regions)
  tasks.isolated(() => {
    var buffer = List<u8>(), count: Size = 0
    dealt.each_occurrence(0, edit buffer, (_, _) => { count += 1 })
    count
  })
}

test "a load whose runs are out of reading order stops the program" {
  expect occurrences_read_back(2) == 2
  sim.allow_panics(1)
  expect occurrences_read_back(1) fails tasks.StopReport { .. }
}
