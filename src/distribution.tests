import file_changes
import system { FakeDisk }
import ./places { Breaks }
import ./vocabulary

with Fs, Disk, FileInfo, FileControl = FakeDisk.new()

type SmallForm = u32 where it <= 4
type Slots = Int where 1 <= it <= 12

// Forms 0 and 3 share a headword, and form 2 is left out.
const headwords: List<vocabulary.Headword> = [2, 0, vocabulary.no_headword, 2, 1]

// Each form is on a line of its own. The widest layout leaves one bit for a list's number.
test "each load gets its own occurrences, in reading order" (
  forms: List<SmallForm>,
  slots: Slots,
  is_widest: Bool,
) {
  layout = Layout.fitting(Reference {
    volume: 1,
    page: if is_widest { 1 << 45 } else { 1 },
    line: 65_535,
  }) else panic("it fits")

  files: List<io.File> = [file_changes.create_unnamed(".")]
  var transcript = Transcript(places.before_volume(0))
  var expected = List.filled(3, List<Reference>())
  for index, form in forms {
    transcript.add(files[0], index == 0, Breaks { count: 1 }, [form], [0], headwords.size)
    if headwords[form] != vocabulary.no_headword {
      expected[headwords[form]].push(Reference { volume: 1, page: 1, line: index + 1 })
    }
  }

  transcript.flush(files[0])
  (loads, _, format) = routing.divide(expected.map(list => Size(list.size)), slots, layout)
  regions = Regions.of(loads.map(load => load.size), format, slots * format.record_bytes)
  dealt = Distribution.of([transcript], files, Routes.of(headwords, loads, format), layout, regions)

  var found = List.filled(3, List<Reference>()), buffer = List<u8>()
  for index, load in loads {
    dealt.each_occurrence(index, edit buffer, (list, place) => {
      found[load.first + list].push(layout.unpack(place))
    })
  }

  expect found == expected
}
