// The second pass, which deals the occurrences out among the loads.
//
// The counts give each load's size, so all the loads share one scratch file, in which each has an
// exact region. Occurrences are dealt in reading order, so each region is in reading order too.
import io
import ./places { Layout, Place, Reference }
import ./plan { Load }
import ./scratch
import ./transcript { Transcript }
import ./vocabulary { Headword }

// A record has a place in its low bits, and above those the number of a list within its load.
const record_bytes = 8

// Returns the most headwords that one load's records can tell apart.
pub fn headwords_per_load(layout: Layout) -> Size { 1 << min(64 - layout.bits, 32) }

pub type Distribution {
  file: io.File,
  layout: Layout,
  bounds: List<Size>,  // where each region starts in the file, and then where the last one ends
}

// Where a form's occurrences go.
data Route { load: u32, list: u32 }

// `counts` has the number of occurrences in each load. Holds at most `memory` bytes of records, or
// one for each load if that's more.
pub fn Distribution.of(
  transcript: Transcript,
  headword_of: [Headword?],
  loads: [Load],
  counts: [Size],
  layout: Layout,
  memory: Size,
  take file: io.File,
) -> Distribution {
  var bounds: List<Size> = [0]
  for index, count in counts { bounds.push(bounds[index] + count * record_bytes) }
  routes = headword_of.map(found => found.map(headword => route_of(headword, loads)))

  var bins = Bins(bounds, bin_slots(memory / record_bytes, loads.size))
  var at = places.before_first_volume, lines = List<Place>()
  transcript.replay(passage => {
    if passage.begins_volume() { at = at.after(:volume) }
    lines.clear()
    at = passage.breaks.each_page(at, (first, count) => {
      for line in first.line..first.line + count {
        lines.push(layout.pack(Reference { ..first, line }))
      }
    })

    passage.each_word((form, line) => if routes[form] is some(route) {
      bins.add(route.load, (u64(route.list) << layout.bits) | lines[line], file)
    })
  })

  for load in 0..loads.size {
    bins.flush(load, file)
    if bins.bins[load].file_at != bounds[load + 1] { panic("a load didn't get its counted size") }
  }

  Distribution { file, layout, bounds }
}

// Visits a load's occurrences in reading order, each with the number of its list within the load.
pub inline fn Distribution.each_occurrence<E>(self, load: Size, visit: fn(Size, Place) fails E) {
  place_bits = @layout.bits
  scratch.each_piece(@file, @bounds[load], @bounds[load + 1], piece => {
    for index in 0..piece.size / record_bytes {
      record = piece.load_le64(index * record_bytes)
      visit(Size(record >> place_bits), places.low_bits(record, place_bits))
    }
  })
}

fn route_of(headword: Headword, loads: [Load]) -> Route {
  load = loads.partition_point(earlier => earlier.end <= headword)
  Route { load: u32(load), list: u32(headword - loads[load].first) }
}

// The loads share the memory equally. A bin that's larger than a piece would be no faster.
fn bin_slots(slots: Size, load_count: Size) -> Size {
  claim result >= 1 and result * load_count <= max(slots, load_count)

  (slots / max(load_count, 1)).clamp(1, scratch.piece_bytes / record_bytes)
}

// A bin collects one load's records in `start..end` of the buffer, until they're worth a write.
data Bin { start: Size, next: Size, end: Size, file_at: Size }

type Bins { buffer: List<u8>, bins: List<Bin> }

fn Bins.new(bounds: [Size], slots_each: Size) -> Bins {
  size = slots_each * record_bytes
  bins = List.filled_by(bounds.size - 1, load => Bin {
    start: load * size,
    next: load * size,
    end: (load + 1) * size,
    file_at: bounds[load],
  })

  Bins { buffer: List.filled(bins.size * size, u8(0)), bins }
}

inline fn Bins.add(edit self, load: Size, record: u64, file: io.File) {
  edit bin = @bins[load]
  @buffer.store_le64(bin.next, record)
  bin.next += record_bytes
  if bin.next == bin.end { @flush(load, file) }
}

fn Bins.flush(edit self, load: Size, file: io.File) {
  edit bin = @bins[load]
  file.write_at(bin.file_at, @buffer[bin.start..bin.next])
  bin.file_at += bin.next - bin.start
  bin.next = bin.start
}
