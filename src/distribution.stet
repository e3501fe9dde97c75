// The second pass, which deals the occurrences out among the loads.
//
// The counts give each load's size, so each has a region of its own in the scratch space.
// Each core deals the volumes that it counted into its own file, which has a part of every load.
// Occurrences are dealt in reading order, so a load is read back in that order, a run at a time.
import cores
import io
import ./bins { Bins }
import ./breaks { Breaks }
import ./lexicon { Form }
import ./places { Layout, Place, Reference }
import ./routing { Format, Routes }
import ./scratch { Overlay }
import ./transcript { Transcript }

// Where the loads go. Their records are written a bin at a time, and a page is a whole number of
// bins, so no write crosses the end of one.
pub type Regions {
  counts: List<Size>,  // the number of occurrences in each load
  starts: List<Size>,  // where each region starts, and then where the last one ends
  bin_bytes: Size,
}

const least_page_bytes = scratch.piece_bytes / 2

// The bins hold at most `memory` bytes of records, or one for each load if that's more.
pub fn Regions.of(take counts: List<Size>, format: Format, memory: Size) -> Regions {
  claim result.counts == counts
  claim result.bin_bytes * counts.size <= max(memory, format.record_bytes * counts.size)

  bin_bytes = bin_slots(memory / format.record_bytes, counts.size) * format.record_bytes
  var starts: List<Size> = [0]
  for load, count in counts {
    starts.push(starts[load] + (count * format.record_bytes).round_up(bin_bytes))
  }

  Regions { counts, starts, bin_bytes }
}

// The loads share the memory equally. A bin that's larger than a piece would be no faster.
fn bin_slots(slots: Size, load_count: Size) -> Size {
  claim result >= 1 and result * load_count <= max(slots, load_count)

  (slots / max(load_count, 1)).clamp(1, scratch.piece_bytes / 8)
}

pub type Distribution {
  pub readonly files: List<io.File>,
  format: Format,
  overlays: List<Overlay>,  // one for each file
  runs: List<Run>,          // in reading order
}

// The records from some consecutive volumes, which are at `starts[load]..ends[load]` of an overlay.
data Run { first_volume: Size, file: Size, starts: List<Size>, ends: List<Size> }

locked port Dealt = Pile { add, take_all }

type Pile { parts: List<Part> = [] }

fn Pile.add(edit self, take part: Part) { @parts.push(part) }
fn Pile.take_all(edit self) -> List<Part> { replace(edit @parts, []) }

// Overwrites each transcript, which is in the file at its index.
pub fn Distribution.of(
  transcripts: [Transcript],
  take files: List<io.File>,
  routes: Routes,
  layout: Layout,
  regions: Regions,
) -> Distribution {
  var parts = with Dealt = Pile {} {
    cores.each(files.size, core => {
      Dealt.add(Part.of(core, transcripts[core], files[core], routes, layout, regions))
    })

    Dealt.take_all()
  }

  parts.sort_by(part => part.core)
  var overlays = List<Overlay>(), runs = List<Run>()
  for part in take parts {
    overlays.push(take part.overlay)
    runs.append(take part.runs)
  }

  runs.sort_by(run => run.first_volume)
  for load, count in regions.counts {
    size = runs.sum(run => run.ends[load] - run.starts[load])
    if size != count * routes.format.record_bytes { panic("a load didn't get its counted size") }
  }

  Distribution { files, format: routes.format, overlays, runs }
}

// What one core has dealt. Each region has room for its whole load, but what isn't written takes no
// space in the file.
type Part {
  core: Size,
  overlay: Overlay,
  ends: List<Size>,  // how far each region has been written
  runs: List<Run> = [],
}

simd fn Part.of(
  core: Size,
  transcript: Transcript,
  file: io.File,
  routes: Routes,
  layout: Layout,
  regions: Regions,
) -> Part {
  require routes.format.place_bits == layout.bits

  load_count = regions.counts.size
  page_bytes = least_page_bytes.round_up(regions.bin_bytes)
  overlay = Overlay(regions.starts[load_count], page_bytes, regions.bin_bytes, transcript.size)
  var dealt = Part { core, overlay, ends: copy regions.starts[..load_count] }
  var bins = Bins(load_count + 1, regions.bin_bytes, routes.format)
  var at = places.before_first_volume, lines = List<Place>()
  transcript.replay(file, passage => {
    if passage.new_volume is some(index) {
      if dealt.runs.is_empty() or index != at.volume { dealt.begin_run(index, bins) }
      at = places.start_of_volume(index)
    }

    at = place_lines(passage.breaks, at, layout, edit lines)
    dealt.overlay.release(passage.end)
    passage.each_word(
      form => routes.prefetch(form),
      (form, line) => dealt.deal(file, edit bins, routes, form, lines[line]),
    )
  })

  for load in 0..load_count { dealt.store(file, load, bins.held(load)) }
  if edit dealt.runs.last() is some(run) { run.ends = dealt.ends }
  dealt
}

// Finds the place of each line in a passage, and returns the reference of the last.
inline fn place_lines(
  breaks: Breaks,
  start: Reference,
  layout: Layout,
  edit lines: List<Place>,
) -> Reference {
  require breaks.are_in_order()
  claim lines.size == breaks.count + 1
    and result.numbers() == breaks.line_after(breaks.count, start)
  claim every passed, place in lines { layout.is_place_of(place, breaks.line_after(passed, start)) }

  lines.clear()
  for page in 0..breaks.page_ends.size + 1 {
    invariant lines.size == breaks.lines_before(page)

    (first, count) = breaks.page(page, start)
    layout.pack_lines(first, count, edit lines)
  }

  breaks.last_line(start)
}

// Ends the last run, if there is one, with the records that are still in the bins.
fn Part.begin_run(edit self, first_volume: Size, bins: Bins) {
  starts = List.filled_by(@ends.size, load => Size(@ends[load] + bins.held(load).size))
  if edit @runs.last() is some(run) { run.ends = starts }
  @runs.push(Run { first_volume, file: @core, starts, ends: [] })
}

// Adds an occurrence's record to the end of its own load's, and to no other's.
inline fn Part.deal(
  edit self,
  file: io.File,
  edit bins: Bins,
  routes: Routes,
  form: Form,
  place: Place,
) {
  proved require bins.record_bytes == routes.format.record_bytes
    and place < 1 << routes.format.place_bits
  spec own_load = routes.at(form).0
  spec with_record =
    (old bins).held(own_load) + routes.format.bytes_of(routes.format.pack(routes.at(form).1, place))
  claim before Part.store(_, _, to, records) { to == own_load and records == with_record }
  claim Part.store.calls.size <= 1
  claim if succeeds {
    if Part.store called {
      bins.held(own_load).is_empty()
    } else {
      bins.held(own_load) == with_record
    }
  }

  claim bins.count() == (old bins).count() and bins.record_bytes == (old bins).record_bytes
  claim every other in 0..bins.count() {
    other == own_load or bins.held(other) == (old bins).held(other)
  }

  (load, list) = routes.at(form)
  is_full = bins.add(load, routes.format.pack(list, place), routes.format)
  if is_full { @store(file, load, bins.last_filled(load)) }
}

fn Part.store(edit self, file: io.File, load: Size, records: [u8]) {
  claim before Overlay.write_at(_, _, at, bytes) {
    (old @ends).get(load) == at and bytes == records
  }

  claim if succeeds and load != @ends.size {
    Overlay.write_at returned _
      and @ends == (old @ends).with_item_at(load, (old @ends)[load] + records.size)
  }

  if load == @ends.size { return }  // These are the words that are left out.
  @overlay.write_at(file, @ends[load], records)
  @ends[load] += records.size
}

// Visits a load's occurrences in reading order, each with the number of its list within the load.
// A piece is in the order that one core dealt it. But how the cores' runs were cut and joined
// varies from one time to the next, so each piece is checked against the one before.
pub inline fn Distribution.each_occurrence<E>(
  self,
  load: Size,
  edit buffer: List<u8>,
  visit: fn(Size, Place) fails E,
) {
  format = @format
  var previous: Place = 0
  for run in @runs {
    overlay = @overlays[run.file]
    overlay.each_piece(@files[run.file], run.starts[load], run.ends[load], edit buffer, piece => {
      end = piece.size - scratch.load_bytes
      if format.unpack(piece.load_le64(0)).1 < previous {
        panic("a load's runs aren't in reading order")
      }

      previous = format.unpack(piece.load_le64(end - format.record_bytes)).1

      var at: Size = 0
      while at < end {
        (list, place) = format.unpack(piece.load_le64(at))
        visit(list, place)
        at += format.record_bytes
      }
    })
  }
}
