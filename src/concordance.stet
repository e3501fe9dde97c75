// Takes a counted edition through the remaining passes: it plans the loads, distributes the
// occurrences among them, and then fills and lists one load at a time.
import io
import ./counting { Census }
import ./distribution { Distribution, Regions }
import ./editorial { Editorial }
import ./listing
import ./lists { Extent, Lists }
import ./places { Layout }
import ./plan { Limits, Load }
import ./routing { Routes }
import ./scratch
import ./strings { Strings }
import ./tally { Total }
import ./vocabulary { Vocabulary }

pub data ReferencesTooLarge {}

pub type Concordance {
  headwords: Strings,
  totals: List<Total>,
  layout: Layout,
  limits: Limits,
  loads: List<Load>,
  starts: List<Size>,
  distribution: Distribution,
}

// Does all that comes before the output. `memory` is the bytes that occurrences may take on
// each core.
pub fn Concordance.prepare(
  take census: Census,
  editorial: Editorial,
  memory: Size,
  take files: List<io.File>,
) -> Concordance {
  Census { forms, tallies, transcripts, largest } = take census
  layout = Layout.fitting(largest) else fail ReferencesTooLarge {}
  Vocabulary { headwords, totals, headword_of } = Vocabulary.of(forms, tallies, editorial)
  sizes = List.filled_by(totals.size, index => extent_of(headwords.at(index), totals[index]).size())
  (loads, limits, format) = routing.divide(sizes, memory, layout)
  counts = loads.map(load => Size(totals[load.first..load.end].sum(total => total.count)))
  var starts: List<Size> = [0]
  for index, load in loads { starts.push(starts[index] + load.size) }
  regions = Regions.of(counts, format, memory)
  dealt =
    Distribution.of(transcripts, files, Routes.of(headword_of, loads, format), layout, regions)
  Concordance { headwords, totals, layout, limits, loads, starts, distribution: dealt }
}

fn extent_of(headword: [u8], total: Total) -> Extent {
  Extent { heading: listing.heading_size(headword, total.count), list: total.bytes }
}

// A streamed list passes through the memory in pieces of this extent.
const streamed_piece = Extent { heading: 6, list: 4 * scratch.piece_bytes }

pub fn Concordance.load_count(self) -> Size { @loads.size }

// Returns the offset of a load's text in the concordance, or after the last load, its whole size.
pub fn Concordance.start_of(self, load: Size) -> Size { @starts[load] }

// What a core needs to write any of the loads.
pub type Memory { lists: Lists, records: List<u8> = [] }

pub fn Concordance.new_memory(self) -> Memory {
  Memory { lists: Lists(max(slots_needed(@loads, @limits), streamed_piece.size())) }
}

pub fn Concordance.write_load(
  self,
  index: Size,
  edit memory: Memory,
  write: fn([u8]) fails io.Error,
) {
  if @loads[index].is_streamed(@limits) {
    @stream_load(index, edit memory.lists, edit memory.records, write)
  } else {
    @fill_load(index, edit memory.lists, edit memory.records, write)
  }
}

// Writes all the loads in order, on one core.
pub fn Concordance.write(self, write: fn([u8]) fails io.Error) {
  var memory = @new_memory()
  for index in 0..@loads.size { @write_load(index, edit memory, write) }
}

// Frees one core's part of the scratch space. No load can be written after that.
pub fn Concordance.free_scratch(self, core: Size, core_count: Size) {
  for share in core..@distribution.files.size by core_count { @distribution.files[share].resize(0) }
}

fn slots_needed(loads: [Load], limits: Limits) -> Size {
  claim result <= limits.slots
  claim every load in loads { load.is_streamed(limits) or load.size <= result }

  var most: Size = 0
  for load in loads {
    if not load.is_streamed(limits) { most = max(most, load.size) }
  }

  most
}

// The load has one headword, so its occurrences are already that headword's list.
simd fn Concordance.stream_load(
  self,
  index: Size,
  edit memory: Lists,
  edit buffer: List<u8>,
  write: fn([u8]) fails io.Error,
) {
  headword = @loads[index].first
  var heading = List.filled(extent_of(@headwords.at(headword), @totals[headword]).heading, u8(0))
  listing.write_heading(edit heading, @headwords.at(headword), @totals[headword].count)
  write(heading)

  memory.lay_out([streamed_piece])
  layout = @layout
  @distribution.each_occurrence(index, edit buffer, (_, place) => {
    listing.put_reference(edit memory, 0, layout, place)
    if memory.held(0).size > streamed_piece.list - listing.longest_reference {
      write(memory.held(0))
      memory.lay_out([streamed_piece])
    }
  })

  write(memory.held(0))
  write("\n")
}

simd fn Concordance.fill_load(
  self,
  index: Size,
  edit memory: Lists,
  edit buffer: List<u8>,
  write: fn([u8]) fails io.Error,
) {
  Load { first, end, .. } = @loads[index]
  memory.lay_out(
    List.filled_by(
      end - first,
      list => extent_of(@headwords.at(first + list), @totals[first + list]),
    )
  )
  layout = @layout
  @distribution.each_occurrence(index, edit buffer, (list, place) => {
    listing.put_reference(edit memory, list, layout, place)
  })

  write(memory.finish((list, edit heading) => {
    listing.write_heading(edit heading, @headwords.at(first + list), @totals[first + list].count)
  }))
}
