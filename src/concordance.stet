// Takes a counted edition through the remaining passes: it plans the loads, distributes the
// occurrences among them, and then fills and lists one load at a time.
import io
import ./census { Census }
import ./distribution { Distribution, Regions }
import ./editorial { Editorial }
import ./entries { Entries, Entry }
import ./listing
import ./lists { Extent, Lists }
import ./pages { PageMap }
import ./places { Layout }
import ./plan { Limits, Load }
import ./routing { Routes }
import ./scratch
import ./sharing { Budget }
import ./vocabulary { Vocabulary }

pub data ReferencesTooLarge {}

pub type Concordance {
  pub readonly budget: Budget,
  entries: Entries,
  layout: Layout,
  map: PageMap?,
  limits: Limits,
  loads: List<Load>,
  starts: List<Start>,  // for each load, and then for the end
  distribution: Distribution,
}
  claim @limits.bytes == @budget.each

// Where a load begins, among the entries and in the concordance's text.
data Start { entry: Size, text: Size }

// Does all that comes before the output, with a core for each of the files.
pub fn Concordance.prepare(
  take census: Census,
  take editorial: Editorial,
  budget: Budget,
  take files: List<io.File>,
  take map: PageMap? = none,  // the one that the census was counted with
) -> Concordance {
  require files.size <= budget.cores
  claim if succeeds { result.budget == budget }
  claim before Regions.of(_, _, memory) { memory == budget.each }

  Census { forms, tally, transcripts, largest, .. } = take census
  layout = Layout.fitting(largest) else fail ReferencesTooLarge {}
  Vocabulary { entries, headword_of } = Vocabulary.of(forms, tally, editorial)
  (loads, limits, format) = routing.divide(line_sizes(entries), budget.each, layout)
  (starts, counts) = locate(loads, entries)
  routes = Routes.of(headword_of, loads, format)
  dealt =
    Distribution.of(transcripts, files, routes, layout, Regions.of(counts, format, budget.each))
  Concordance { budget, entries, layout, map, limits, loads, starts, distribution: dealt }
}

inline fn extent_of(entry: Entry) -> Extent {
  Extent {
    heading: listing.heading_size(entry.headword, entry.total.count),
    list: entry.total.bytes,
  }
}

fn line_sizes(entries: Entries) -> List<Size> {
  var sizes = List<Size>()
  sizes.reserve_exact(entries.count)
  _ = entries.each(0, entries.count, entry => sizes.push(extent_of(entry).size()))
  sizes
}

// Returns where the loads start, and how many occurrences each has.
fn locate(loads: [Load], entries: Entries) -> (List<Start>, List<Size>) {
  var starts: List<Start> = [Start { entry: 0, text: 0 }], counts = List.filled(loads.size, Size(0))
  for index, load in loads {
    next = entries.each(starts[index].entry, load.end - load.first, entry => {
      counts[index] += entry.total.count
    })

    starts.push(Start { entry: next, text: starts[index].text + load.size })
  }

  (starts, counts)
}

// A streamed list passes through the memory in pieces of this extent.
const streamed_piece = Extent { heading: 6, list: 4 * scratch.piece_bytes }

pub fn Concordance.load_count(self) -> Size { @loads.size }

// Returns the offset of a load's text in the concordance, or after the last load, its whole size.
pub fn Concordance.start_of(self, load: Size) -> Size { @starts[load].text }

// What a core needs to write any of the loads.
pub type Memory { lists: Lists, records: List<u8> = [] }

pub fn Concordance.new_memory(self) -> Memory {
  claim result.lists.capacity() <= max(@budget.each, streamed_piece.size())
  claim every load in @loads {
    load.size > @budget.each or load.size <= result.lists.capacity()
  }

  Memory { lists: Lists(max(bytes_needed(@loads, @limits), streamed_piece.size())) }
}

// Passes on each piece of a load's text, with its offset in the concordance. A load that doesn't
// exactly fill its space stops the program, and nothing is written beyond that space.
pub fn Concordance.write_load(
  self,
  index: Size,
  edit memory: Memory,
  write: fn(Size, [u8]) fails io.Error,
) {
  var at = @start_of(index)
  end = @start_of(index + 1)
  @each_piece(index, edit memory, text => {
    if at + text.size > end { panic("a load's text is longer than was counted") }
    write(at, text)
    at += text.size
  })

  if at < end { panic("a load's text is shorter than was counted") }
}

fn Concordance.each_piece(self, index: Size, edit memory: Memory, write: fn([u8]) fails io.Error) {
  claim memory.lists.capacity() == (old memory).lists.capacity()

  if @loads[index].is_streamed(@limits) {
    @stream_load(index, edit memory.lists, edit memory.records, write)
  } else {
    @fill_load(index, edit memory.lists, edit memory.records, write)
  }
}

// Writes all the loads in order, on one core.
pub fn Concordance.write(self, write: fn([u8]) fails io.Error) {
  claim Concordance.new_memory.calls.size <= 1

  var memory = @new_memory()
  for index in 0..@loads.size { @write_load(index, edit memory, (_, text) => write(text)) }
}

// Frees one core's part of the scratch space. No load can be written after that.
pub fn Concordance.free_scratch(self, core: Size, core_count: Size) {
  for index in core..@distribution.files.size by core_count { @distribution.files[index].resize(0) }
}

fn bytes_needed(loads: [Load], limits: Limits) -> Size {
  claim result <= limits.bytes
  claim every load in loads { load.is_streamed(limits) or load.size <= result }

  var most: Size = 0
  for load in loads {
    if not load.is_streamed(limits) { most = max(most, load.size) }
  }

  most
}

// Puts each of a load's references in its list, and calls `after_each` every time. The kind of
// reference is chosen outside the loop, so that a run without a map pays nothing for it.
inline fn Concordance.put_references(
  self,
  index: Size,
  edit memory: Lists,
  edit buffer: List<u8>,
  after_each: fn(edit Lists) fails io.Error,
) {
  layout = @layout
  if @map is some(map) {
    var hint: Size = 0
    @distribution.each_occurrence(index, edit buffer, (list, place) => {
      listing.put_printed(edit memory, list, map, layout.unpack(place), edit hint)
      after_each(edit memory)
    })
  } else {
    @distribution.each_occurrence(index, edit buffer, (list, place) => {
      listing.put_reference(edit memory, list, layout, place)
      after_each(edit memory)
    })
  }
}

// The load has one headword, so its occurrences are already that headword's list.
simd fn Concordance.stream_load(
  self,
  index: Size,
  edit memory: Lists,
  edit buffer: List<u8>,
  write: fn([u8]) fails io.Error,
) {
  (entry, _) = @entries.at(@starts[index].entry)
  var heading = List.filled(extent_of(entry).heading, u8(0))
  listing.write_heading(edit heading, entry.headword, entry.total.count)
  write(heading)

  memory.lay_out([streamed_piece])
  @put_references(index, edit memory, edit buffer, (edit piece) => {
    if piece.held(0).size > streamed_piece.list - listing.longest_reference {
      write(piece.held(0))
      piece.lay_out([streamed_piece])
    }
  })

  write(memory.held(0))
  write("\n")
}

simd fn Concordance.fill_load(
  self,
  index: Size,
  edit memory: Lists,
  edit buffer: List<u8>,
  write: fn([u8]) fails io.Error,
) {
  var extents = List<Extent>(), offset = @starts[index].entry
  _ = @entries.each(
    offset,
    @loads[index].end - @loads[index].first,
    entry => extents.push(extent_of(entry)),
  )
  memory.lay_out(extents)
  @put_references(index, edit memory, edit buffer, (edit _) => {})
  memory.finish((_, edit heading) => {
    (entry, next) = @entries.at(offset)
    listing.write_heading(edit heading, entry.headword, entry.total.count)
    offset = next
  })

  write(memory.whole_text())
}
