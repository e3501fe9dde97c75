// Takes a counted edition through the remaining passes: it plans the loads, distributes the
// occurrences among them, and then fills and lists one load at a time.
import io
import ./counting { Census }
import ./distribution { Distribution }
import ./editorial { Editorial }
import ./listing { Listing }
import ./lists { Lists }
import ./places { Layout }
import ./plan { Limits, Load }
import ./strings { Strings }
import ./vocabulary { Vocabulary }

pub data ReferencesTooLarge {}

pub type Concordance {
  headwords: Strings,
  counts: List<Size>,
  layout: Layout,
  limits: Limits,
  loads: List<Load>,
  distribution: Distribution,
}

// Does all that comes before the output. `memory` is the bytes that occurrences may take.
pub fn Concordance.prepare(
  take census: Census,
  editorial: Editorial,
  memory: Size,
  take scratch_file: io.File,
) -> Concordance {
  Census { forms, counts: form_counts, largest, transcript } = take census
  layout = Layout.fitting(largest) else fail ReferencesTooLarge {}
  Vocabulary { headwords, counts, headword_of } = Vocabulary.of(forms, form_counts, editorial)
  limits = Limits {
    slots: memory / lists.slot_bytes,
    headwords: distribution.headwords_per_load(layout),
  }

  loads = plan.divide(counts, limits)
  dealt = Distribution.of(transcript, headword_of, loads, layout, limits.slots, scratch_file)
  Concordance { headwords, counts, layout, limits, loads, distribution: dealt }
}

pub fn Concordance.write(self, write: fn([u8]) fails io.Error) {
  var memory = Lists(slots_needed(@loads, @limits)), output = Listing(@layout)
  for index, load in @loads {
    if load.is_streamed(@limits) {
      @stream_load(index, edit output, write)
    } else {
      @fill_load(index, edit memory)
      @list_load(load, memory, edit output, write)
    }
  }

  output.flush(write)
}

fn slots_needed(loads: [Load], limits: Limits) -> Size {
  claim result <= limits.slots
  claim every load in loads { load.is_streamed(limits) or load.size <= result }

  var most: Size = 0
  for load in loads {
    if not load.is_streamed(limits) { most = max(most, load.size) }
  }

  most
}

// The load has one headword, so its occurrences are already that headword's list.
fn Concordance.stream_load(
  self,
  index: Size,
  edit output: Listing,
  write: fn([u8]) fails io.Error,
) {
  headword = @loads[index].first
  output.begin_entry(@headwords.at(headword), @counts[headword], write)
  @distribution.each_occurrence(index, (_, place) => output.add(place, write))
  output.end_entry(write)
}

fn Concordance.fill_load(self, index: Size, edit memory: Lists) {
  load = @loads[index]
  memory.lay_out(@counts[load.first..load.end])
  @distribution.each_occurrence(index, (list, place) => memory.put(list, place))
}

fn Concordance.list_load(
  self,
  load: Load,
  memory: Lists,
  edit output: Listing,
  write: fn([u8]) fails io.Error,
) {
  for headword in load.first..load.end {
    output.begin_entry(@headwords.at(headword), @counts[headword], write)
    for place in memory.finished(headword - load.first) { output.add(place, write) }
    output.end_entry(write)
  }
}
