// Divides the vocabulary into loads that fit in memory.
//
// Imagine all the lists end to end, in the order of their headwords, with a slot for each
// occurrence. The counts fix which slots each list has. A load is a run of whole lists.

// The headwords `first..end`, whose lists have `size` slots in all.
pub data Load { first: Size, end: Size, size: Size }

pub data Limits {
  slots: Size,      // how many fit in memory
  headwords: Size,  // how many a load can tell apart
}

// A load that doesn't fit in memory is copied to the output a piece at a time.
pub fn Load.is_streamed(self, limits: Limits) -> Bool { @size > limits.slots }

// Whether the loads have each of the first `end` headwords once, in order.
spec fn covers(loads: [Load], end: Int) -> Bool {
  if loads.is_empty() { return end == 0 }
  loads[0].first == 0
    and loads[loads.size - 1].end == end
    and every i in 1..loads.size { loads[i].first == loads[i - 1].end }
}

spec fn has_counted_size(load: Load, counts: [Size]) -> Bool {
  load.first < load.end <= counts.size and load.size == counts[load.first..load.end].sum()
}

spec fn has_room_for_next(load: Load, counts: [Size], limits: Limits) -> Bool {
  load.end < counts.size
    and load.size + counts[load.end] <= limits.slots
    and load.end - load.first < limits.headwords
}

pub fn divide(counts: [Size], limits: Limits) -> List<Load> {
  require limits.headwords >= 1

  claim covers(result, counts.size)
  claim every load in result { has_counted_size(load, counts) }
  claim every load in result { load.end - load.first <= limits.headwords }

  // Every occurrence has a slot, and no slot is spare.
  claim result.sum(load => load.size) == counts.sum()

  // Only a headword that's by itself can be too large for memory.
  claim every load in result { load.size <= limits.slots or load.end == load.first + 1 }

  // No load ends sooner than it has to.
  claim every load in result { not has_room_for_next(load, counts, limits) }

  var loads = List<Load>(), first: Size = 0
  while first < counts.size {
    load = longest_load(counts, first, limits)
    loads.push(load)
    first = load.end
  }

  loads
}

fn longest_load(counts: [Size], first: Size, limits: Limits) -> Load {
  require first < counts.size, limits.headwords >= 1

  claim result.first == first and has_counted_size(result, counts)
  claim result.end - first <= limits.headwords
  claim result.size <= limits.slots or result.end == first + 1
  claim not has_room_for_next(result, counts, limits)

  var end = first + 1, size = counts[first]
  while end < counts.size
      and size + counts[end] <= limits.slots
      and end - first < limits.headwords {
    size += counts[end]
    end += 1
  }

  Load { first, end, size }
}
