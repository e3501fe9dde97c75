// Divides the vocabulary into loads that fit in memory.
//
// Imagine the concordance's lines end to end, one for each headword. Counting has fixed the size of
// each line in bytes, and so where it sits. A load is a run of whole lines.

// The headwords `first..end`, whose lines take `size` bytes in all.
pub data Load { first: Size, end: Size, size: Size }

pub data Limits {
  bytes: Size,      // how many fit in memory
  headwords: Size,  // how many a load can tell apart
}

// A load that doesn't fit in memory is copied to the output a piece at a time.
pub fn Load.is_streamed(self, limits: Limits) -> Bool { @size > limits.bytes }

// Whether the loads have each of the first `end` headwords once, in order.
spec fn covers(loads: [Load], end: Int) -> Bool {
  if loads.is_empty() { return end == 0 }
  loads[0].first == 0
    and loads[loads.size - 1].end == end
    and every i in 1..loads.size { loads[i].first == loads[i - 1].end }
}

spec fn has_counted_size(load: Load, sizes: [Size]) -> Bool {
  load.first < load.end <= sizes.size and load.size == sizes[load.first..load.end].sum()
}

spec fn has_room_for_next(load: Load, sizes: [Size], limits: Limits) -> Bool {
  load.end < sizes.size
    and load.size + sizes[load.end] <= limits.bytes
    and load.end - load.first < limits.headwords
}

pub fn divide(sizes: [Size], limits: Limits) -> List<Load> {
  require limits.headwords >= 1

  claim covers(result, sizes.size)
  claim every load in result { has_counted_size(load, sizes) }
  claim every load in result { load.end - load.first <= limits.headwords }

  // Every line has its bytes, and no byte is spare.
  claim result.sum(load => load.size) == sizes.sum()

  // Only a headword that's by itself can be too large for memory.
  claim every load in result { load.size <= limits.bytes or load.end == load.first + 1 }

  // No load ends sooner than it has to.
  claim every load in result { not has_room_for_next(load, sizes, limits) }

  var loads = List<Load>(), first: Size = 0
  while first < sizes.size {
    load = longest_load(sizes, first, limits)
    loads.push(load)
    first = load.end
  }

  loads
}

fn longest_load(sizes: [Size], first: Size, limits: Limits) -> Load {
  require first < sizes.size, limits.headwords >= 1

  claim result.first == first and has_counted_size(result, sizes)
  claim result.end - first <= limits.headwords
  claim result.size <= limits.bytes or result.end == first + 1
  claim not has_room_for_next(result, sizes, limits)

  var end = first + 1, size = sizes[first]
  while end < sizes.size and size + sizes[end] <= limits.bytes and end - first < limits.headwords {
    size += sizes[end]
    end += 1
  }

  Load { first, end, size }
}
