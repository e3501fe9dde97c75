// The lists of one load, in memory. Each has exactly the slots that were counted for it, so an
// occurrence goes straight into its final slot, and nothing is compared or moved.
import ./places { Place }

pub const slot_bytes = 8

// A list has the slots `start..end`, and has filled those before `next`.
data Space { start: Size, next: Size, end: Size }

pub type Lists { slots: List<Place>, spaces: List<Space> }
  claim every space in @spaces { space.start <= space.next <= space.end <= @slots.size }
  claim every later in 0..@spaces.size {
    every earlier in 0..later { @spaces[earlier].end <= @spaces[later].start }
  }

pub spec fn Lists.count(self) -> Int { @spaces.size }
pub spec fn Lists.counted(self, list: Int) -> Int { @spaces[list].end - @spaces[list].start }

pub spec fn Lists.held(self, list: Int) -> [Place] {
  @slots[@spaces[list].start..@spaces[list].next]
}

// The slots are allocated once, and used by each load in turn.
pub fn Lists.new(slot_count: Size) -> Lists {
  Lists { slots: List.filled(slot_count, Place(0)), spaces: [] }
}

// Starts a load, with an empty list for each count. The counts have to fit in the slots.
pub fn Lists.lay_out(edit self, counts: [Size]) {
  claim @count() == counts.size
  claim every list in 0..counts.size { @counted(list) == counts[list] and @held(list).is_empty() }

  @spaces.clear()
  var start: Size = 0
  for count in counts {
    if start + count > @slots.size { panic("a load is larger than the memory for it") }
    @spaces.push(Space { start, next: start, end: start + count })
    start += count
  }
}

// Adds an occurrence to the end of its list.
pub inline fn Lists.put(edit self, list: Size, place: Place) {
  claim @count() == (old self).count() and list < @count()
  claim @held(list) == (old self).held(list) + [place]
  claim every other in 0..@count() { other == list or @held(other) == (old self).held(other) }
  claim every any_list in 0..@count() { @counted(any_list) == (old self).counted(any_list) }

  edit space = @spaces[list]
  if space.next == space.end { panic("a list has more occurrences than were counted") }
  @slots[space.next] = place
  space.next += 1
}

// Returns a list that has been filled.
pub fn Lists.finished(self, list: Size) -> [Place] {
  claim result == @held(list) and result.size == @counted(list)

  space = @spaces[list]
  if space.next != space.end { panic("a list has fewer occurrences than were counted") }
  @slots[space.start..space.end]
}
