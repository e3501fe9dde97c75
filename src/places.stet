// Packs a volume, a page and a line into one number, called a place.
//
// Counting finds how large each of the three gets, so each field is only as wide as the edition
// needs. That leaves room above them for a headword, while an occurrence is on its way to a load.
import ./packing { Bit, join, joined, low_bits }

pub type Place = u64

// All three count from 1.
pub data Reference { volume: Size, page: Size, line: Size }

const max_place_bits = 63

// From the lowest bit, a place has the line, the page and the volume.
pub type Layout { page_start: Bit, volume_start: Bit, pub readonly bits: Bit }
  where page_start <= volume_start <= bits

// Returns the narrowest layout for references whose fields are at most those of `largest`, or none
// if there isn't one.
pub fn Layout.fitting(largest: Reference) -> Layout? {
  claim (result is none) == (bits_needed(largest) > 63)
  claim if result is some(layout) { layout.bits == bits_needed(largest) }
  claim if result is some(layout) {
    every reference: Reference {
      if largest.covers(reference.numbers()) { layout.fits(reference) }
    }
  }

  page_start = u64(largest.line).bit_width()
  volume_start = page_start + u64(largest.page).bit_width()
  bits = volume_start + u64(largest.volume).bit_width()
  if bits > max_place_bits { none } else { Layout { page_start, volume_start, bits } }
}

spec fn bits_needed(largest: Reference) -> Int {
  u64(largest.volume).bit_width() + u64(largest.page).bit_width() + u64(largest.line).bit_width()
}

pub spec fn Reference.covers(self, numbers: (Int, Int, Int)) -> Bool {
  numbers.0 <= @volume and numbers.1 <= @page and numbers.2 <= @line
}

pub inline fn Layout.fits(self, reference: Reference) -> Bool {
  reference.line < u64(1) << @page_start
    and reference.page < u64(1) << (@volume_start - @page_start)
    and reference.volume < u64(1) << (@bits - @volume_start)
}

pub inline fn Layout.pack(self, reference: Reference) -> Place {
  require @fits(reference)
  claim @fields(result) == (u64(reference.volume), u64(reference.page), u64(reference.line))
  claim @unpack(result) == reference
  claim result == @place_of(reference) and result < 1 << @bits

  proof place_fits(self, reference)
  in_volume = join(u64(reference.page), u64(reference.line), @page_start)
  join(u64(reference.volume), in_volume, @volume_start)
}

pub spec fn Layout.place_of(self, reference: Reference) -> Int {
  joined(reference.volume, @place_in_volume(reference), @volume_start)
}

spec fn Layout.place_in_volume(self, reference: Reference) -> Int {
  joined(reference.page, reference.line, @page_start)
}

proof fn place_fits(layout: Layout, reference: Reference) {
  require layout.fits(reference)
  claim 0 <= layout.place_in_volume(reference) < 1 << layout.volume_start
  claim 0 <= layout.place_of(reference) < 1 << layout.bits
}

// A lower place is one that's read earlier.
pub proof fn places_are_in_reading_order(layout: Layout, first: Reference, second: Reference) {
  require layout.fits(first), layout.fits(second)
  claim (layout.place_of(first) < layout.place_of(second))
    == ((first.volume, first.page, first.line) < (second.volume, second.page, second.line))

  place_fits(layout, first)
  place_fits(layout, second)

  // The volume is in the highest bits, so it decides first.
  packing.joined_keeps_order(
    first.volume,
    layout.place_in_volume(first),
    second.volume,
    layout.place_in_volume(second),
    layout.volume_start,
  )
}

// The line is a place's lowest field, so the places of a page's lines count up by one.
pub inline fn Layout.pack_lines(self, first: Reference, count: Size, edit places: List<Place>) {
  require count >= 1
  claim places.size == old places.size + count and places[..old places.size] == old places
  claim every line in 0..count {
    @is_place_of(places[old places.size + line], (first.volume, first.page, first.line + line))
  }

  last = @pack(Reference { ..first, line: first.line + count - 1 })
  for line in 0..count {
    spec reference = Reference { ..first, line: first.line + line }
    proof place_has_its_fields(self, reference, last - u64(count - 1 - line))
    places.push(last - u64(count - 1 - line))
  }
}

// A volume, a page and a line, with no limit on their sizes.
pub spec fn Reference.numbers(self) -> (Int, Int, Int) { (@volume, @page, @line) }

pub spec fn Layout.is_place_of(self, place: Place, numbers: (Int, Int, Int)) -> Bool {
  (volume, page, line) = @fields(place)
  place < 1 << @bits and volume == numbers.0 and page == numbers.1 and line == numbers.2
}

proof fn place_has_its_fields(layout: Layout, reference: Reference, place: Place) {
  require layout.fits(reference), place == layout.place_of(reference)
  claim layout.is_place_of(place, reference.numbers())

  place_fits(layout, reference)
  prove low_bits(place, layout.page_start)
    == low_bits(low_bits(place, layout.volume_start), layout.page_start) by bits
  packing.joined_splits(
    place,
    reference.volume,
    layout.place_in_volume(reference),
    layout.volume_start,
  )
}

pub inline fn Layout.unpack(self, place: Place) -> Reference {
  (volume, page, line) = @fields(place)
  Reference { volume: Size(volume), page: Size(page), line: Size(line) }
}

// Returns a place's volume, page and line.
pub inline fn Layout.fields(self, place: Place) -> (u64, u64, u64) {
  page = low_bits(place, @volume_start) >> @page_start
  (place >> @volume_start, page, low_bits(place, @page_start))
}

pub type Break = line | page

pub const before_first_volume = Reference { volume: 0, page: 0, line: 0 }

// A volume's index counts from 0.
pub fn start_of_volume(index: Size) -> Reference {
  Reference { volume: index + 1, page: 1, line: 1 }
}

// Returns the larger of each field.
pub inline fn Reference.widened_to(self, other: Reference) -> Reference {
  Reference {
    volume: max(@volume, other.volume),
    page: max(@page, other.page),
    line: max(@line, other.line),
  }
}

pub inline fn Reference.after(self, break_kind: Break) -> Reference {
  match break_kind {
    :line => Reference { ..self, line: @line + 1 }
    :page => Reference { volume: @volume, page: @page + 1, line: 1 }
  }
}
