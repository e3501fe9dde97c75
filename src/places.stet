// Packs a volume, a page and a line into one number, called a place.
//
// Counting finds how large each of the three gets, so each field is only as wide as the edition
// needs. That leaves room above them for a headword, while an occurrence is on its way to a load.

pub type Place = u64

// All three count from 1.
pub data Reference { volume: Size, page: Size, line: Size }

const max_place_bits = 63

pub type Bit = Int where 0 <= it <= max_place_bits

// From the lowest bit, a place has the line, the page and the volume.
pub type Layout { page_start: Bit, volume_start: Bit, pub readonly bits: Bit }
  where page_start <= volume_start <= bits

// Returns the narrowest layout for references whose fields are at most those of `largest`, or none
// if there isn't one.
pub fn Layout.fitting(largest: Reference) -> Layout? {
  claim if result is some(layout) { layout.fits(largest) }

  page_start = u64(largest.line).bit_width()
  volume_start = page_start + u64(largest.page).bit_width()
  bits = volume_start + u64(largest.volume).bit_width()
  if bits > max_place_bits { none } else { Layout { page_start, volume_start, bits } }
}

pub inline fn Layout.fits(self, reference: Reference) -> Bool {
  u64(reference.line) >> @page_start == 0
    and u64(reference.page) >> (@volume_start - @page_start) == 0
    and u64(reference.volume) >> (@bits - @volume_start) == 0
}

pub inline fn Layout.pack(self, reference: Reference) -> Place {
  require @fits(reference)
  tested claim @unpack(result) == reference
  tested claim result >> @bits == 0

  (u64(reference.volume) << @volume_start)
    | (u64(reference.page) << @page_start)
    | u64(reference.line)
}

pub inline fn Layout.unpack(self, place: Place) -> Reference {
  (volume, page, line) = @fields(place)
  Reference { volume: Size(volume), page: Size(page), line: Size(line) }
}

// Returns a place's volume, page and line.
pub inline fn Layout.fields(self, place: Place) -> (u64, u64, u64) {
  page = low_bits(place, @volume_start) >> @page_start
  (place >> @volume_start, page, low_bits(place, @page_start))
}

pub inline fn low_bits(number: u64, count: Bit) -> u64 { number & ((u64(1) << count) - 1) }

pub type Break = line | page

pub const before_first_volume = Reference { volume: 0, page: 0, line: 0 }

// A volume's index counts from 0.
pub fn start_of_volume(index: Size) -> Reference {
  Reference { volume: index + 1, page: 1, line: 1 }
}

// Returns the larger of each field.
pub inline fn Reference.widened_to(self, other: Reference) -> Reference {
  Reference {
    volume: max(@volume, other.volume),
    page: max(@page, other.page),
    line: max(@line, other.line),
  }
}

pub inline fn Reference.after(self, break_kind: Break) -> Reference {
  match break_kind {
    :line => Reference { ..self, line: @line + 1 }
    :page => Reference { volume: @volume, page: @page + 1, line: 1 }
  }
}

// The ends of the lines in a stretch of text. They're numbered from 0, and some end a page too.
pub data Breaks { count: Size = 0, page_ends: List<Size> = [] }

// Visits the part of each page that the stretch has, with its first line and its number of lines.
// Returns the reference of the stretch's last line, given that of its first.
pub inline fn Breaks.each_page(self, start: Reference, visit: fn(Reference, Size)) -> Reference {
  var at = start, passed: Size = 0
  for page_end in @page_ends {
    visit(at, page_end + 1 - passed)
    (at, passed) = (at.after(:page), page_end + 1)
  }

  visit(at, @count + 1 - passed)
  Reference { ..at, line: at.line + @count - passed }
}
