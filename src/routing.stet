// Says where each form's occurrences go, and how they're recorded on the way.
import ./lexicon { Form }
import ./packing
import ./places { Layout, Place }
import ./plan { Limits, Load }
import ./vocabulary { Headword }

type ListBits = Int where 0 <= it <= 16

// A record has the number of a list within its load, and above that a place. It takes as few bytes
// as leave room for some thousands of lists, which is more than most loads have.
pub type Format { pub readonly record_bytes: Int where 1 <= it <= 8, list_bits: ListBits }

fn Format.widest(layout: Layout) -> Format {
  record_bytes = min((layout.bits + 12).ceil_div(8), 8)
  Format { record_bytes, list_bits: min(8 * record_bytes - layout.bits, 16) }
}

// Returns the part of a record that has the place.
pub inline fn Format.place_part(self, place: Place) -> u64 { place << @list_bits }

// Returns a record's list and place, given eight bytes that begin with it.
pub inline fn Format.unpack(self, bytes: u64) -> (Size, Place) {
  record = bytes & (u64.max_value() >> (64 - 8 * @record_bytes))
  (Size(packing.low_bits(record, @list_bits)), record >> @list_bits)
}

// Divides the lists into loads of `memory` bytes, whose lists a record can tell apart. A route has
// to number the loads too, so if there are very many, each is allowed fewer lists.
pub fn divide(sizes: [Size], memory: Size, layout: Layout) -> (List<Load>, Limits, Format) {
  var format = Format.widest(layout)
  loop {
    limits = Limits { slots: memory, headwords: 1 << format.list_bits }
    loads = plan.divide(sizes, limits)
    if loads.size < 1 << (32 - format.list_bits) { return (loads, limits, format) }
    format.list_bits -= 1
  }
}

// For each form, its load's number above its list's. A form that's left out goes to the load after
// the last, which nobody reads.
pub type Routes { pub readonly format: Format, by_form: List<u32> }

pub fn Routes.of(take headword_of: List<Headword>, loads: [Load], format: Format) -> Routes {
  var by_headword = List<u32>()
  by_headword.reserve_exact(loads.last()?.end else 0)
  for index, load in loads {
    for list in 0..load.end - load.first {
      by_headword.push(u32((index << format.list_bits) | list))
    }
  }

  nowhere = u32(loads.size << format.list_bits)
  var by_form = headword_of
  for edit item in by_form {
    item = if item == vocabulary.no_headword { nowhere } else { by_headword[item] }
  }

  Routes { format, by_form }
}

pub inline fn Routes.prefetch(self, form: Form) { @by_form.prefetch(form) }

// Returns a form's load, and the part of its records that has its list.
pub inline fn Routes.at(self, form: Form) -> (Size, u64) {
  route = u64(@by_form[form])
  (Size(route >> @format.list_bits), packing.low_bits(route, @format.list_bits))
}
