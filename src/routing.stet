// Says where each form's occurrences go, and how they're recorded on the way.
import ./lexicon { Form }
import ./packing { Bit, join, joined }
import ./places { Layout, Place }
import ./plan { Limits, Load }
import ./vocabulary { Headword }

type ListBits = Int where 0 <= it <= 16

// A record has the number of a list within its load, and above that a place. It takes as few bytes
// as leave room for some thousands of lists, which is more than most loads have.
pub type Format {
  pub readonly record_bytes: Int where 1 <= it <= 8,
  pub readonly place_bits: Bit,
  pub readonly list_bits: ListBits,
}
  claim @place_bits + @list_bits <= 8 * @record_bytes

fn Format.widest(layout: Layout) -> Format {
  record_bytes = min((layout.bits + 12).ceil_div(8), 8)
  Format {
    record_bytes,
    place_bits: layout.bits,
    list_bits: min(8 * record_bytes - layout.bits, 16),
  }
}

pub spec fn Format.has_room_for(self, list: Int, place: Int) -> Bool {
  0 <= list < 1 << @list_bits and 0 <= place < 1 << @place_bits
}

pub inline fn Format.pack(self, list: u64, place: Place) -> u64 {
  proved require @has_room_for(list, place)
  claim result == joined(place, list, @list_bits)

  join(place, list, @list_bits)
}

// The bytes of a record that are kept.
pub spec fn Format.bytes_of(self, record: u64) -> [u8] { record.le_bytes()[..@record_bytes] }

// Returns a record's list and place, given eight bytes that begin with it.
pub inline fn Format.unpack(self, bytes: u64) -> (Size, Place) {
  record = @own_bytes(bytes)
  (Size(packing.low_bits(record, @list_bits)), record >> @list_bits)
}

inline fn Format.own_bytes(self, bytes: u64) -> u64 {
  bytes & (u64.max_value() >> (64 - 8 * @record_bytes))
}

// A record reads back as it was packed, whatever bytes follow it.
pub proof fn record_reads_back(format: Format, list: u64, place: Place, bytes: [u8], at: Int) {
  require format.has_room_for(list, place), 0 <= at, at + 8 <= bytes.size
  require appears_at(bytes, format.bytes_of(format.pack(list, place)), at)
  claim format.unpack(bytes.load_le64(at)) == (Size(list), place)

  spec record = format.pack(list, place)
  packing.joined_fits(place, list, format.list_bits, format.place_bits + format.list_bits)
  prove record < 1 << (8 * format.record_bytes)
  prove format.own_bytes(bytes.load_le64(at)) == record by { cases format.record_bytes }
}

// Divides lines of these sizes into loads of `memory` bytes, whose lists a record can tell apart. A
// route has to number the loads too, so if there are very many, each is allowed fewer lists.
pub fn divide(sizes: [Size], memory: Size, layout: Layout) -> (List<Load>, Limits, Format) {
  claim result.1.bytes == memory and result.0 == plan.divide(sizes, result.1)
  claim result.2.place_bits == layout.bits and can_route(result.0, result.2)

  var format = Format.widest(layout)
  loop {
    limits = Limits { bytes: memory, headwords: 1 << format.list_bits }
    loads = plan.divide(sizes, limits)
    if loads.size < 1 << (32 - format.list_bits) { return (loads, limits, format) }
    format.list_bits -= 1
  }
}

// Whether the loads have the headwords in order, and a record can tell each one's lists apart.
pub spec fn can_route(loads: [Load], format: Format) -> Bool {
  every index, load in loads {
    load.first == (if index == 0 { 0 } else { loads[index - 1].end })
      and load.first <= load.end <= load.first + (1 << format.list_bits)
  }
}

// For each form, its load's number above its list's. A form that's left out goes to the load after
// the last, which nobody reads.
pub type Routes { pub readonly format: Format, by_form: List<u32> }

pub fn Routes.of(take headword_of: List<Headword>, loads: [Load], format: Format) -> Routes {
  proved require can_route(loads, format)
  claim result.format == format
  claim every form: Form {
    if form < headword_of.size { leads_to(result.at(form), headword_of[form], loads) }
  }

  var by_headword = List<u32>()
  by_headword.reserve_exact(loads.last()?.end else 0)
  for index, load in loads {
    invariant every headword, route in by_headword {
      is_list_of(format.split(route), headword, loads)
    }

    for list in 0..load.end - load.first {
      invariant by_headword.size == load.first + list

      by_headword.push(u32(join(u64(index), u64(list), format.list_bits)))
    }
  }

  nowhere = u32(join(u64(loads.size), 0, format.list_bits))
  var by_form = headword_of
  for edit item in by_form {
    item = if item == vocabulary.no_headword { nowhere } else { by_headword[item] }
  }

  Routes { format, by_form }
}

spec fn leads_to(route: (Size, u64), headword: Int, loads: [Load]) -> Bool {
  if headword == vocabulary.no_headword { return route.0 == loads.size }
  is_list_of(route, headword, loads)
}

spec fn is_list_of(route: (Size, u64), headword: Int, loads: [Load]) -> Bool {
  (load, list) = route
  load < loads.size and loads[load].first + list == headword < loads[load].end
}

pub inline fn Routes.prefetch(self, form: Form) { @by_form.prefetch(form) }

// Returns a form's load, and the number of its list there.
pub inline fn Routes.at(self, form: Form) -> (Size, u64) {
  claim result.1 < 1 << @format.list_bits

  @format.split(@by_form[form])
}

inline fn Format.split(self, route: u32) -> (Size, u64) {
  (Size(u64(route) >> @list_bits), packing.low_bits(u64(route), @list_bits))
}
