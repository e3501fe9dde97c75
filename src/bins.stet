// Collects each load's records, until they're worth a write.
import ./routing { Format }

// A bin has the `bin_bytes` before `end` of the buffer, and has filled those before `next`.
data Bin { next: Size, end: Size }

// A record is stored as eight bytes, however few it has, so each bin has that many to spare.
const spare_bytes = 8

pub type Bins {
  buffer: List<u8>,
  bins: List<Bin>,
  pub readonly bin_bytes: Size,
  pub readonly record_bytes: ProofOnly<Int>,
}
  claim 1 <= @record_bytes <= 8 and @record_bytes <= @bin_bytes and @bin_bytes % @record_bytes == 0
  claim every bin in @bins {
    0 <= bin.end - @bin_bytes <= bin.next < bin.end
      and bin.end + spare_bytes <= @buffer.size
      and (bin.end - bin.next) % @record_bytes == 0
  }
  claim every later in 0..@bins.size {
    every earlier in 0..later {
      @bins[earlier].end + spare_bytes + @bin_bytes <= @bins[later].end
    }
  }

pub spec fn Bins.count(self) -> Int { @bins.size }

pub fn Bins.new(count: Size, bin_bytes: Size, format: Format) -> Bins {
  require bin_bytes > 0, bin_bytes % format.record_bytes == 0
  claim result.count() == count
    and result.bin_bytes == bin_bytes
    and result.record_bytes == format.record_bytes
  claim every load in 0..count { result.held(load).is_empty() }

  stride = bin_bytes + spare_bytes
  bins = List.filled_by(count, load => Bin { next: load * stride, end: load * stride + bin_bytes })
  Bins {
    buffer: List.filled(count * stride, u8(0)),
    bins,
    bin_bytes,
    record_bytes: proof_only(format.record_bytes),
  }
}

pub fn Bins.held(self, load: Int) -> [u8] {
  @buffer[@bins[load].end - @bin_bytes..@bins[load].next]
}

// Adds a record to a load's bin, and returns whether that filled it. If so, the bin is empty again,
// and its records are in `last_filled` until the next is added.
pub inline fn Bins.add(edit self, load: Size, record: u64, format: Format) -> Bool {
  proved require format.record_bytes == @record_bytes
  spec with_record = (old self).held(load) + format.bytes_of(record)
  claim @count() == (old self).count() and load < @count()
  claim @bin_bytes == old @bin_bytes and @record_bytes == old @record_bytes
  claim if result {
    @last_filled(load) == with_record and @held(load).is_empty()
  } else {
    @held(load) == with_record
  }

  claim every other in 0..@count() { other == load or @held(other) == (old self).held(other) }

  edit bin = @bins[load]
  @buffer.store_le64(bin.next, record)
  bin.next += format.record_bytes
  if bin.next != bin.end { return false }
  bin.next -= @bin_bytes
  true
}

pub inline fn Bins.last_filled(self, load: Size) -> [u8] {
  @buffer[@bins[load].end - @bin_bytes..@bins[load].end]
}
