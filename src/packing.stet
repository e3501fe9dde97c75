// Packs two numbers into one, as places, routes and records do, and takes them apart again.

pub type Bit = Int where 0 <= it <= 63

// Returns `high` above the `count` bits of `low`.
pub inline fn join(high: u64, low: u64, count: Bit) -> u64 {
  proved require low < 1 << count
  claim result >> count == high and low_bits(result, count) == low
  claim result == joined(high, low, count)

  (high << count) | low
}

pub spec fn joined(high: Int, low: Int, count: Bit) -> Int { high * (1 << count) + low }

pub inline fn low_bits(number: u64, count: Bit) -> u64 { number & ((u64(1) << count) - 1) }

pub proof fn joined_fits(high: Int, low: Int, count: Bit, total: Int) {
  require count <= total <= 64, 0 <= low < 1 << count, 0 <= high < 1 << (total - count)
  claim 0 <= joined(high, low, count) < 1 << total
}

pub proof fn joined_keeps_order(high: Int, low: Int, other_high: Int, other_low: Int, count: Bit) {
  require 0 <= low < 1 << count, 0 <= other_low < 1 << count
  claim (joined(high, low, count) < joined(other_high, other_low, count))
    == (high < other_high or (high == other_high and low < other_low))
}

pub proof fn joined_splits(number: u64, high: Int, low: Int, count: Bit) {
  require 0 <= low < 1 << count, number == joined(high, low, count)
  claim number >> count == high and low_bits(number, count) == low
}
