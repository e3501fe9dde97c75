// Divides the work among the cores.

// Each core has its own part of the memory. With less than this, its bins would be so small that
// one more core would lose time, and the core's own tables would outweigh what the user allowed.
const least_memory_each = 2 << 20

// A program can start 256 threads, and one of them syncs the output.
const most_cores = 255

pub fn core_count(memory: Size, available: Size) -> Size {
  require available >= 1
  claim 1 <= result <= min(available, most_cores)
  claim result == 1 or memory / result >= least_memory_each
  claim result == min(available, most_cores) or memory / (result + 1) < least_memory_each

  (memory / least_memory_each).clamp(1, min(available, most_cores))
}

// The memory that's allowed for occurrences, and the part of it that each core may take.
pub type Budget { pub readonly total: Size, pub readonly cores: Size, pub readonly each: Size }
  claim 1 <= @cores <= most_cores and @cores * @each <= @total

pub fn Budget.new(total: Size, cores: Size) -> Budget {
  require 1 <= cores <= most_cores
  claim result.total == total and result.cores == cores and result.each == total / cores

  Budget { total, cores, each: total / cores }
}

// The volumes `first..end`, numbered from 0, which one core counts and then distributes.
pub data Share { first: Size, end: Size }

// Divides the volumes, in order, into shares for the cores to take in turn. A share has about half
// of one core's part of what's left. So there are few of them, but the last are small, and the
// cores end together even if some run slower.
pub fn divide(volume_sizes: [Size], cores: Size) -> List<Share> {
  require cores >= 1
  claim covers(result, volume_sizes.size)

  var shares = List<Share>(), first: Size = 0, size = 0.0
  var left = volume_sizes.sum(bytes => F64(bytes))
  for volume, bytes in volume_sizes {
    invariant first <= volume and covers(shares, first)

    size += F64(bytes)
    if size >= left / (2.0 * F64(cores)) or volume + 1 == volume_sizes.size {
      shares.push(Share { first, end: volume + 1 })
      (first, size, left) = (volume + 1, 0.0, left - size)
    }
  }

  shares
}

// Whether the shares have each of the first `end` volumes once, in order.
spec fn covers(shares: [Share], end: Int) -> Bool {
  if shares.is_empty() { return end == 0 }
  shares[0].first == 0
    and shares[shares.size - 1].end == end
    and (every share in shares { share.first < share.end })
    and every i in 1..shares.size { shares[i].first == shares[i - 1].end }
}

test "the default memory is enough for four cores" {
  expect [1, 3, 4, 8, 1024].map(megabytes => core_count(megabytes << 20, 6)) == [1, 1, 2, 4, 6]
}

test "shares get smaller" {
  ends = divide(List.filled(16, Size(5)), 2).map(share => share.end)
  expect ends == [4, 7, 10, 12, 13, 14, 15, 16]
  expect divide([90, 1, 1, 30, 0], 2).map(share => share.end) == [1, 4, 5]
}
