// Divides the work among the cores.

// Each core has its own part of the memory. With less than this, its bins would be so small that
// one more core would lose time, and the core's own tables would outweigh what the user allowed.
const least_memory_each = 2 << 20

pub fn core_count(memory: Size, available: Size) -> Size {
  require available >= 1
  claim 1 <= result <= available

  (memory / least_memory_each).clamp(1, available)
}

// The volumes `first..end`, numbered from 0, which one core counts and then distributes.
pub data Share { first: Size, end: Size }

// Divides the volumes, in order, into at most `cores` shares of about the same number of bytes.
pub fn divide(volume_sizes: [Size], cores: Size) -> List<Share> {
  require cores >= 1, volume_sizes.size >= 1
  claim 1 <= result.size <= cores
  claim result[0].first == 0 and result[result.size - 1].end == volume_sizes.size
  claim every i in 1..result.size { result[i].first == result[i - 1].end }

  total = volume_sizes.sum(size => F64(size))
  var shares = List<Share>(), first: Size = 0, passed = 0.0
  for volume, size in volume_sizes {
    // A volume goes to the share that has its middle.
    is_past_share = passed + F64(size) / 2.0 >= total * F64(shares.size + 1) / F64(cores)
    if is_past_share and volume > first and shares.size + 1 < cores {
      shares.push(Share { first, end: volume })
      first = volume
    }

    passed += F64(size)
  }

  shares.push(Share { first, end: volume_sizes.size })
  shares
}

test "shares are about equal" {
  expect divide(List.filled(8, Size(5)), 4).map(share => share.end) == [2, 4, 6, 8]
  expect divide([90, 1, 1, 30, 30, 30], 2).map(share => share.end) == [2, 6]
  expect divide([0, 0], 4).map(share => share.end) == [1, 2]
}
