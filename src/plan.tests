const ten_bytes = Limits { bytes: 10, headwords: 100 }

test "a load takes lines until the next one wouldn't fit" {
  expect divide([], ten_bytes) == []
  expect divide([4, 6, 1, 5, 5], ten_bytes) == [
    Load { first: 0, end: 2, size: 10 },
    Load { first: 2, end: 4, size: 6 },
    Load { first: 4, end: 5, size: 5 },
  ]
}

test "only a line that's larger than the memory is streamed, and by itself" {
  loads = divide([1, 11, 1, 10, 99], ten_bytes)
  expect loads.map(load => load.size) == [1, 11, 1, 10, 99]
  expect loads.map(load => load.is_streamed(ten_bytes)) == [false, true, false, false, true]
}

test "a load has no more headwords than it can tell apart" {
  expect divide([1, 1, 1], Limits { bytes: 10, headwords: 2 }).map(load => load.end) == [2, 3]
}
