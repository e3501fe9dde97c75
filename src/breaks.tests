test "a stretch's first page goes on from the last, and the others begin at line 1" {
  breaks = Breaks { count: 5, page_ends: [1, 2] }
  start = Reference { volume: 2, page: 7, line: 30 }
  expect breaks.are_in_order()
  expect List.filled_by(3, page => breaks.page(page, start)) == [
    (start, 2),
    (Reference { volume: 2, page: 8, line: 1 }, 1),
    (Reference { volume: 2, page: 9, line: 1 }, 3),
  ]

  expect breaks.last_line(start) == Reference { volume: 2, page: 9, line: 3 }
}

test "only the lines that are kept are counted, and each has a line feed of its own" {
  var moved = List<u32>()
  is_kept = [false, true, true, false, false, true]
  kept = Breaks { count: 5, page_ends: [2, 3] }.keeping(is_kept, edit moved)
  expect kept == Breaks { count: 4, page_ends: [2, 3] }
  expect moved == [0, 0, 1, 3, 4, 4]
}
