test "the fields are as wide as the edition needs" {
  layout = Layout.fitting(Reference { volume: 3, page: 4, line: 40 }) else panic("it fits")
  expect layout.bits == 2 + 3 + 6
  expect layout.pack(Reference { volume: 2, page: 3, line: 5 }) == 0b10_011_000101
  expect not layout.fits(Reference { volume: 1, page: 8, line: 1 })
}

test "the largest references that fit come back whole" {
  largest = Reference { volume: 127, page: (1 << 28) - 1, line: (1 << 28) - 1 }
  layout = Layout.fitting(largest) else panic("it fits")
  expect layout.unpack(layout.pack(largest)) == largest
  expect Layout.fitting(Reference { ..largest, volume: 128 }) is none
}

test "places are in reading order" (first: (u8, u16, u32), second: (u8, u16, u32)) {
  layout = Layout.fitting(Reference {
    volume: max(first.0, second.0),
    page: max(first.1, second.1),
    line: max(first.2, second.2),
  }) else panic("it fits")

  first_place = layout.pack(Reference { volume: first.0, page: first.1, line: first.2 })
  second_place = layout.pack(Reference { volume: second.0, page: second.1, line: second.2 })
  expect (first_place < second_place) == (first < second)
}
