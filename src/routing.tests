import ./places { Reference }

test "a record takes no more bytes than the edition needs" {
  layout = Layout.fitting(Reference { volume: 300, page: 801, line: 41 }) else panic("it fits")
  expect Format.widest(layout) == Format { record_bytes: 5, place_bits: 25, list_bits: 15 }
}

test "a route can number any number of loads" {
  layout = Layout.fitting(Reference { volume: 1, page: 1, line: 32 }) else panic("it fits")
  count = each(65_535, 65_536)
  (loads, _, format) = divide(List.filled(count, Size(9)), 8, layout)
  routes = Routes.of([vocabulary.no_headword, Headword(count - 1)], loads, format)
  expect routes.at(0) == (count, 0) and routes.at(1) == (count - 1, 0)
}
