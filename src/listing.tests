// Lists the same entry several times over, and compares that with plain formatting.
fn expect_plain_text(headword: Str, reference: Reference, count: Size, entries: Size) {
  extent = lists.Extent {
    heading: heading_size(headword, count),
    list: count * reference_size(reference),
  }

  layout = Layout.fitting(reference) else panic("it fits")
  var memory = Lists(entries * extent.size())
  memory.lay_out(List.filled(entries, extent))
  for _ in 0..count {
    for list in reverse 0..entries {
      put_reference(edit memory, list, layout, layout.pack(reference))
    }
  }

  memory.finish((_, edit heading) => write_heading(edit heading, headword, count))
  references = " {reference.volume}.{reference.page}.{reference.line}".repeat(count)
  expect memory.whole_text().utf8_lossy() == "{headword} ({count}):{references}\n".repeat(entries)
}

test "any reference is written in plain decimal" (volume: u8, page: u16, line: u32) {
  expect_plain_text("love", Reference { volume, page, line }, 2, 2)
}

test "numbers of every size are written in full" {
  line = 10.pow(each(0..=16)) + each(-1, 0, 1)
  expect_plain_text("love", Reference { volume: 1, page: 1, line }, 1, 1)
}

test "a headword may be of any size" {
  headword = "a".repeat(each(1, 2, 65_537))
  expect_plain_text(headword, Reference { volume: 12, page: 3, line: 1 << 55 }, 3, 2)
}

// Fills two lists in turn, with exactly the bytes that were counted, and returns one reference.
fn printed(label: pages.Label, style: Style, number: Size, line: Size) -> Text {
  var map = PageMap(2)
  map.volumes[1] = pages.Volume(label)
  map.volumes[1].change(7, pages.Changes { numbering: (style, number) })
  reference = Reference { volume: 2, page: 7, line }
  extent = lists.Extent { heading: 6, list: printed_size(map, reference) }
  var memory = Lists(2 * extent.size()), hint: Size = 0
  memory.lay_out([extent, extent])
  for list in reverse 0..2 { put_printed(edit memory, list, map, reference, edit hint) }
  memory.finish((_, edit heading) => heading.fill('-'))
  expect memory.held(0) == memory.held(1)
  memory.held(0).utf8_lossy()
}

test "a printed reference fills its bytes, whatever the size of each part" {
  label = "Supplement12".first_bytes(each(1..=12))
  for line in [Size(1), 9999, 10_000, 1 << 55] {
    for number in [Size(1), 9999, 10_000, 1_000_000_000] {
      expect printed(label, :arabic, number, line) == " {label}.{number}.{line}"
    }

    for number in [Size(1), 38, 88, 388, 1888, 3888, 3999] {
      expect printed(label, :roman, number, line) == " {label}.{roman.spell(number)}.{line}"
    }
  }
}
