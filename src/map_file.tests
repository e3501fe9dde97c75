import ./editors_file { BadLine }

// Returns a page's style, number, head and foot.
fn PageMap.settings(self, volume: Size, page: Size) -> (Style, Size, Size, Size) {
  section = @volume(volume).section_of(page)
  (section.style, section.number_of(page), section.head, section.foot)
}

test "each setting holds from its page until it's changed" {
  map = parse(
    "volume 2 as IIa\npage 2 skip\npage 4 foot 1\npage 5 as v\npage 7 head 2\n"
      + "page 25 foot 0 as 1 head 1",
    2,
  )
  expect map.settings(2, 1) == (:arabic, 1, 0, 0)
  expect [2, 3, 4].all(page => map.settings(2, Size(page)).0 is :skipped)
  expect map.settings(2, 5) == (:roman, 5, 0, 1)
  expect map.settings(2, 6) == (:roman, 6, 0, 1)
  expect map.settings(2, 24) == (:roman, 24, 2, 1)
  expect map.settings(2, 26) == (:arabic, 2, 1, 0)
  expect map.settings(1, 26) == (:arabic, 26, 0, 0)
}

test "volumes come in any order, and one without a label has its number" {
  map = parse("volume 4 as as\npage 9 head 1\nvolume 1 as Supplement12\npage 1 as 3\nvolume 2", 4)
  expect map.volumes.map(volume => "{volume.label}") == ["Supplement12", "2", "3", "as"]
  expect map.settings(1, 9) == (:arabic, 11, 0, 0)
}

test "comments, blank lines, spacing and invisible joiners are read as in the table" {
  written = "\u{2060}\u{feff}# The map\r\n\n \u{ad}\n\tvol\u{ad}ume  1 as I\u{200d}I#x\r\npage 1\u{ad}0 skip "
  expect parse(written, 1) == parse("volume 1 as II\npage 10 skip", 1)
}

test "numbers may have nine digits, and count on past them" {
  map = parse("volume 1\npage 999999999 as 999999999 head 999999999 foot 999999999", 1)
  expect map.settings(1, 1_000_000_000) == (:arabic, 1_000_000_000, 999_999_999, 999_999_999)
}

// Tries each of the lines as a map's fourth.
fn expect_refused(mistake: Mistake, lines: [Str]) {
  for line in lines {
    expect parse("volume 1\n# a comment\npage 3 as 1\n{line}\nnonsense", 2) fails BadLine {
      number: 4,
      fault: :mistake(found),
    } and found == mistake
  }
}

test "a bad volume is refused, with its line" {
  expect_refused(:unknown_line, [
    "volume", "volume 2 as", "volume 2 II", "volume 2 as A B", "Volume 2",
  ])
  expect_refused(:bad_number, [
    "volume 0", "volume 02", "volume ii", "volume +2", "volume 1000000000",
  ])
  expect_refused(:bad_label, ["volume 2 as Supplement123", "volume 2 as I.a", "volume 2 as É"])
  expect_refused(:unnamed_volume, ["volume 3", "volume 999999999 as A"])
  expect_refused(:repeated_volume, ["volume 1", "volume 1 as A"])
}

test "a bad page is refused, with its line" {
  expect_refused(:unknown_line, ["page", "as 4"])
  expect_refused(:bad_number, [
    "page 0 skip",
    "page 04 skip",
    "page iv skip",
    "page 1000000000 skip",
  ])
  expect_refused(:page_out_of_order, ["page 3 skip", "page 2 skip"])
  expect parse("\npage 1 skip", 1) fails BadLine { number: 2, fault: :mistake(:no_volume) }
  expect parse("volume 1\npage 1 skip\npage 1 skip", 1) fails BadLine {
    number: 3,
    fault: :mistake(:page_out_of_order),
  }
}

test "a bad setting is refused, with its line" {
  expect_refused(:unknown_setting, [
    "page 4",
    "page 4 skip 1",
    "page 4 Skip",
    "page 4 skip, head 1",
  ])
  expect_refused(:repeated_setting, ["page 4 skip skip", "page 4 head 0 foot 1 head 0"])
  expect_refused(:as_with_skip, ["page 4 as 1 skip", "page 4 skip head 1 as i"])
  for value in ["", "0", "01", "-1", "iiii", "IV", "mmmm", "1000000000", "skip"] {
    expect_refused(:bad_page_number, ["page 4 as {value}"])
  }

  for value in ["", "00", "01", "-1", "i", "1000000000"] {
    expect_refused(:bad_line_count, ["page 4 head {value}", "page 4 foot {value}"])
  }
}

test "a map that isn't UTF-8 is refused, even in a comment" {
  expect parse(concat(["volume 1\n# ", [u8(0xe9)]]), 1) fails BadLine {
    number: 2,
    fault: :in_text(:not_utf8),
  }
}
