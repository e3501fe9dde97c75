import ./map_file

// Returns the message, or "" if the map is accepted.
fn refusal(map: Str, last_pages: [Size]) -> Text {
  check(map_file.parse(map, last_pages.size), last_pages) catch Clash(clash) { return "{clash}" }
  ""
}

test "two pages can't have one label and number, even in different files" {
  split = "volume 1 as II\npage 1 as 5\nvolume 2 as II\npage 1 as 7"
  expect refusal(split, [3, 1]) == "two pages would both be II.7"
  expect refusal("volume 1\npage 5 as 4", [5]) == "two pages would both be 1.4"
  expect refusal("volume 1\npage 1 as iii\npage 9 as i", [11]) == "two pages would both be 1.iii"
  expect refusal("volume 1 as 2", [1, 1]) == "two pages would both be 2.1"
}

test "pages differ if their labels or their numerals do" {
  expect refusal("volume 1 as IIa\nvolume 2 as IIA\nvolume 3 as 04", [9, 9, 9, 9]) == ""
  expect refusal("volume 1\npage 1 as i\npage 9 as 1", [20]) == ""
}

test "skipped pages don't count, and nor do those after a volume's last word" {
  expect refusal("volume 1\npage 1 skip\npage 5 as 1", [9]) == ""
  expect refusal("volume 1\npage 5 as 1", [4]) == ""
  expect refusal("volume 1 as A\nvolume 2 as A", [0, 9]) == ""
}

test "a roman page can't pass mmmcmxcix" {
  map = "volume 2\npage 3 as mmmcmxcviii\n"
  expect refusal(map, [9, 4]) == ""
  expect refusal(map + each("page 5 skip", "page 5 as 5"), [9, 9]) == ""
  expect refusal(map + each("", "page 5 head 1", "page 6 head 1"), [9, 9])
    == "page 5 of volume 2 would pass mmmcmxcix"
}

type Small = Int where 0 <= it <= 9

// the pages since the last, less one, and the number, less one
type Numbering = (Small, Style, Small)

test "a map is refused just if listing all of its pages gives one twice" (
  volumes: List<(Bool, List<Numbering>, Small)>,
) {
  var map = PageMap(0), names = List<Text>()
  for (is_first_label, numberings, last_page) in volumes {
    var volume = Volume(if is_first_label { "A" } else { "B" }), starts = Map<Int, (Style, Int)>()
    for (gap, style, number) in numberings {
      page = volume.last_changed() + gap + 1
      volume.change(page, pages.Changes { numbering: (style, number + 1) })
      starts[page] = (style, number + 1)
    }

    var style = Style.arabic, number = 0
    for page in 1..=last_page {
      (style, number) = starts.get(page) else (style, number + 1)
      if style is :arabic { names.push("{volume.label}.{number}") }
      if style is :roman { names.push("{volume.label}.{roman.spell(number)}") }
    }

    map.volumes.push(volume)
  }

  check(map, volumes.map(volume => Size(volume.2))) catch clash {
    expect clash is :same_number(label, number)
      and names.count(name => name == "{label}.{number}") > 1
    return
  }

  expect Set.of(names).size == names.size
}
