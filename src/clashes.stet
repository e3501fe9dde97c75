// Refuses a map that would leave a page without a reference of its own.
import ./pages { Label, PageMap, Style, Volume }
import ./roman

pub type Clash = same_number(Label, Text) | past_last_numeral(volume: Size, page: Size)

Clash is Shown {
  fn text(self) -> Text {
    match self {
      :same_number(label, number) => "two pages would both be {label}.{number}"
      :past_last_numeral(volume, page) =>
        "page {page} of volume {volume} would pass {roman.spell(roman.largest)}"
    }
  }
}

// Whether a page has to have a number of its own. `last_pages` has the page of each volume's last
// word, or 0, and a volume's index counts from 0.
spec fn needs_number(map: PageMap, last_pages: [Size], index: Int, page: Int) -> Bool {
  0 <= index < min(map.volumes.size, last_pages.size)
    and 1 <= page <= last_pages[index]
    and map.volumes[index].numbering_at(page).0 is not :skipped
}

pub fn check(map: PageMap, last_pages: [Size]) {
  require last_pages.size == map.volumes.size

  // No two pages get the same label and number.
  claim if succeeds {
    every index: Int, page: Int, other_index: Int, other_page: Int {
      if needs_number(map, last_pages, index, page)
          and needs_number(map, last_pages, other_index, other_page)
          and map.volumes[index].label == map.volumes[other_index].label
          and map.volumes[index].numbering_at(page)
            == map.volumes[other_index].numbering_at(other_page) {
        index == other_index and page == other_page
      }
    }
  }

  // Every roman page has a numeral.
  claim if succeeds {
    every index: Int, page: Int {
      if needs_number(map, last_pages, index, page) {
        (style, number) = map.volumes[index].numbering_at(page)
        style is not :roman or number <= 3999
      }
    }
  }

  var spans = List<Span>()
  for index, volume in map.volumes {
    invariant every span in spans { span.has_numerals() }
    invariant every done in 0..index {
      every page: Int {
        if needs_number(map, last_pages, done, page) {
          any span in spans { span.has(map.volumes[done], done, page) }
        }
      }
    }

    spans.append(spans_of(volume, index, last_pages[index]))
  }

  spans.sort_by(span => (span.label[..], Int(span.style), span.first))
  check_apart(spans)
}

// A section's pages, which have the numbers `first..=last` in print.
data Span {
  volume_index: Size,
  first_page: Size,
  label: Label,
  style: Style,
  first: Size,
  last: Size,
}

spec fn Span.has(self, volume: Volume, index: Int, page: Int) -> Bool {
  number = @first + page - @first_page
  @volume_index == index
    and @label == volume.label
    and volume.numbering_at(page) == (@style, number)
    and @first <= number <= @last
}

spec fn Span.has_numerals(self) -> Bool { @style is not :roman or @last <= 3999 }

fn spans_of(volume: Volume, index: Size, last_page: Size) -> List<Span> {
  claim if succeeds {
    every span in result { span.has_numerals() }
  }

  claim if succeeds {
    every page in 1..=last_page {
      volume.numbering_at(page).0 is :skipped
        or any span in result { span.has(volume, index, page) }
    }
  }

  var spans = List<Span>()
  for position, section in volume.sections {
    invariant every page in 1..=last_page {
      (position < volume.sections.size and page >= volume.sections[position].first_page)
        or volume.numbering_at(page).0 is :skipped
        or any span in spans { span.has(volume, index, page) }
    }

    next_page = volume.sections.get(position + 1)?.first_page else last_page + 1
    last = min(last_page, next_page - 1)
    if section.style is :skipped or last < section.first_page { continue }
    if section.style is :roman and section.number_of(last) > roman.largest {
      numerals_left = roman.largest + 1 - section.first_number
      fail Clash.past_last_numeral(index + 1, section.first_page + numerals_left)
    }

    spans.push(Span {
      volume_index: index,
      first_page: section.first_page,
      label: volume.label,
      style: section.style,
      first: section.first_number,
      last: section.number_of(last),
    })
  }

  spans
}

fn Span.is_numbered_like(self, other: Span) -> Bool {
  @label == other.label and @style == other.style
}

// They're sorted, so if any two overlap, then two neighbors do.
fn check_apart(spans: [Span]) {
  proved require every j in 0..spans.size {
    every i in 0..j {
      (spans[i].label[..], Int(spans[i].style), spans[i].first)
        <= (spans[j].label[..], Int(spans[j].style), spans[j].first)
    }
  }

  claim if succeeds { are_apart(spans) }

  for index in 1..spans.size {
    (earlier, later) = (spans[index - 1], spans[index])
    if earlier.is_numbered_like(later) and later.first <= earlier.last {
      number = if later.style is :roman { roman.spell(later.first) } else { "{later.first}" }
      fail Clash.same_number(later.label, number)
    }
  }
}

spec fn are_apart(spans: [Span]) -> Bool {
  every later in 0..spans.size {
    every earlier in 0..later {
      not spans[earlier].is_numbered_like(spans[later]) or spans[earlier].last < spans[later].first
    }
  }
}
