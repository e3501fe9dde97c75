// Refuses a map that would leave a page without a reference of its own.
import ./pages { Label, PageMap, Style, Volume }
import ./roman

pub type Clash = same_number(Label, Text) | past_last_numeral(volume: Size, page: Size)

Clash is Shown {
  fn text(self) -> Text {
    match self {
      :same_number(label, number) => "two pages would both be {label}.{number}"
      :past_last_numeral(volume, page) =>
        "page {page} of volume {volume} would pass {roman.spell(roman.largest)}"
    }
  }
}

// A section's pages in print, which have the numbers `first..=last`.
data Span { label: Label, style: Style, first: Size, last: Size }

// `last_pages` has the page of each volume's last word, or 0. The pages after it don't count.
pub fn check(map: PageMap, last_pages: [Size]) {
  require last_pages.size == map.volumes.size

  var spans = List<Span>()
  for index, volume in map.volumes { add_spans(volume, index + 1, last_pages[index], edit spans) }
  spans.sort_by(span => (span.label[..], Int(span.style), span.first))
  for index in 1..spans.size {
    (earlier, later) = (spans[index - 1], spans[index])
    if earlier.label == later.label
        and earlier.style == later.style
        and later.first <= earlier.last {
      number = if later.style is :roman { roman.spell(later.first) } else { "{later.first}" }
      fail Clash.same_number(later.label, number)
    }
  }
}

fn add_spans(volume: Volume, number: Size, last_page: Size, edit spans: List<Span>) {
  for index, section in volume.sections {
    last =
      min(last_page, volume.sections.get(index + 1).map(next => next.first_page - 1) else last_page)
    if section.style is :skipped or last < section.first_page { continue }
    if section.style is :roman and section.number_of(last) > roman.largest {
      fail Clash.past_last_numeral(
        number,
        section.first_page + roman.largest + 1 - section.first_number,
      )
    }

    spans.push(Span {
      label: volume.label,
      style: section.style,
      first: section.first_number,
      last: section.number_of(last),
    })
  }
}
