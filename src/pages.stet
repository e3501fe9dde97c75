// What the editor's map says of each page: its label and number in print, and its head and foot.
// Volumes and pages count from 1, as they were named and as they are in the file.
import ./lists { Snippet }

pub type Label = Text where 1 <= it.size <= 12

pub type Style = arabic | roman | skipped

// The pages from `first_page` up to the next section's, which are numbered on from `first_number`.
pub data Section { first_page: Size, style: Style, first_number: Size, head: Size, foot: Size }

const usual = Section { first_page: 1, style: :arabic, first_number: 1, head: 0, foot: 0 }

pub inline fn Section.number_of(self, page: Size) -> Size { @first_number + page - @first_page }

// What one line of the map changes. A skipped page's number means nothing.
pub data Changes { numbering: (Style, Size)? = none, head: Size? = none, foot: Size? = none }

pub type Volume {
  pub readonly label: Label,
  pub readonly short_label: Snippet?,  // a space and the label, if they fit
  pub readonly sections: List<Section>,
}
  claim if @short_label is some(snippet) { snippet.text() == " " + @label.bytes }
  claim @sections.size >= 1 and @sections[0].first_page == 1
  claim every later in 0..@sections.size {
    every earlier in 0..later { @sections[earlier].first_page <= @sections[later].first_page }
  }

pub fn Volume.new(take label: Label) -> Volume {
  claim result.label == label and result.last_changed() == 0
  claim every page: Int {
    result.numbering_at(page) == (:arabic, page)
      and result.section_at(page).head == 0
      and result.section_at(page).foot == 0
  }

  short_label = if label.size < 7 { some(Snippet(concat([" ", label]))) } else { none }
  Volume { label, short_label, sections: [usual] }
}

// Returns the last page that the map has a line for, or 0.
pub fn Volume.last_changed(self) -> Size {
  if @sections.size == 1 { 0 } else { @sections[@sections.size - 1].first_page }
}

// Each setting holds from this page until it's changed.
pub fn Volume.change(edit self, page: Size, changes: Changes) {
  require page > @last_changed()
  claim @label == old @label and @last_changed() == page
  claim every earlier in 1..page { @section_at(earlier) == (old self).section_at(earlier) }
  claim every later: Int {
    if later >= page {
      (now, was) = (@section_at(later), (old self).section_at(later))
      now.head == (changes.head else was.head)
        and now.foot == (changes.foot else was.foot)
        and @numbering_at(later) == match changes.numbering {
          some((style, number)) => (style, number + later - page)
          none => (old self).numbering_at(later)
        }
    }
  }

  before = @sections[@sections.size - 1]
  (style, first_number) = changes.numbering else (before.style, before.number_of(page))
  @sections.push(Section {
    first_page: page,
    style,
    first_number,
    head: changes.head else before.head,
    foot: changes.foot else before.foot,
  })
}

// The last section that begins at or before a page.
pub spec fn Volume.section_at(self, page: Int) -> Section {
  @sections[@sections.find_last_where(section => section.first_page <= page) else 0]
}

// A page's style and number in print.
pub spec fn Volume.numbering_at(self, page: Int) -> (Style, Int) {
  section = @section_at(page)
  (section.style, section.first_number + page - section.first_page)
}

pub inline fn Volume.section_of(self, page: Size) -> Section {
  require page >= 1
  claim result == @section_at(page)

  @sections[@search(page)]
}

// Does as `section_of` does, but is quick for pages that come in order, even if the map has a line
// for each. It looks on from the index in `hint`, and leaves the section's there for the next time.
pub inline fn Volume.section_near(self, page: Size, edit hint: Size) -> Section {
  require page >= 1
  claim result == @section_at(page)

  if hint >= @sections.size or @sections[hint].first_page > page { hint = 0 }
  var steps = 0
  while hint + 1 < @sections.size and @sections[hint + 1].first_page <= page {
    hint = if steps < 16 { hint + 1 } else { @search(page) }
    steps += 1
  }

  @sections[hint]
}

fn Volume.search(self, page: Size) -> Size {
  @sections.partition_point(section => section.first_page <= page) - 1
}

// It has every volume that was named.
pub data PageMap { volumes: List<Volume> }

pub fn PageMap.new(volume_count: Size) -> PageMap {
  PageMap { volumes: List.filled_by(volume_count, index => Volume("{index + 1}")) }
}

pub inline fn PageMap.volume(self, number: Size) -> read Volume { @volumes[number - 1] }
