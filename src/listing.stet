// The concordance's text, which has a line such as "love (2): 1.4.17 3.120.2" for each headword.
import ./lists { Lists, Snippet }
import ./pages { PageMap, Style }
import ./places { Layout, Place, Reference }
import ./roman

pub const longest_reference = 3 * " {1 << 56}".size

pub spec fn reference_text(volume: Int, page: Int, line: Int) -> [u8] {
  " " + signed_decimal(volume) + "." + signed_decimal(page) + "." + signed_decimal(line)
}

// A reference as the editor's map has it, given the volume's place and the file's own page.
pub spec fn printed_text(map: PageMap, volume: Int, page: Int, line: Int) -> [u8] {
  if not 1 <= volume <= map.volumes.size { return [] }
  (style, number) = map.volumes[volume - 1].numbering_at(page)
  labelled_text(map.volumes[volume - 1].label, style, number, line)
}

spec fn labelled_text(label: [u8], style: Style, number: Int, line: Int) -> [u8] {
  page_text = if style is :roman { roman.numeral_text(number) } else { signed_decimal(number) }
  " " + label + "." + page_text + "." + signed_decimal(line)
}

pub spec fn heading_text(headword: [u8], count: Int) -> [u8] {
  headword + " (" + signed_decimal(count) + "):"
}

pub inline fn digits(number: Size) -> Size {
  claim result == signed_decimal(number).size

  count = u64(number | 1).ilog10() + 1
  prove 1 <= count <= 17
  prove 10.power(count - 1) <= number | 1 < 10.power(count)
  proof has_digits(number, count)
  count
}

pub inline fn next_with_more_digits(number: Size) -> Int {
  claim result > number
  claim every other in number..result { signed_decimal(other).size == signed_decimal(number).size }

  count = digits(number)
  proof digits_bound(number)
  10.pow(count)
}

pub inline fn reference_size(reference: Reference) -> Size {
  claim result == reference_text(reference.volume, reference.page, reference.line).size
  claim result <= longest_reference

  3 + digits(reference.volume) + digits(reference.page) + digits(reference.line)
}

// A page past the last numeral has none. If it has a word, the map is refused after the counting.
pub inline fn printed_size(map: PageMap, reference: Reference) -> Size {
  claim result == printed_text(map, reference.volume, reference.page, reference.line).size
  claim result <= longest_reference

  volume = map.volume(reference.volume)
  section = volume.section_of(reference.page)
  number = section.number_of(reference.page)
  page_size = match section.style {
    :roman => if number <= roman.largest { roman.numeral(number).size } else { 0 }
    :arabic | :skipped => digits(number)
  }

  3 + volume.label.size + page_size + digits(reference.line)
}

pub fn heading_size(headword: [u8], count: Size) -> Size {
  claim result == heading_text(headword, count).size

  headword.size + " ():".size + digits(count)
}

pub fn write_heading(edit heading: [u8], headword: [u8], count: Size) {
  require heading.size == heading_size(headword, count)
  claim heading == heading_text(headword, count)

  heading[..headword.size].copy_from(headword)
  heading[headword.size..].copy_from(" ({count}):")
}

// Numbers are written four digits at a time, from tables.
const group_limit = 10_000

// The text of each number in a group, after a prefix, and with zeros to make it `width` digits.
type Groups { prefix: Text, width: Size, snippets: List<Snippet> }
  claim @snippets.size == group_limit
  claim every number, snippet in @snippets {
    snippet.text() == @prefix + zero_padded(number, @width)
  }

fn Groups.new(prefix: Str, width: Size) -> Groups {
  snippets = List.filled_by(group_limit, number => Snippet(prefix + number.zero_pad(width)))
  Groups { prefix, width, snippets }
}

const after_space = Groups(" ", 1)
const after_dot = Groups(".", 1)
const padded = Groups("", 4)

pub spec fn place_text(layout: Layout, place: Place) -> [u8] {
  (volume, page, line) = layout.fields(place)
  reference_text(volume, page, line)
}

pub inline fn put_reference(edit lists: Lists, list: Size, layout: Layout, place: Place) {
  claim lists.extends(old lists, list, place_text(layout, place))

  (volume, page, line) = layout.fields(place)
  if volume < group_limit and page < group_limit and line < group_limit {
    lists.put_three(
      list,
      after_space.snippets[Int(volume)],
      after_dot.snippets[Int(page)],
      after_dot.snippets[Int(line)],
    )
  } else {
    put_long_reference(edit lists, list, layout.unpack(place))
  }
}

// `hint` is kept from one call to the next, for `Volume.section_near`.
pub inline fn put_printed(
  edit lists: Lists,
  list: Size,
  map: PageMap,
  reference: Reference,
  edit hint: Size,
) {
  claim lists.extends(
    old lists,
    list,
    printed_text(map, reference.volume, reference.page, reference.line),
  )

  volume = map.volume(reference.volume)
  section = volume.section_near(reference.page, edit hint)
  (number, line) = (section.number_of(reference.page), reference.line)
  if volume.short_label is some(label)
      and section.style is :arabic
      and number < group_limit
      and line < group_limit {
    lists.put_three(list, label, after_dot.snippets[number], after_dot.snippets[line])
  } else {
    put_long_printed(edit lists, list, volume.label, section.style, number, line)
  }
}

fn put_long_printed(
  edit lists: Lists,
  list: Size,
  label: Str,
  style: Style,
  number: Size,
  line: Size,
) {
  claim lists.extends(old lists, list, labelled_text(label, style, number, line))

  lists.put_text(list, " ")
  lists.put_text(list, label)
  match style {
    :arabic => put_number(edit lists, list, after_dot, number)
    :roman => {
      lists.put_text(list, ".")
      lists.put_text(list, roman.numeral(number))
    }
    :skipped => panic("a skipped page has no counted lines")
  }

  put_number(edit lists, list, after_dot, line)
}

// What's put for a reference's place is that reference, in the bytes that were counted for it.
pub proof fn reference_fills_its_bytes(layout: Layout, reference: Reference) {
  require layout.fits(reference)
  claim place_text(layout, layout.pack(reference))
    == reference_text(reference.volume, reference.page, reference.line)
  claim place_text(layout, layout.pack(reference)).size == reference_size(reference)
}

fn put_long_reference(edit lists: Lists, list: Size, reference: Reference) {
  claim lists.extends(
    old lists,
    list,
    reference_text(reference.volume, reference.page, reference.line),
  )

  put_number(edit lists, list, after_space, reference.volume)
  put_number(edit lists, list, after_dot, reference.page)
  put_number(edit lists, list, after_dot, reference.line)
}

fn put_number(edit lists: Lists, list: Size, first_groups: Groups, number: Size) {
  proved require first_groups.width == 1
  claim lists.extends(old lists, list, first_groups.prefix + signed_decimal(number))

  if number < group_limit { return lists.put(list, first_groups.snippets[number]) }
  proof last_group_is_padded(number)
  put_number(edit lists, list, first_groups, number / group_limit)
  lists.put(list, padded.snippets[number % group_limit])
}

proof fn last_group_is_padded(number: Int) {
  require number >= group_limit
  claim signed_decimal(number)
    == signed_decimal(number / group_limit) + zero_padded(number % group_limit, 4)
}

proof fn has_digits(number: Int, count: Int) {
  require count >= 1, 0 <= number < 10.power(count), count == 1 or 10.power(count - 1) <= number
  claim signed_decimal(number).size == count

  if count > 1 { has_digits(number / 10, count - 1) }
}

proof fn digits_bound(number: Int) {
  require number >= 0

  spec count = signed_decimal(number).size
  claim number < 10.power(count) and (count == 1 or 10.power(count - 1) <= number)

  if number >= 10 { digits_bound(number / 10) }
}
