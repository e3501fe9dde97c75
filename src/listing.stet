// The concordance's text, which has a line such as "love (2): 1.4.17 3.120.2" for each headword.
import ./lists { Lists, Snippet }
import ./places { Layout, Place, Reference }

pub const longest_reference = 3 * " {1 << 56}".size

pub inline fn digits(number: Size) -> Size { u64(number | 1).ilog10() + 1 }

pub inline fn reference_size(reference: Reference) -> Size {
  3 + digits(reference.volume) + digits(reference.page) + digits(reference.line)
}

pub fn heading_size(headword: [u8], count: Size) -> Size {
  headword.size + " ():".size + digits(count)
}

pub fn write_heading(edit heading: [u8], headword: [u8], count: Size) {
  require heading.size == heading_size(headword, count)

  heading[..headword.size].copy_from(headword)
  heading[headword.size..].copy_from(" ({count}):")
}

// Numbers are written four digits at a time, from tables.
const group_limit = 10_000
const after_space: List<Snippet> = List.filled_by(group_limit, number => Snippet(" {number}"))
const after_dot: List<Snippet> = List.filled_by(group_limit, number => Snippet(".{number}"))
const padded: List<Snippet> = List.filled_by(group_limit, number => Snippet(number.zero_pad(4)))

pub inline fn put_reference(edit lists: Lists, list: Size, layout: Layout, place: Place) {
  (volume, page, line) = layout.fields(place)
  if volume < group_limit and page < group_limit and line < group_limit {
    lists.put_three(list, after_space[Int(volume)], after_dot[Int(page)], after_dot[Int(line)])
  } else {
    put_long_reference(edit lists, list, layout.unpack(place))
  }
}

fn put_long_reference(edit lists: Lists, list: Size, reference: Reference) {
  put_number(edit lists, list, after_space, reference.volume)
  put_number(edit lists, list, after_dot, reference.page)
  put_number(edit lists, list, after_dot, reference.line)
}

fn put_number(edit lists: Lists, list: Size, first_groups: [Snippet], number: Size) {
  if number < group_limit { return lists.put(list, first_groups[number]) }
  put_number(edit lists, list, first_groups, number / group_limit)
  lists.put(list, padded[number % group_limit])
}
