// Works out the reference of each line in a stretch of text, a page at a time.
import ./places { Break, Reference }

// The ends of the lines in a stretch of text. They're numbered from 0, and some end a page too.
pub data Breaks { count: Size = 0, page_ends: List<Size> = [] }

pub fn Breaks.are_in_order(self) -> Bool {
  every i, page_end in @page_ends {
    page_end < @count and (i == 0 or @page_ends[i - 1] < page_end)
  }
}

// The volume, page and line that come after the first `passed` breaks.
pub spec fn Breaks.line_after(self, passed: Int, start: Reference) -> (Int, Int, Int) {
  if passed <= 0 { return start.numbers() }
  (volume, page, line) = @line_after(passed - 1, start)
  ends_page = any page_end in @page_ends { page_end == passed - 1 }
  if ends_page { (volume, page + 1, 1) } else { (volume, page, line + 1) }
}

// Returns the number of the stretch's lines that come before one of its pages, which count from 0.
pub inline fn Breaks.lines_before(self, page: Int) -> Int {
  if page <= 0 {
    0
  } else if page <= @page_ends.size {
    @page_ends[page - 1] + 1
  } else {
    @count + 1
  }
}

// Returns the first line and the number of lines that the stretch has of one of its pages.
pub inline fn Breaks.page(self, page: Size, start: Reference) -> (Reference, Size) {
  proved require @are_in_order() and page <= @page_ends.size
  claim result.1 == @lines_before(page + 1) - @lines_before(page) and result.1 >= 1
  claim every line in 0..result.1 {
    @line_after(@lines_before(page) + line, start)
      == (result.0.volume, result.0.page, result.0.line + line)
  }

  proof pages_count_up(self, start, page)
  first = if page == 0 { start } else { Reference { ..start, page: start.page + page, line: 1 } }
  (first, @lines_before(page + 1) - @lines_before(page))
}

// Returns the reference of the stretch's last line, given that of its first.
pub inline fn Breaks.last_line(self, start: Reference) -> Reference {
  proved require @are_in_order()
  claim result.numbers() == @line_after(@count, start)

  (first, lines) = @page(@page_ends.size, start)
  Reference { ..first, line: first.line + lines - 1 }
}

// Returns the reference of each of the stretch's lines, given that of its first.
pub fn Breaks.references(self, start: Reference) -> List<Reference> {
  require @are_in_order()
  claim result.size == @count + 1
  claim every passed, reference in result { reference.numbers() == @line_after(passed, start) }

  var references = List<Reference>()
  references.reserve(@count + 1)
  for page in 0..@page_ends.size + 1 {
    invariant references.size == @lines_before(page)

    (first, count) = @page(page, start)
    for line in 0..count {
      references.push(Reference { ..first, line: first.line + line })
    }
  }

  references
}

// As `line_after`, but a line that isn't kept adds nothing to the next one's number.
pub spec fn Breaks.kept_line_after(
  self,
  passed: Int,
  start: Reference,
  is_kept: [Bool],
) -> (Int, Int, Int) {
  if passed <= 0 { return start.numbers() }
  (volume, page, line) = @kept_line_after(passed - 1, start, is_kept)
  ends_page = any page_end in @page_ends { page_end == passed - 1 }
  if ends_page { return (volume, page + 1, 1) }
  (volume, page, if is_kept.get(passed - 1) == true { line + 1 } else { line })
}

// Returns the breaks that the stretch would have if only some of its lines were counted. Each of
// those gets a line feed of its own, even before a page end. `moved` gets each line's new index.
pub fn Breaks.keeping(self, is_kept: [Bool], edit moved: List<u32>) -> Breaks {
  require @are_in_order(), is_kept.size == @count + 1
  claim result.are_in_order() and moved.size == @count + 1 and moved[@count] == result.count
  claim every start: Reference {
    every passed, index in moved {
      result.line_after(index, start) == @kept_line_after(passed, start, is_kept)
    }
  }

  var kept = Breaks {}
  moved.clear()
  for passed in 0..@count {
    invariant kept.are_in_order() and moved.size == passed
    invariant kept.page_ends.size <= @page_ends.size
      and every i, page_end in @page_ends { (page_end < passed) == (i < kept.page_ends.size) }
    invariant every start: Reference {
      kept.line_after(kept.count, start) == @kept_line_after(passed, start, is_kept)
    }

    invariant every start: Reference {
      every earlier, index in moved {
        index <= kept.count
          and kept.line_after(index, start) == @kept_line_after(earlier, start, is_kept)
      }
    }

    moved.push(u32(kept.count))
    ends_page = @page_ends.get(kept.page_ends.size) == passed
    if is_kept[passed] { kept.push(:line) }
    if ends_page { kept.push(:page) }
  }

  moved.push(u32(kept.count))
  kept
}

pub inline fn Breaks.push(edit self, kind: Break) {
  proved require @are_in_order()
  claim @are_in_order() and @count == old @count + 1
  claim @page_ends.size == old @page_ends.size + Int(kind is :page)
  claim every start: Reference {
    every passed in 0..@count {
      @line_after(passed, start) == (old self).line_after(passed, start)
    }
  }

  claim every start: Reference {
    (volume, page, line) = (old self).line_after(old @count, start)
    @line_after(@count, start)
      == if kind is :page { (volume, page + 1, 1) } else { (volume, page, line + 1) }
  }

  if kind is :page { @page_ends.push(@count) }
  @count += 1
}

proof fn pages_count_up(breaks: Breaks, start: Reference, page: Int) {
  require breaks.are_in_order(), 0 <= page <= breaks.page_ends.size
  claim breaks.line_after(breaks.lines_before(page), start)
    == (start.volume, start.page + page, if page == 0 { start.line } else { 1 })

  if page > 0 {
    pages_count_up(breaks, start, page - 1)
    lines_count_up(breaks, start, page - 1, breaks.page_ends[page - 1])
  }
}

// Between two page ends, only the line changes.
proof fn lines_count_up(breaks: Breaks, start: Reference, page: Int, last: Int) {
  require breaks.are_in_order(), 0 <= page <= breaks.page_ends.size
  require last < breaks.lines_before(page + 1)

  spec first = breaks.lines_before(page)
  claim every passed in first..=last {
    (volume, page_number, line) = breaks.line_after(first, start)
    breaks.line_after(passed, start) == (volume, page_number, line + passed - first)
  }

  if first < last { lines_count_up(breaks, start, page, last - 1) }
}
