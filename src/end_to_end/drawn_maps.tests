// Compares the tool with a plain concordance, on drawn editions that have drawn maps.
import server/scenarios
import ../main { with_cores, with_tool }
import ../roman
import ./helpers/editions { SeveralCores, SmallMemory, Word, alphabetical, sample_table }
import ./helpers/harness { run_on }

type Few = Int where 0 <= it <= 2
type Numbering = keep | skip | arabic(Few) | roman(Few) | near_last_roman(Few)

// What the map says at one page. A book has one for each of its first pages.
data PageLine { numbering: Numbering, head: Few?, foot: Few? }

// A page is a list of lines, and a line of words. A line with none has a row of stars.
data Book { pages: List<List<List<Word>>>, label: Few?, lines: List<PageLine> }
type Books = List<Book> where 1 <= it.size <= 3

const labels = ["2", "IIa", "Supplement12"]

// Returns whether the number is roman, and its value.
fn first_number(numbering: Numbering) -> (Bool, Int)? {
  match numbering {
    :arabic(step) => (false, 1 + 4 * step)
    :roman(step) => (true, 1 + 3 * step)
    :near_last_roman(step) => (true, 3999 - 5 * step)
    :keep | :skip => none
  }
}

fn number_text(is_roman: Bool, number: Int) -> Text {
  if is_roman { roman.spell(number) } else { "{number}" }
}

fn map_of(books: [Book]) -> Text {
  var map = ""
  for index, book in reverse books {
    map.add("volume {index + 1}{book.label.map(label => " as {labels[label]}") else ""}\n")
    for page, line in book.lines {
      var settings = if line.numbering is :skip { " skip" } else { "" }
      if line.foot is some(foot) { settings.add(" foot {foot}") }
      if first_number(line.numbering) is some((is_roman, number)) {
        settings.add(" as {number_text(is_roman, number)}")
      }

      if line.head is some(head) { settings.add(" head {head}") }
      if not settings.is_empty() { map.add("page {page + 1}{settings}\n") }
    }
  }

  map
}

// Returns each word on a counted line with its reference, or none if the map has to be refused.
fn plain_occurrences(books: [Book]) -> List<(Word, Text)>? {
  var found = List<(Word, Text)>(), names = List<Text>()
  for index, book in books {
    label = book.label.map(chosen => "{labels[chosen]}") else "{index + 1}"
    last = book.pages.find_last_where(page => page.any(line => not line.is_empty())) else continue
    var numbering: (Bool, Int)? = (false, 1), head = 0, foot = 0
    for page in 0..=last {
      if book.lines.get(page) is some(line) {
        if line.numbering is not :keep { numbering = first_number(line.numbering) }
        (head, foot) = (line.head else head, line.foot else foot)
      }

      (is_roman, number) = numbering else continue
      numbering = (is_roman, number + 1)
      name = "{label}.{number_text(is_roman, number)}"
      if names.has(name) or (is_roman and number > 3999) { return none }
      names.push(name)
      lines = book.pages[page].filter(line => not line.is_empty())
      for line in head..lines.size - foot {
        for word in lines[line] { found.push((word, "{name}.{line - head + 1}")) }
      }
    }
  }

  found
}

// Returns the exit code and the concordance.
fn plain_result(books: [Book]) -> (Int, Text) {
  occurrences = plain_occurrences(books) else return (1, "")
  var output = ""
  for headword in alphabetical {
    references = occurrences.filter(((word, _)) => word.headword == headword).map(pair => pair.1)
    if not references.is_empty() {
      output.add("{headword} ({references.size}): {references.join(" ")}\n")
    }
  }

  (0, output)
}

fn line_text(line: [Word]) -> Text {
  if line.is_empty() { "* * *" } else { line.map(word => word.form).join(" ") }
}

fn real_result(books: [Book], memory: Int) -> (Int, Text) {
  volumes = books.map(book => book.pages.map(page => page.map(line_text).join("\n")).join("\u{c}"))
  result = run_on(volumes, "-m {memory}", sample_table, "the", map_of(books))
  (result.exit_code, result.stdout)
}

test "with a map, the concordance matches a plain one" (books: Books, memory: SmallMemory)
    with scenarios {
  with_tool(() => { expect real_result(books, memory) == plain_result(books) })
}

// The books are repeated without their labels, so that a core has several, and few of them clash.
test "with a map, on several cores, in any order, the concordance matches a plain one" (
  drawn: Books,
  memory_each: SmallMemory,
  core_count: SeveralCores,
) with scenarios {
  unlabelled = drawn.map(book => Book { ..book, label: none })
  books = unlabelled + unlabelled + drawn
  expected = plain_result(books)
  simulate(only: [], () => with_cores(core_count, () => {
    expect real_result(books, core_count * memory_each) == expected
  }))
}
