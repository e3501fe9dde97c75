import sim
import tasks

type ListNumber = Int where 0 <= it < 4

type SnippetSize = Int where 1 <= it <= 7

test "each list gets its own text in order, in one load after another" (
  loads: List<List<(ListNumber, u8, SnippetSize)>>,
) {
  var lists = Lists(7 * (4 + (loads.map(load => load.size).max() else 0)))
  for load in loads {
    var expected = List.filled(4, List<u8>())
    for (list, byte, size) in load { expected[list].grow_by(size, byte) }
    lists.lay_out(expected.map(wanted => Extent { heading: 6, list: wanted.size }))
    for (list, byte, size) in load { lists.put(list, Snippet(List.filled(size, byte))) }
    lists.finish((list, edit heading) => heading.copy_from("list {list}"))
    expect lists.whole_text()
      == List.filled_by(4, list => concat(["list {list}", expected[list], "\n"])).flatten()
  }
}

// Returns the size of the text of a list that was counted as having two occurrences.
fn size_after(occurrences: Int) -> Int {
  tasks.isolated(() => {
    var lists = Lists(20)
    lists.lay_out([Extent { heading: 6, list: 2 }, Extent { heading: 6, list: 0 }])
    for _ in 0..occurrences { lists.put(0, Snippet("a")) }
    lists.finish((_, edit heading) => heading.fill(' '))
    lists.held(0).size
  })
}

test "a list that doesn't exactly fill its space stops the program" {
  expect size_after(2) == 2
  sim.allow_panics(1)
  expect size_after(each(1, 3)) fails tasks.StopReport { .. }
}
