import sim
import tasks

type ListNumber = Int where 0 <= it < 4

test "each list gets its own places in order, in one load after another" (
  loads: List<List<(ListNumber, Place)>>,
) {
  var lists = Lists(loads.map(load => load.size).max() else 0)
  for load in loads {
    expected = List.filled_by(4, list => load.filter(item => item.0 == list).map(item => item.1))
    lists.lay_out(expected.map(wanted => wanted.size))
    for (list, place) in load { lists.put(list, place) }
    for list, wanted in expected { expect lists.finished(list) == wanted }
  }
}

// Returns the size of a list that was counted as having two occurrences.
fn size_after(occurrences: Int) -> Int {
  tasks.isolated(() => {
    var lists = Lists(4)
    lists.lay_out([2, 2])
    for _ in 0..occurrences { lists.put(0, 7) }
    lists.finished(0).size
  })
}

test "a list that doesn't exactly fill its space stops the program" {
  expect size_after(2) == 2
  sim.allow_panics(1)
  expect size_after(each(1, 3)) fails tasks.StopReport { .. }
}
