// Compares the tool with a plain concordance, on drawn editions.
import server/scenarios { CommandResult, read_file, run_command }
import ../main { with_cores, with_tool }
import ./helpers/editions { Edition, SeveralCores, SmallMemory, plain_concordance, write_edition }

type Order = List<u8> where 5 <= it.size <= 16

test "a drawn edition's concordance matches a plain one" (edition: Edition, memory: SmallMemory)
    with scenarios {
  with_tool(() => {
    expect run_command("{write_edition(edition)} -m {memory}")
      == CommandResult { stdout: plain_concordance(edition) }
  })
}

// The drawn volumes are repeated, so that a core has several runs, with other cores' between them.
test "on several cores, in any order, the concordance matches a plain one" (
  volumes: Edition,
  order: Order,
  memory_each: SmallMemory,
  core_count: SeveralCores,
  is_saved: Bool,
) with scenarios {
  edition = order.map(index => volumes[Int(index) % volumes.size])
  expected = plain_concordance(edition)
  simulate(only: [], () => with_cores(core_count, () => {
    arguments = "{write_edition(edition)} -m {core_count * memory_each}"
    if is_saved {
      expect run_command("{arguments} -o out") == CommandResult {}
      expect read_file("out") == expected
    } else {
      expect run_command(arguments) == CommandResult { stdout: expected }
    }
  }))
}
