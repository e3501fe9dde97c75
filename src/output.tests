import file_changes
import sim
import system { FakeDisk, FakeStdout }
import ./counting { Rules }
import ./editorial { Editorial }
import ./sharing
import ./workload { Workload }

with Fs, Disk, FileInfo, FileControl = FakeDisk.new()

const volumes = ["b a c\nb", "d b\u{c}a", "e c b"]

const listed = """
  a (2): 1.1.1 2.2.1
  b (4): 1.1.1 1.1.2 2.1.1 3.1.1
  c (2): 1.1.1 3.1.1
  d (1): 2.1.1
  e (1): 3.1.1

  """

// Each volume has a core. There are four loads, and "b" is streamed.
fn prepared() -> Concordance {
  for index, volume in volumes { io.save("./volume{index}", volume) }
  paths = List<Path>.filled_by(volumes.size, index => "./volume{index}")
  shares = sharing.divide([1, 1, 1], 3)
  files = shares.map(_ => file_changes.create_unnamed("."))
  census = counting.count(Workload { volumes: paths, shares }, Rules {}, files, ".")
  Concordance.prepare(census, Editorial(), sharing.Budget(3 * 30, 3), files)
}

test "several cores save the same concordance, in whatever order they run" {
  simulate(only: [], () => save_or_print("out", prepared))
  expect io.read_text("out") == listed
}

test "with syncs between the writes, whatever fails, the file is the old one or the new one" {
  io.save("out", "old")
  concordance = prepared()
  draft = Draft.open("out") else panic("it's an ordinary file")
  is_saved = simulate(() => {
    draft.save(hidden => save(concordance, hidden, sync_bytes: 8)) catch _ { return false }
    true
  })

  Disk.restart(Sim.below(9))
  saved = io.read_text("out")
  expect saved == listed or (saved == "old" and not is_saved)
}

// A later write would fail too, but with :other, so the reason shows that the sync was heeded.
test "a sync between the writes that fails just once fails the save, and leaves the old file" {
  io.save("out", "old")
  concordance = prepared()
  draft = Draft.open("out") else panic("it's an ordinary file")
  reason = each(system.FsError.full, :invalid, :unsupported, :other)
  Disk.sync.answer_next(:failed(reason))
  expect draft.save(hidden => save(concordance, hidden, sync_bytes: 8)) fails io.Error {
    reason,
    ..,
  }

  expect io.read_text("out") == "old"
}

test "several cores print their loads in order" with Stdout, Console = FakeStdout.new() {
  simulate(only: [], () => save_or_print(none, prepared))
  expect Stdout.out == listed.bytes
}
