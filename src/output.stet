// Fills the loads on several cores, and writes them out.
import cores
import io
import tasks
import ./concordance { Concordance }
import ./draft { Draft }

// The output is opened before `prepare` is called, so that a mistake in its name doesn't waste a
// long run.
pub fn save_or_print<E>(out: Path?, prepare: fn() -> Concordance fails E | io.Error) {
  // A draft only takes its name once its writing has succeeded, and a sync has succeeded since.
  claim before Draft.publish(_) {
    save returned _ and after save(_) returned _ { io.File.sync returned _ }
  }

  claim if succeeds { save never failed and io.File.sync never failed }

  path = out else return print(prepare())
  if Draft.open(path) is some(draft) { return draft.save(hidden => save(prepare(), hidden)) }

  io.save_or_print(path, write => prepare().write(write))
}

locked port Progress = Loads { begin_next, finish, finished }

type Loads { count: Size, begun: Size = 0, finished_count: Size = 0 }

const load_finished = tasks.Notify.new()

fn Loads.begin_next(edit self) -> Size? {
  if @begun == @count { return none }
  @begun += 1
  @begun - 1
}

fn Loads.finish(edit self) {
  @finished_count += 1
  load_finished.wake_all()
}

fn Loads.finished(self) -> Size { @finished_count }

// Returns false if the run is canceled first.
fn wait_for_loads(count: Size) -> Bool {
  load_finished.wait_until(forever, () => Progress.finished() >= count)
}

// Takes loads that no other core has, until there are none left. `write` gets each piece of a
// load's text, with the load's index and the piece's offset in the concordance.
fn write_loads(concordance: Concordance, write: fn(Size, Size, [u8]) fails io.Error) {
  claim Concordance.new_memory.calls.size <= 1
  claim if succeeds { Concordance.write_load never failed }

  var memory = concordance.new_memory()
  while Progress.begin_next() is some(load) {
    concordance.write_load(load, edit memory, (at, text) => write(load, at, text))
    Progress.finish()
  }
}

// A stream is written in order, so a core fills its load and then waits for its turn.
fn print(concordance: Concordance) {
  claim if succeeds { write_loads.calls.size <= concordance.budget.cores }

  with Progress = Loads { count: concordance.load_count() } {
    cores.each(min(concordance.budget.cores, concordance.load_count()), _ => {
      write_loads(concordance, (load, _, text) => {
        if not wait_for_loads(load) { fail io.Error { path: "standard output", reason: :canceled } }
        io.write_stdout(text)
      })
    })
  }
}

// The counts fix where each load goes in a file, so no core waits for another. One more thread
// syncs what has been written, so the disk works all along, and little is left for the last sync.
// It waits for about `sync_bytes` more to be written each time.
fn save(concordance: Concordance, file: io.File, sync_bytes: Size = 8 << 20) {
  claim if succeeds { write_loads.calls.size <= concordance.budget.cores }

  load_count = concordance.load_count()
  size = concordance.start_of(load_count)
  writers = min(concordance.budget.cores, load_count)
  is_large = size > 2 * sync_bytes
  if is_large { reserve(file, size) }
  with Progress = Loads { count: load_count } {
    cores.each(writers + Int(is_large), core => {
      // A disk may report a lost write only once, so the core that's told has to fail.
      claim if succeeds {
        io.File.write_at never failed and Disk.sync never returned :failed(_)
      }

      if core == writers { return sync_behind(concordance, file, sync_bytes) }
      write_loads(concordance, (_, at, text) => {
        if not tasks.yield_now() { fail file.error(:canceled) }
        file.write_at(at, text)
      })

      // Freeing a large scratch file takes a while, so the cores do that during the last sync.
      if wait_for_loads(load_count) { concordance.free_scratch(core, writers) }
    })
  }
}

// Writes are quicker once their space has been allocated. A disk that can't do that is still
// written.
fn reserve(file: io.File, size: Size) {
  if Disk.reserve(file.handle, 0, size) is :failed(:full) { fail file.error(:full) }
}

fn sync_behind(concordance: Concordance, file: io.File, sync_bytes: Size) {
  var synced: Size = 0
  for count in 1..=concordance.load_count() {
    if count < concordance.load_count() and concordance.start_of(count) < synced + sync_bytes {
      continue
    }

    if not wait_for_loads(count) { fail file.error(:canceled) }
    synced = concordance.start_of(Progress.finished())
    if Disk.sync(file.handle, false) is :failed(reason) { fail file.error(reason) }
  }
}
