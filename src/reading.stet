// Reads the edition's files, so that one that's saved over meanwhile isn't taken for a single text.
import io

// A file that changes is read again. `io.read` would take one that has grown to have been appended
// to.
pub fn whole(path: Path) -> List<u8> { io.open(path).read_all() }

// Fails with `changed` if the file is written while `read` has it. That comes before any failure of
// `read`'s own, since a mixture of two good texts may be a bad one.
pub fn in_pieces<E>(path: Path, read: fn(edit io.Reader) fails E | io.Error) {
  file = io.open(path)
  opened = file.stat()
  var reader = file.reader()
  read(edit reader) catch failure {
    check_unchanged(file, opened)
    fail failure
  }

  check_unchanged(file, opened)
}

// It asks the open file and not its name, so one that's replaced by renaming hasn't changed.
fn check_unchanged(file: io.File, opened: io.Stat) {
  if opened.kind is not :file { return }
  now = file.stat()
  if now.size != opened.size or now.modified != opened.modified { fail file.error(:changed) }
}
