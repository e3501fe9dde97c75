// Saves a file all or nothing, by the same steps as `io.save`. But this lets several cores write
// the file while another syncs it.
import io
import system { OpenFile }

// A hidden file beside the one that it will replace.
pub type Draft { folder: OpenFile, pub readonly file: io.File }

// Returns none unless `out` is an ordinary file, or a free name, that can be replaced. The caller
// then uses `io.save_or_print`, which knows about links and pipes, and reports any mistake.
pub fn Draft.open(out: Path) -> Draft? {
  if is_among_devices(out.display()) or out.display().ends_with("/") { return none }
  stat = io.stat_no_follow(out) catch _ { return none }
  if stat is some(old_file) and old_file.kind is not :file { return none }
  name = try out.name()
  :ok(folder) = Disk.open_to_change(:path(out)) else return none
  :ok(handle) = Disk.draft(folder, name.bytes, :writable, none) else return none
  Draft { folder, file: io.File.of(handle, out.display()) }
}

fn is_among_devices(path: Str) -> Bool {
  path.starts_with("/dev/") and not path.starts_with("/dev/shm/")
}

// Has `fill` write the draft, and then gives it its name. If anything fails, the draft is removed.
pub fn Draft.save<E>(self, fill: fn(io.File) fails E | io.Error) {
  claim before Draft.publish(_) { io.File.sync returned _ }

  {
    fill(@file)
    @file.sync()
    @publish()
  } catch failure {
    _ = Disk.unlink(@file.handle)
    fail failure
  }

  // Some disks can't sync a folder, and there the name lasts only as the disk makes it.
  if Disk.sync(@folder, true) is :failed(reason) and reason is not :invalid | :unsupported {
    fail @file.error(:other)
  }
}

fn Draft.publish(self) {
  match Disk.publish(@file.handle, false, false) {
    :done => {}
    :failed(reason) => fail @file.error(reason)
    :canceled => fail @file.error(:canceled)
    :timed_out | :malformed => fail @file.error(:other)
  }
}
