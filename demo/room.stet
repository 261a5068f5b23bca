// How README.md advises making room for a write. Copy it into your own program.
import hsm { FileSystem, Policy }

// Fails with :disk_full if migration can't make room.
pub fn write_making_room(
  edit fs: FileSystem,
  path: Str,
  offset: Size,
  bytes: [u8],
  min_idle: Duration,
  now: Moment,
) {
  loop {
    fs.write(path, offset, bytes, now) catch error {
      :disk_full(needed) = error.reason else fail error
      if fs.migrate(Policy { free_target: needed, min_idle }, now).shortfall > 0 { fail error }
      continue
    }

    return
  }
}
