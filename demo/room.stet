// How README.md advises making room for a write. Copy it into your own program.
import hsm { FileSystem, Policy }

// Fails with :disk_full if migration can't make room. A good headroom is 5% of the disk.
pub fn write_making_room(
  edit fs: FileSystem,
  path: Str,
  offset: Size,
  bytes: [u8],
  headroom: Size,
  min_idle: Duration,
  now: Moment,
) {
  var was_full = false
  loop {
    fs.write(path, offset, bytes, now) catch error {
      :disk_full(needed) = error.reason else fail error
      if fs.migrate(Policy { free_target: needed, min_idle }, now).shortfall > 0 { fail error }
      was_full = true
      continue
    }

    break
  }

  // This is for the writes to come, so it doesn't matter if it falls short.
  if was_full {
    _ = fs.migrate(Policy { free_target: headroom, min_idle }, now)
  }
}
