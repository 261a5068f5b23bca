// Checks the whole file system against the model.
import hsm { TapeCopy }
import ../helpers { day, places }
import ./copies { by_segment, copies_in, on_tape, sole_copies, stale_in, total_size, unmarked }
import ./world { World }

// What has to be true after every step.
pub fn check_everything(world: World) {
  var disk_bytes = 0, current = List<TapeCopy>()
  for path, file in world.files {
    info = world.fs.info(path)
    expect info.size == file.bytes.size and info.last_used == day(file.last_used)
    expect min(world.rounded_up(info.size), world.config.header_size)
      <= info.disk_bytes
      <= world.rounded_up(info.size)
    expect world.fs.header(path) == file.bytes.first_items(world.config.header_size)
    world.expect_contents(path)

    // A segment's copies are on different tapes, and only damage leaves it with some but not all.
    listed = places(world.fs, path)
    expect listed.is_sorted() and Set.of(listed).size == listed.size
    for copies in by_segment(copies_in(world.fs, path)) {
      expect copies.size == world.config.copies or (copies.size == 1 and not world.flaws.is_empty())
    }

    disk_bytes += info.disk_bytes
    current.append(copies_in(world.fs, path))
  }

  expect world.fs.files_at_risk()
    == world.files.keys().filter(path => world.is_at_risk(path)).sorted()
  for entry in world.files.keys().flat_map(path => world.fs.copies_of(path))
      + world.fs.stale_copies() {
    was_read = world.found_damaged.has(TapeCopy { ..unmarked(entry), staleness: none })
    expect entry.is_found_damaged == (was_read or entry.staleness == :damaged)
  }

  expect disk_bytes + world.fs.free_bytes() == world.config.disk_size
  expect world.fs.tapes().count(usage => usage.is_mounted) <= world.config.drive_count
  world.expect_tapes_accounted_for(current)
}

// Reads each segment of a file, in a copy of the file system, so that the model's stubs stay stubs.
fn World.expect_contents(self, path: Str) {
  var fs = copy @fs
  bytes = @files[path].bytes
  sole = sole_copies(@fs, path)
  expect fs.info(path).disk_bytes == @rounded_up(bytes.size) - @blocks_of(sole)
  for start in @segment_starts(path) {
    size = @segment_end(start) - start
    copies = sole.filter(entry => entry.label.offset == start)
    if not copies.is_empty() and @are_flawed(copies) {
      expect fs.read(path, start, size, day(0)) fails error
        and copies.any(entry => error.reason == :damaged(entry.tape))
    } else {
      expect fs.read(path, start, size, day(0)) == bytes[start..].first_items(size)
    }
  }
}

fn World.is_at_risk(self, path: Str) -> Bool {
  by_segment(sole_copies(@fs, path))
    .any(copies => copies.count(entry => not @found_damaged.has(entry)) < @config.copies)
}

// Every byte of every tape is in one file's current copy or in one stale copy, and never in both.
fn World.expect_tapes_accounted_for(self, current: [TapeCopy]) {
  stale = stale_in(@fs)
  expect stale.all(entry => entry.staleness != :damaged or @is_flawed(entry))
  expect current.all(entry => entry.staleness is none)
  for usage in @fs.tapes() {
    var end = 0
    for entry in on_tape(current + stale, usage.tape).sorted_by(entry => entry.position) {
      expect entry.position == end
      end += entry.size
    }

    expect end == usage.used_bytes and end <= @config.tape_size
    expect usage.stale_bytes == total_size(on_tape(stale, usage.tape))
  }
}
