// Checks the calls that change a file or its name.
import hsm { Error, FileSystem, Reason, TapeCopy }
import ../helpers { day, pattern }
import ./copies { by_segment, copies_in, end_in_file, sole_copies, total_size }
import ./world { World }

pub fn check_write(edit world: World, path: Str, offset: Size, size: Size) {
  now = day(world.today)
  written = pattern(world.today, size)
  var bytes = copy world.files[path].bytes
  start = min(offset, bytes.size)
  bytes.grow_to(offset + size, 0)
  for i, byte in written { bytes[offset + i] = byte }
  world.change(path, start, offset + size, bytes, (edit fs) => fs.write(path, offset, written, now))
}

pub fn check_resize(edit world: World, path: Str, size: Size) {
  now = day(world.today)
  var bytes = copy world.files[path].bytes
  (start, end) = (min(bytes.size, size), max(bytes.size, size))
  bytes.grow_to(size, 0)
  bytes.truncate(size)
  world.change(path, start, end, bytes, (edit fs) => fs.resize(path, size, now))
}

pub fn check_remove(edit world: World, path: Str) {
  was = copy world.fs
  world.fs.remove(path)
  _ = world.files.swap_remove(path)
  world.expect_newly_stale(was, copies_in(was, path), _ => :deleted)
  expect world.fs.activity() == was.activity()
}

pub fn check_rename(edit world: World, from: Str, to: Str) {
  was = copy world.fs
  world.fs.rename(from, to)
  file = world.files.swap_remove(from) else panic("the model has each file")
  world.files[to] = file
  expect copies_in(world.fs, to) == copies_in(was, from)
  expect world.fs.activity() == was.activity()
}

// Makes a call that changes a range of a file and leaves it with these bytes, unless it has to be
// refused. The model is then left as it was, so the audit would notice a change that was half made.
fn World.change(
  edit self,
  path: Str,
  start: Int,
  end: Int,
  take bytes: List<u8>,
  call: fn(edit FileSystem) fails Error,
) {
  was = copy @fs
  outdated = copies_in(was, path).filter(
    entry => start < end and start < @segment_end(entry.label.offset) and entry.label.offset < end
  )
  sole = sole_copies(was, path)
  left_on_tape = sole.filter(entry => not outdated.has(entry))
  recalled = by_segment(
    sole.filter(
      entry => outdated.has(entry) and (entry.label.offset < start or end < end_in_file(entry))
    )
  )
  needed = @rounded_up(bytes.size) - @blocks_of(left_on_tape) - was.info(path).disk_bytes
  refusals: List<Reason> = if needed > was.free_bytes() {
    [:disk_full(needed)]
  } else if recalled.first_where(copies => @are_flawed(copies)) is some(lost) {
    lost.map(entry => Reason.damaged(entry.tape))
  } else {
    []
  }

  // Recalling one segment can change which tapes are mounted for the next.
  var tried = List<TapeCopy>(), midway = copy was
  for copies in recalled {
    tried.append(@tried(midway, copies))
    _ = midway.read(path, copies[0].label.offset, 1, day(0)) catch _ { break }
  }

  call(edit @fs) catch error {
    expect error.path == path and refusals.has(error.reason)
    found = @expect_damage_found(was, recalled, tried, false)
    expect copies_in(@fs, path) == copies_in(was, path).filter(entry => not found.has(entry))
    @expect_newly_stale(was, found, _ => :damaged)
    expect @fs.free_bytes() <= was.free_bytes()
    return
  }

  expect refusals.is_empty() and sole_copies(@fs, path) == left_on_tape
  expect copies_in(@fs, path) == copies_in(was, path).filter(entry => not outdated.has(entry))
  expect @activity_since(was).bytes_read == total_size(tried)
  found = @expect_damage_found(was, recalled, tried, true)
  @expect_newly_stale(was, outdated, entry => if found.has(entry) {
    :damaged
  } else if entry.label.offset < bytes.size {
    :changed
  } else {
    :deleted
  })

  @files[path].bytes = bytes
  @files[path].last_used = @today
}
