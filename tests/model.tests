// Runs random work against a plain model, in which a file is just a list of bytes, and checks each
// of the rules in NOTES.md along the way. The disk and the tapes are small enough to fill up.
import hsm { Config, Error, FileSystem, Policy, Request, TapeCopy }
import random { Rng }
import ./helpers { day, pattern }

const paths: List<Text> = ["x/a", "x/b", "x/c", "y/d", "y/e", "f"]

data PlainFile { bytes: List<u8>, last_used: Int, serial: Int }

type World {
  fs: FileSystem,
  config: Config,
  files: Map<Text, PlainFile> = Map(),
  // Each is a tape and a position.
  flaws: Set<(Size, Size)> = Set(),
  today: Int = 0,
}

fn World.rounded_up(self, size: Int) -> Int { size.round_up(@config.block_size) }

// Where the segment that starts here would end, if it were full.
fn World.segment_end(self, start: Size) -> Size {
  start + if start == 0 { @config.header_size } else { @config.segment_size }
}

fn World.segment_starts(self, path: Str) -> List<Size> {
  var starts = List<Size>(), start: Size = 0
  while start < @files[path].bytes.size {
    starts.push(start)
    start = @segment_end(start)
  }

  starts
}

fn World.is_stub(self, fs: FileSystem, path: Str) -> Bool {
  fs.info(path).disk_bytes <= @config.header_size
}

fn World.is_flawed(self, entry: TapeCopy) -> Bool {
  @flaws.any(
    ((tape, at)) => tape == entry.tape and entry.position <= at < entry.position + entry.size
  )
}

fn World.copies_touched(self, path: Str, offset: Int, size: Int) -> List<TapeCopy> {
  @fs.copies_of(path).filter(
    entry => max(offset, entry.label.offset) < min(offset + size, entry.label.offset + entry.size)
  )
}

// The copies that should stay current when a range of a file changes.
fn World.copies_outside(self, path: Str, start: Int, end: Int) -> List<TapeCopy> {
  @fs.copies_of(path).filter(
    entry => start == end or @segment_end(entry.label.offset) <= start or end <= entry.label.offset
  )
}

// A refusal has to have a real cause. The model is left as it was, so a later check would notice a
// change that was half made.
fn World.expect_fair(self, error: Error) {
  expect match error.reason {
    :disk_full(needed) => needed > @fs.free_bytes()
    :damaged(tape) =>
      @fs.copies_of(error.path).any(entry => entry.tape == tape and @is_flawed(entry))
    else => false
  }
}

fn World.write(edit self, path: Str, offset: Size, size: Size) {
  bytes = pattern(@today, size)
  kept = @copies_outside(path, min(offset, @files[path].bytes.size), offset + size)
  @fs.write(path, offset, bytes, day(@today)) catch error {
    @expect_fair(error)
    return
  }

  expect @fs.copies_of(path) == kept
  edit file = @files[path]
  file.bytes.grow_to(offset + size, 0)
  for i, byte in bytes { file.bytes[offset + i] = byte }
  file.last_used = @today
}

fn World.resize(edit self, path: Str, size: Size) {
  old_size = @files[path].bytes.size
  kept = @copies_outside(path, min(old_size, size), max(old_size, size))
  @fs.resize(path, size, day(@today)) catch error {
    @expect_fair(error)
    return
  }

  expect @fs.copies_of(path) == kept
  edit file = @files[path]
  file.bytes.grow_to(size, 0)
  file.bytes.truncate(size)
  file.last_used = @today
}

fn World.read(edit self, requests: [Request]) {
  var touched = Set<(Size, Size, Size)>(), tapes = Set<Size>()
  for request in requests {
    @files[request.path].last_used = @today
    for entry in @copies_touched(request.path, request.offset, request.size) {
      if entry.label.offset == 0 { continue }
      touched.add((entry.tape, entry.position, entry.size))
      if not @fs.tapes()[entry.tape].is_mounted { tapes.add(entry.tape) }
    }
  }

  before = @fs.activity()
  results = @fs.read_many(requests, day(@today)) catch error {
    expect error.reason is :damaged(_)
    @expect_fair(error)
    return
  }

  for at, request in requests {
    bytes = @files[request.path].bytes
    expect results[at] == bytes[min(request.offset, bytes.size)..].first_items(request.size)
  }

  expect @fs.activity().mounts - before.mounts <= tapes.size
  expect @fs.activity().bytes_read - before.bytes_read <= touched.keys().sum(entry => entry.2)
}

fn World.migrate(edit self, free_target: Size, idle_days: Int) {
  was = copy @fs
  ranked = @files.keys()
    .filter(path => @today - @files[path].last_used >= idle_days and not @is_stub(was, path))
    .sorted_by(
      path => (-@files[path].bytes.size * (@today - @files[path].last_used), @files[path].serial)
    )
  report = @fs.migrate(Policy { free_target, min_idle: 24h * idle_days }, day(@today))

  // The files that were taken are the first of the ranking, and each was needed when its turn came.
  taken = ranked.first_items(report.migrated.size + report.unfinished.size)
  expect report.migrated == taken.filter(path => @is_stub(@fs, path))
  expect report.unfinished == taken.filter(path => not @is_stub(@fs, path))
  var free = was.free_bytes()
  for path in taken {
    expect free < free_target
    free += was.info(path).disk_bytes - @fs.info(path).disk_bytes
  }

  expect @fs.free_bytes() == free and report.shortfall == max(free_target - free, 0)
  expect free >= free_target or taken == ranked
  largest = max(@config.header_size, @config.segment_size)
  expect report.unfinished.is_empty()
    or @fs.tapes().all(usage => usage.used_bytes > @config.tape_size - largest)

  // Whatever could be read before can still be read, however damaged the tapes are.
  for path in taken {
    for offset in @segment_starts(path) {
      expect can_read(@fs, path, offset) == can_read(was, path, offset)
    }
  }
}

fn World.repack(edit self, tape: Size) {
  free = @fs.free_bytes()
  @fs.repack(tape) catch error {
    if error.reason is not :tapes_full { @expect_fair(error) }
    return
  }

  expect @fs.tapes()[tape].used_bytes == 0 and @fs.free_bytes() == free
}

fn can_read(take fs: FileSystem, path: Str, offset: Size) -> Bool {
  _ = fs.read(path, offset, 1, day(0)) catch Error { reason: :damaged(_), .. } { return false }
  true
}

// What has to be true after every step.
fn World.audit(self) {
  var disk_bytes = 0, current = List<TapeCopy>()
  for path, file in @files {
    info = @fs.info(path)
    expect info.size == file.bytes.size and info.last_used == day(file.last_used)
    expect min(@rounded_up(info.size), @config.header_size)
      <= info.disk_bytes
      <= @rounded_up(info.size)
    expect @fs.header(path) == file.bytes.first_items(@config.header_size)
    disk_bytes += info.disk_bytes
    current.append(@fs.copies_of(path))
  }

  expect disk_bytes + @fs.free_bytes() == @config.disk_size
  expect @fs.tapes().count(usage => usage.is_mounted) <= @config.drive_count

  // Every byte of every tape is in one file's current copy or in one stale copy, and never in both.
  stale = @fs.stale_copies()
  expect stale.all(entry => entry.staleness != :damaged or @is_flawed(entry))
  expect current.all(entry => entry.staleness is none)
  for usage in @fs.tapes() {
    var end = 0
    for entry in (current + stale)
        .filter(entry => entry.tape == usage.tape)
        .sorted_by(entry => entry.position) {
      expect entry.position == end
      end += entry.size
    }

    expect end == usage.used_bytes and end <= @config.tape_size
    expect usage.stale_bytes
      == stale.sum(entry => if entry.tape == usage.tape { entry.size } else { 0 })
  }
}

fn World.step(edit self, edit rng: Rng, serial: Int, has_faults: Bool) {
  path = paths[rng.below(paths.size)]
  if not @files.has(path) {
    @fs.create(path, day(@today))
    @files[path] = PlainFile { bytes: [], last_used: @today, serial }
  }

  match rng.below(17) {
    0..=3 => @write(path, rng.below(30), 1 + rng.below(24))
    4 => @resize(path, rng.below(50))
    5..=8 => {
      names = @files.keys()
      @read(List.filled_by(1 + rng.below(4), _ => Request {
        path: names[rng.below(names.size)],
        offset: rng.below(45),
        size: rng.below(20),
      }))
    }
    9..=12 => @migrate(@fs.free_bytes() + rng.below(60), rng.below(4))
    13 => {
      file = @files.swap_remove(path) else panic("it was made above")
      new_path = paths[rng.below(paths.size)]
      if new_path == path or @files.has(new_path) {
        @fs.remove(path)
      } else {
        @fs.rename(path, new_path)
        @files[new_path] = file
      }
    }
    14 => @repack(rng.below(@config.tape_count))
    else => if has_faults {
      flaw = (rng.below(@config.tape_count), rng.below(@config.tape_size))
      @fs.damage_tape(flaw.0, flaw.1)
      @flaws.add(flaw)
    }
  }

  @today += rng.below(3)
}

// A header may be smaller than a segment, the same size or larger, and a tape may hold only one.
fn random_config(edit rng: Rng) -> Config {
  block_size = rng.between(1, 5)
  header_size = block_size * rng.between(1, 20 / block_size)
  segment_size = block_size * rng.between(1, 12 / block_size)
  Config {
    disk_size: rng.between(60, 240).round_up(block_size),
    tape_count: rng.between(1, 12),
    tape_size: rng.between(max(header_size, segment_size), 120),
    drive_count: rng.between(1, 3),
    block_size,
    header_size,
    segment_size,
  }
}

test "the file system agrees with plain lists, and keeps every rule" (seed: u32, has_faults: Bool) {
  set_time_limit(120s)
  var rng = random.new(seed)
  config = random_config(edit rng)
  var world = World { fs: FileSystem.new(config), config }
  for folder in ["x", "y"] { world.fs.make_folders(folder) }
  for serial in 0..80 {
    world.step(edit rng, serial, has_faults)
    world.audit()
  }

  for path in world.files.keys() {
    for offset in 0..60 by config.block_size {
      world.read([Request { path, offset, size: config.block_size }])
    }
  }
}
