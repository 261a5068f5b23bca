// Checks which files a migration takes and copies, where the copies go, and what that mounts.
import hsm { FileSystem, Migration, Policy, TapeCopy }
import ../helpers { blank_tapes, day, room_on, tapes_in }
import ./copies { by_segment, copies_in, sole_copies, stale_in, total_size, unmounted }
import ./world { World }

pub fn check_migrate(edit world: World, free_target: Size, idle_days: Int) {
  was = copy world.fs
  cold = world.files.keys().filter(path => world.today - world.files[path].last_used >= idle_days)
  ranked = cold
    .filter(path => not world.is_stub(was, path))
    .sorted_by(
      path => (
        -world.files[path].bytes.size * (world.today - world.files[path].last_used),
        world.files[path].serial,
      )
    )
  report = world.fs.migrate(Policy { free_target, min_idle: 24h * idle_days }, day(world.today))
  taken = ranked.first_items(report.migrated.size + report.unfinished.size)
  world.expect_rank_order(was, ranked, taken, free_target, report)

  // A file is only unfinished when the tapes are full, apart from the spares.
  expect report.unfinished.is_empty()
    or world.usable_room(world.fs).count(room => room >= world.largest_copy()) < world.config.copies
  world.expect_spares_kept(was)

  released = world.expect_released(was, taken)
  world.expect_companions(was, cold, taken, report)

  // The rest depends on how much room there is, which nobody can know of a damaged tape.
  if not world.flaws.is_empty() { return }
  world.expect_companions_get_slack(was, cold, taken, report)
  world.expect_folder_rejoins(was)
  for path in report.unfinished { world.expect_no_wasted_tape(was, path) }
  if report.unfinished.is_empty() { world.expect_few_mounts(was, released) }
}

// The files that were taken are the first of the ranking, and each was needed when its turn came.
fn World.expect_rank_order(
  self,
  was: FileSystem,
  ranked: [Text],
  taken: [Text],
  free_target: Size,
  report: Migration,
) {
  expect report.migrated == taken.filter(path => @is_stub(@fs, path))
  expect report.unfinished == taken.filter(path => not @is_stub(@fs, path))
  var free = was.free_bytes()
  for path in taken {
    expect free < free_target
    free += was.info(path).disk_bytes - @fs.info(path).disk_bytes
  }

  expect @fs.free_bytes() == free and report.shortfall == max(free_target - free, 0)
  expect free >= free_target or taken == ranked
}

// Checks which segments left the disk, and returns their copies.
fn World.expect_released(self, was: FileSystem, taken: [Text]) -> List<TapeCopy> {
  var released = List<TapeCopy>()
  for path in @files.keys() {
    sole = sole_copies(was, path)
    released.append(sole_copies(@fs, path).filter(entry => not sole.has(entry)))
    if taken.has(path) {
      // Every segment that found room for all its copies has left the disk, apart from the header.
      expect sole_copies(@fs, path)
        == by_segment(copies_in(@fs, path))
          .filter(copies => copies[0].label.offset > 0)
          .filter(copies => copies.size == @config.copies or sole.has(copies[0]))
          .flat_map(copies => copies)
    } else {
      expect @fs.info(path) == was.info(path)
        and copies_in(@fs, path).size >= copies_in(was, path).size
    }
  }

  // No segment is released with a damaged copy, however damaged the tapes are.
  expect released.all(entry => not @is_flawed(entry))
  released
}

// Tape that goes to an unfinished file has to free some of its blocks. The one exception is a
// header that took the very room that the next segment would have had.
fn World.expect_no_wasted_tape(self, was: FileSystem, path: Str) {
  copies = @new_copies(was, path)
  if copies.is_empty() or copies.any(entry => sole_copies(@fs, path).has(entry)) { return }
  copied = copies_in(@fs, path).map(entry => entry.label.offset)
  next = @segment_starts(path).first_where(start => not copied.has(start))
    else panic("an unfinished file has a segment with no copy")
  next_size = min(@segment_end(next), @files[path].bytes.size) - next
  expect copies.size == @config.copies and by_segment(copies).size == 1
  expect copies.any(entry => entry.position + next_size <= @config.tape_size)
}

// Only the cold files of the taken files' folders are copied, and the report lists the companions.
fn World.expect_companions(self, was: FileSystem, cold: [Text], taken: [Text], report: Migration) {
  copied = @copied_files(was)
  for path in copied {
    expect cold.has(path) and taken.any(other => folder_of(other) == folder_of(path))
    expect @new_copies(was, path).all(entry => entry.label.path == path and not @is_flawed(entry))
  }

  expect report.companions.sorted()
    == copied.filter(path => not taken.has(path) and @uncopied_bytes(@fs, path) == 0).sorted()
}

// Companions take no tape that a chosen file needs.
fn World.expect_companions_get_slack(
  self,
  was: FileSystem,
  cold: [Text],
  taken: [Text],
  report: Migration,
) {
  expect report.unfinished.is_empty() or @copied_files(was).all(path => taken.has(path))

  // With tape to spare, no companion is left out.
  rooms = @usable_room(was).map(bytes => max(bytes - @largest_copy(), 0)).sorted().reversed()
  sure_room = if @config.copies == 1 {
    rooms.sum()
  } else {
    max(rooms.get(1) else 0, rooms[min(1, rooms.size)..].sum() / 2)
  }

  if sure_room >= cold.sum(path => @uncopied_bytes(was, path)) {
    for path in cold {
      if taken.any(
        other => folder_of(other) == folder_of(path) and @uncopied_bytes(was, other) > 0
      ) {
        expect @uncopied_bytes(@fs, path) == 0
      }
    }
  }
}

// If one folder has the tapes to itself, its copies join its files wherever they all fit.
fn World.expect_folder_rejoins(self, was: FileSystem) {
  copied = @copied_files(was)
  [folder] = Set.of(copied.map(path => copy folder_of(path))).keys() else return
  files = @files.keys().filter(path => folder_of(path) == folder)
  homes = tapes_in(files.flat_map(path => copies_in(was, path)))
  size = copied.sum(path => @uncopied_bytes(was, path))
  rejoining = min(homes.count(tape => room_on(was, tape) >= size), @config.copies)
  for path in copied {
    expect by_segment(@new_copies(was, path))
      .all(copies => copies.count(entry => homes.has(entry.tape)) >= rejoining)
  }
}

// Checks the cost of a migration that met no damage, and had room for all that it chose.
fn World.expect_few_mounts(self, was: FileSystem, released: [TapeCopy]) {
  // Writing can cost a mount each time that a file starts or goes on to another tape.
  runs = @files.keys().sum(path => @new_copies(was, path).chunks_by(entry => entry.tape).size)
  if runs == 0 { @expect_one_pass(was, released) }

  tapes = tapes_in(released)
  spent = @activity_since(was)
  expect spent.mounts <= runs + tapes.size
  if @tapes_rejoined(was) is some(rejoined) {
    expect spent.mounts <= unmounted(was, rejoined) + tapes.size
  }

  // Two copies are always written tape by tape.
  if @config.copies == 2 {
    written = tapes_in(@files.keys().flat_map(path => @new_copies(was, path)))
    expect spent.mounts <= unmounted(was, written) + tapes.size
  }

  expect spent.rewinds <= min(tapes.size, @config.drive_count)
  expect spent.bytes_read == total_size(released)
  expect stale_in(@fs) == stale_in(was)
}

// The tapes that were written to, if each folder's new copies all went to one that it had files on.
fn World.tapes_rejoined(self, was: FileSystem) -> Set<Size>? {
  var rejoined = Set<Size>()
  for _, files in @files.keys().group_by(path => copy folder_of(path)) {
    copies = files.flat_map(path => @new_copies(was, path))
    first = copies.first() else continue
    had_files = files.any(path => copies_in(was, path).any(entry => entry.tape == first.tape))
    if not had_files or copies.any(entry => entry.tape != first.tape) { return none }
    rejoined.add(first.tape)
  }

  rejoined
}

fn World.copied_files(self, was: FileSystem) -> List<Text> {
  @files.keys().filter(path => not @new_copies(was, path).is_empty())
}

// How much of a file is on the disk and lacks a copy.
fn World.uncopied_bytes(self, fs: FileSystem, path: Str) -> Int {
  fs.info(path).size
    - by_segment(copies_in(fs, path))
      .filter(copies => copies.size == @config.copies or sole_copies(fs, path).has(copies[0]))
      .sum(copies => copies[0].size)
}

// What's left of each tape that migration may use, which is those that are begun and the blank ones
// beyond the spares.
fn World.usable_room(self, fs: FileSystem) -> List<Int> {
  begun = fs.tapes().filter(usage => usage.used_bytes > 0)
  begun.map(usage => room_on(fs, usage.tape))
    + List.filled(max(blank_tapes(fs) - @spare_tapes(), 0), Int(@config.tape_size))
}

fn World.is_stub(self, fs: FileSystem, path: Str) -> Bool {
  fs.info(path).disk_bytes <= @config.header_size
}

fn folder_of(path: Str) -> Str { path[..path.find_last('/') else 0] }
