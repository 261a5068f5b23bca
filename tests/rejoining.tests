// The order in which migration writes folders that already have files on tape.
import hsm { Config, FileSystem }
import ./helpers {
  add_file, add_stubs, day, decimal, make_room, migrate_all, pattern, read_whole, tapes_of,
}

// Folder d(n) has a file of 100 bytes on tape n % 4. Each of those tapes begins with a filler,
// which has to be too large for the tape before it. Tape 3 is mounted.
fn spread_folders(config: Config, folder_count: Size, filler: Size) -> FileSystem {
  var fs = FileSystem.new(config)
  for tape in 0..4 {
    add_file(edit fs, "filler{tape}/a", filler, day(0))
    _ = make_room(edit fs, config.disk_size)
    for n in tape..folder_count by 4 { add_file(edit fs, "d{n}/first", 100, day(0)) }
    _ = make_room(edit fs, config.disk_size)
  }

  fs
}

// Adds a second file to each folder. They rank in the order of their folders.
fn add_seconds(edit fs: FileSystem, folder_count: Size) -> List<Text> {
  paths = List.filled_by(folder_count, n => "d{n}/second")
  for path in paths { add_file(edit fs, path, 100, day(0)) }
  paths
}

test "a thousand folders rejoin four tapes, with two mounts of each at most" {
  set_time_limit(120s)
  config = Config { ..decimal, disk_size: 1_000_000, tape_size: 200_000 }
  var fs = spread_folders(config, 1000, 110_000)
  expect fs.tapes().map(usage => usage.used_bytes) == [135_000, 135_000, 135_000, 135_000, 0]

  paths = add_seconds(edit fs, 1000)
  before = fs.activity()
  expect make_room(edit fs, config.disk_size).migrated == paths
  expect fs.activity().mounts - before.mounts <= 8
  for n, path in paths { expect tapes_of(fs, path) == [n % 4] }
}

test "the mounted tapes are written first, even if the files fill their tapes to the last byte" {
  drive_count = each(1..=4)
  var fs = spread_folders(Config { ..decimal, drive_count, tape_size: each(1000, 1100) }, 8, 600)
  paths = add_seconds(edit fs, 8)
  before = fs.activity()
  expect migrate_all(edit fs).migrated == paths
  expect fs.activity().mounts - before.mounts == 2 * (4 - drive_count)
  for n, path in paths { expect tapes_of(fs, path) == [n % 4] }
}

test "companions rejoin with their folders, and are reported in rank order" {
  var fs = spread_folders(Config { ..decimal, tape_size: 2000 }, 8, 1100)
  paths = add_seconds(edit fs, 8)
  companions = List.filled_by(8, n => "d{n}/about")
  for path in companions { add_file(edit fs, path, 10, day(0)) }
  before = fs.activity()
  report = migrate_all(edit fs)
  expect report.migrated == paths and report.companions == companions
  expect fs.activity().mounts - before.mounts == 6
  for n, path in companions { expect tapes_of(fs, path) == [n % 4] }
}

test "new folders are written last, and take no room from one that rejoins" {
  var fs = spread_folders(Config { ..decimal, tape_count: 6 }, 8, 600)
  add_file(edit fs, "new/a", 200, day(0))
  paths = add_seconds(edit fs, 8)
  before = fs.activity()
  expect migrate_all(edit fs).migrated == ["new/a"] + paths
  expect fs.activity().mounts - before.mounts == 8 and tapes_of(fs, "new/a") == [4]
  for n, path in paths { expect tapes_of(fs, path) == [n % 4] }
}

test "a folder takes its second tape when one that outranks it needs the first" {
  var fs = spread_folders(Config { ..decimal, tape_count: 6 }, 8, 700)
  fs.rename("d3/first", "d4/moved")

  // d4 is now on tapes 0 and 3, and each has room for one more file.
  for path in ["d0/second", "d4/second"] { add_file(edit fs, path, 100, day(0)) }
  _ = migrate_all(edit fs)
  expect tapes_of(fs, "d0/second") == [0] and tapes_of(fs, "d4/second") == [3]
}

test "two folders can't both count on the last room of the tape that they share" {
  var fs = FileSystem.new(decimal)
  for (path, size) in [("a/f", 450), ("b/f", 900), ("c/f", 450)] {
    add_file(edit fs, path, size, day(0))
    _ = migrate_all(edit fs)
  }

  // If c took its turn with tape 0's folders, it would spill into the room that b needs on tape 1.
  add_stubs(edit fs, ["a/g", "b/g", "c/g"])
  expect ["a/g", "b/g", "c/g"].map(path => tapes_of(fs, path)) == [[0], [1], [2]]
}

test "if there may not be room for all, tape goes by rank, and not to the folders that rejoin" {
  var fs = spread_folders(decimal, 8, 700)
  add_file(edit fs, "new/a", 100, day(0))
  paths = add_seconds(edit fs, 8)
  report = migrate_all(edit fs)
  expect report.migrated == ["new/a"] + paths[..3] and report.unfinished == paths[3..]
}

test "damage near the end of the tapes loses nothing, and the report says what it left" {
  var fs = spread_folders(Config { ..decimal, tape_size: each(1000, 1100) }, 8, 600)
  paths = add_seconds(edit fs, 8)
  for tape in 0..4 {
    for position in each(800, 850, 950)..fs.tape_size() { fs.damage_tape(tape, position) }
  }

  report = migrate_all(edit fs)
  expect report.migrated == paths.filter(path => fs.info(path).disk_bytes == 10)
  expect report.unfinished == paths.filter(path => fs.info(path).disk_bytes == 100)
  expect not report.unfinished.is_empty() and fs.tapes()[4].used_bytes == 0
  for path in paths { expect read_whole(edit fs, path) == pattern(100, 100) }
}

test "copies that have decayed are written again tape by tape too" {
  var fs = spread_folders(Config { ..decimal, tape_size: 2000 }, 8, 1100)
  paths = List.filled_by(8, n => "d{n}/first")
  for path in paths {
    _ = read_whole(edit fs, path)
    entry = fs.copies_of(path)[1]
    fs.damage_tape(entry.tape, entry.position)
  }

  // One pass finds the damage, one writes and one compares.
  before = fs.activity()
  expect migrate_all(edit fs).migrated.sorted() == paths
  expect fs.activity().mounts - before.mounts == 9
  for path in paths { expect read_whole(edit fs, path) == pattern(100, 100) }
}
