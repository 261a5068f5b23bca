import hsm { Config, FileSystem, Migration }
import ./helpers { add_file, day, free_more, make_room, small, small_system, tapes_of }

// These rank as run/sea, other/ice, run/air.
fn sample(config: Config = small) -> FileSystem {
  var fs = FileSystem.new(config)
  add_file(edit fs, "run/sea", 28, day(0))
  add_file(edit fs, "other/ice", 28, day(10))
  add_file(edit fs, "run/air", 28, day(20))
  add_file(edit fs, "run/about", 3, day(0))
  add_file(edit fs, "run/log", 12, day(99))
  fs
}

test "a file's cold companions are copied beside it, and keep their blocks" {
  var fs = sample()
  add_file(edit fs, "run/inner/x", 8, day(0))
  expect free_more(edit fs, 1)
    == Migration { migrated: ["run/sea"], companions: ["run/about", "run/air"] }
  expect ["about", "air", "sea"].map(name => fs.copies_of("run/{name}")[0].position) == [0, 3, 31]
  expect fs.info("run/air").disk_bytes == 28
  expect fs.copies_of(each("run/log", "run/inner/x", "other/ice")) == []
}

test "companions get tape, and are reported, in the rank order of the files that bring them" {
  // This leaves room for two companions, and the folders rank as c, b, a.
  var fs = FileSystem.new(Config { ..small, tape_count: 1, tape_size: 7 + 3 * 20 + 2 * 4 })
  for at, folder in ["a", "b", "c"] {
    add_file(edit fs, "{folder}/data", 20, day(2 - at))
    add_file(edit fs, "{folder}/about", 4, day(0))
  }

  expect make_room(edit fs, 200).companions == ["c/about", "b/about"]
}

test "a companion waits for its turn, and isn't copied twice" {
  var fs = sample()
  _ = free_more(edit fs, 1)
  expect free_more(edit fs, 1) == Migration { migrated: ["other/ice"] }
  written = fs.activity().bytes_written
  expect free_more(edit fs, 1) == Migration { migrated: ["run/air"] }
  expect fs.activity().bytes_written == written
}

test "a file that has its copy already brings no companions" {
  var fs = sample()
  _ = free_more(edit fs, 1)
  _ = fs.read("run/sea", 0, 28, day(0))
  add_file(edit fs, "run/late", 8, day(60))
  expect free_more(edit fs, 1) == Migration { migrated: ["run/sea"] }
}

test "a companion that damage leaves no room for isn't reported as copied" {
  var fs = FileSystem.new(Config { ..small, tape_count: 1 })
  add_file(edit fs, "run/a", 12, day(0))
  add_file(edit fs, "run/b", 12, day(1))
  for position in 16..100 { fs.damage_tape(0, position) }
  expect free_more(edit fs, 1) == Migration { migrated: ["run/a"] }
  expect fs.copies_of("run/b").size == 1
}

test "a folder stays on one tape, though another's file ranks between its own" {
  var fs = sample(Config { ..small, tape_size: 80 })
  expect make_room(edit fs, 200).migrated == ["run/sea", "other/ice", "run/air"]
  expect tapes_of(fs, "run/sea") == [0] and tapes_of(fs, "run/air") == [0]
  expect tapes_of(fs, "other/ice") == [1]

  // A file that goes cold later joins its folder, and not the tape that's mounted.
  add_file(edit fs, "run/late", 12, day(0))
  expect free_more(edit fs, 1).migrated == ["run/late"] and tapes_of(fs, "run/late") == [0]
}

test "a late file joins its folder's tape though another is mounted, however scarce tape is" {
  var fs = FileSystem.new(Config {
    ..small,
    tape_count: each(2, 6),
    spare_tapes: 0,
    tape_size: each(36..56),
  })

  for (path, size) in [("run/sea", 28), ("other/ice", 28), ("run/late", 8)] {
    add_file(edit fs, path, size, day(0))
    expect free_more(edit fs, 1).migrated == [path]
  }

  expect tapes_of(fs, "other/ice") == [1] and tapes_of(fs, "run/late") == [0]
}

test "files that are copied singly follow the first of their folder" {
  var fs = FileSystem.new(Config { ..small, tape_count: 2, spare_tapes: 0, tape_size: 36 })
  add_file(edit fs, "run/sea", 28, day(0))
  add_file(edit fs, "other/ice", 28, day(10))
  add_file(edit fs, "run/air", 8, day(20))
  expect make_room(edit fs, 200).migrated == ["run/sea", "other/ice", "run/air"]
  expect tapes_of(fs, "other/ice") == [1] and tapes_of(fs, "run/air") == [0]
}

test "companions don't take the tape that a chosen file needs" {
  var fs = sample(Config { ..small, tape_count: 1, tape_size: each(56..94) })
  report = free_more(edit fs, 48)
  expect report.migrated == ["run/sea", "other/ice"] and not report.companions.has("run/air")
}

test "companions leave room for a header that's larger than a segment" {
  // Each tape takes only one header, so the companion's would be at the cost of a chosen file's.
  var fs = FileSystem.new(Config {
    ..small,
    header_size: 16,
    segment_size: 4,
    tape_count: 3,
    spare_tapes: 0,
    tape_size: 31,
  })

  for at, path in ["run/a", "b", "c"] { add_file(edit fs, path, 20, day(at)) }
  add_file(edit fs, "run/about", 16, day(0))
  expect free_more(edit fs, 12) == Migration { migrated: ["run/a", "b", "c"] }
}

test "scarce tape goes to the chosen files in rank order" {
  var fs = sample(Config { ..small, tape_count: 1, tape_size: 56 })
  expect free_more(edit fs, 72)
    == Migration { migrated: ["run/sea", "other/ice"], unfinished: ["run/air"], shortfall: 24 }
}
