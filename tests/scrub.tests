import hsm { Config, Error, FileSystem, Scrub }
import ./helpers {
  add_file, add_stubs, damage_copy, day, fifty_files, migrate_all, pattern, places, read_whole,
  stale_places, stub, tapes_of, twofold, used_bytes,
}

test "a scrub with nothing to mend makes one pass over its tape, and writes nothing" {
  var fs = stub()
  damage_copy(edit fs, "f", 10, 0)
  before = fs.activity()
  expect fs.scrub(1) == Scrub {} and fs.scrub(2) == Scrub {}
  expect fs.activity()
    == hsm.Activity { ..before, mounts: before.mounts + 1, bytes_read: before.bytes_read + 280 }
}

test "a scrub replaces a damaged copy, so that its twin can be lost too" {
  var fs = stub()
  damage_copy(edit fs, "f", 10, 0)
  was = copy fs
  expect fs.scrub(0) == Scrub { mended: ["f"] }
  expect used_bytes(fs) == [370, 280, 0] and fs.tapes()[0].stale_bytes == 90
  expect fs.free_bytes() == was.free_bytes() and fs.info("f") == was.info("f")
  damage_copy(edit fs, "f", 10, 1)
  expect read_whole(edit fs, "f") == pattern(280, 280)
}

test "a lost segment keeps its copies, and the rest of its file is mended" {
  var fs = stub()
  for (offset, tape) in [(100, 0), (100, 1), (190, 0)] { damage_copy(edit fs, "f", offset, tape) }
  expect fs.scrub(0) == Scrub { lost: ["f"] }
  expect places(fs, "f") == places(stub(), "f") and stale_places(fs) == [(190, 0, :damaged)]
  expect fs.read("f", 100, 1, day(0)) fails Error { reason: :damaged(_), .. }
  expect fs.repack(0) fails Error { reason: :damaged(0), .. }
  expect fs.read("f", 0, 100, day(0)) == pattern(280, 100)
  expect fs.read("f", 190, 90, day(0)) == pattern(280, 280)[190..]
}

test "with one copy, only what's on the disk can be mended" {
  var fs = stub(Config { ..twofold, copies: 1 })
  damage_copy(edit fs, "f", 0, 0)
  expect fs.scrub(0) == Scrub { mended: ["f"] }
  damage_copy(edit fs, "f", 100, 0)
  expect fs.scrub(0) == Scrub { lost: ["f"] }
  expect used_bytes(fs) == [290, 0, 0] and stale_places(fs) == [(0, 0, :damaged)]
}

test "a scrub leaves the spare blank, and mends once a repack has made room" {
  var fs = fifty_files(twofold)
  _ = migrate_all(edit fs)
  damage_copy(edit fs, "f3", 10, 0)
  expect fs.scrub(0) == Scrub { unmended: ["f3"] } and used_bytes(fs) == [1000, 1000, 0]
  expect fs.files_at_risk() == ["f3"]
  fs.repack(0)
  expect used_bytes(fs) == [0, 1000, 910] and fs.files_at_risk() == ["f3"]
  expect fs.scrub(1) == Scrub { mended: ["f3"] } and used_bytes(fs) == [0, 1000, 1000]
  expect fs.files_at_risk() == []
}

test "each file is reported once, in order of path" {
  var fs = FileSystem.new(Config { ..twofold, tape_size: 1260 })
  paths: List<Text> = ["z/a", "b", "y/a", "a", "x/a", "c"]
  for path in paths { add_file(edit fs, path, 190, day(0)) }
  _ = migrate_all(edit fs)

  // Tape 0 has room for the six headers, but then for no segment.
  for path in paths { damage_copy(edit fs, path, 0, 0) }
  for path in ["z/a", "b", "y/a", "a"] { damage_copy(edit fs, path, 10, 0) }
  for path in ["z/a", "b"] {
    for tape in 0..2 { damage_copy(edit fs, path, 100, tape) }
  }

  expect fs.scrub(0) == Scrub { lost: ["b", "z/a"], unmended: ["a", "y/a"], mended: ["c", "x/a"] }
  expect fs.files_at_risk() == ["a", "b", "y/a", "z/a"]
}

test "a new copy rejoins its folder, and not the first tape that has room" {
  var fs = FileSystem.new(Config { ..twofold, tape_count: 5 })
  for (path, size) in [("x/a", 900), ("y/b", 190)] {
    add_file(edit fs, path, size, day(0))
    _ = migrate_all(edit fs)
  }

  // This finds the damage, and leaves the segment on the disk with only its copy on tape 3.
  damage_copy(edit fs, "y/b", 10, 2)
  _ = read_whole(edit fs, "y/b")
  expect fs.scrub(3) == Scrub { mended: ["y/b"] } and tapes_of(fs, "y/b") == [2, 3]
}

test "new copies that meet damage go on to the next tape, and none is mounted three times" {
  var fs = stub(Config { ..twofold, tape_count: 5 })
  for offset in [10, 100, 190] { damage_copy(edit fs, "f", offset, 0) }
  for position in 400..1000 { fs.damage_tape(0, position) }
  for position in 100..1000 { fs.damage_tape(2, position) }
  before = fs.activity()
  expect fs.scrub(0) == Scrub { mended: ["f"] } and fs.activity().mounts - before.mounts == 4
  expect places(fs, "f")[2..] == [(10, 0), (10, 1), (100, 1), (100, 2), (190, 1), (190, 3)]
}

// Tape 2 is full, with a copy of every file. The twins of folders a, c and e are on tape 1, and
// those of b, d and f are on tape 0.
fn alternating_twins() -> FileSystem {
  var fs = FileSystem.new(Config { ..twofold, spare_tapes: 0 })
  for path in ["a/f", "c/f", "e/f"] { add_stubs(edit fs, [path]) }
  fs.repack(0)
  for path in ["b/f", "d/f", "f/f"] { add_stubs(edit fs, [path]) }
  add_stubs(edit fs, ["a/g", "b/g", "c/g", "d/g"])
  expect used_bytes(fs) == [500, 500, 1000]
  expect tapes_of(fs, "a/g") == [1, 2] and tapes_of(fs, "b/g") == [0, 2]
  fs
}

test "the twins of damaged copies are read tape by tape" {
  var fs = alternating_twins()
  paths: List<Text> = ["a/f", "a/g", "b/f", "b/g", "c/g", "d/g"]
  for path in paths { damage_copy(edit fs, path, 10, 2) }
  before = fs.activity()
  expect fs.scrub(2) == Scrub { mended: paths } and used_bytes(fs) == [770, 770, 1000]
  expect fs.activity().mounts - before.mounts == 4
}

test "a tape that was read for a twin gets all of its new copies in one visit" {
  var fs = alternating_twins()
  fs.rename("b/f", "a/h")
  paths: List<Text> = ["a/f", "a/h", "c/f"]
  for path in paths { damage_copy(edit fs, path, 10, 2) }
  before = fs.activity()
  expect fs.scrub(2) == Scrub { mended: paths } and used_bytes(fs) == [680, 590, 1000]
  expect fs.activity().mounts - before.mounts == 4
}

test "a segment on the disk gets both copies again if its only one is damaged" {
  var fs = stub()
  damage_copy(edit fs, "f", 10, 0)
  _ = read_whole(edit fs, "f")
  damage_copy(edit fs, "f", 10, 1)
  expect fs.scrub(1) == Scrub { mended: ["f"] } and used_bytes(fs) == [370, 370, 0]
}

test "a segment that lacks a copy is only at risk while it's off the disk" {
  var fs = stub()
  is_full = each(false, true)
  if is_full { add_file(edit fs, "filler", fs.free_bytes(), day(100)) }
  damage_copy(edit fs, "f", 10, 0)
  expect fs.files_at_risk() == []
  _ = read_whole(edit fs, "f")
  expect fs.copies_of("f").size == 7 and fs.files_at_risk() == if is_full { ["f"] } else { [] }
}
