// Repacking when each segment has two copies.
import hsm { Config, Error, FileSystem }
import ./helpers {
  add_file, blank_tapes, damage_copy, day, migrate_all, pattern, places, read_whole, stale_places,
  stub, tapes_of, twofold, used_bytes,
}

test "a repack replaces a damaged copy from its twin" {
  var fs = stub()
  damage_copy(edit fs, "f", 10, 0)
  fs.repack(0)
  expect used_bytes(fs) == [0, 280, 280] and fs.copies_of("f").size == 8
  damage_copy(edit fs, "f", 10, 1)
  expect read_whole(edit fs, "f") == pattern(280, 280)
}

test "a repack counts no room on the tape that holds the twins" {
  var fs = stub(Config { ..twofold, tape_count: 2, spare_tapes: 0 })
  was = copy fs
  expect fs.repack(each(0, 1)) fails Error { path: "f", reason: :tapes_full }
  expect fs.tapes() == was.tapes() and fs.activity() == was.activity()
}

test "a repack reads the twins if their tape is mounted, and doesn't replace one that's damaged" {
  var fs = stub()
  is_damaged = each(false, true)
  if is_damaged { damage_copy(edit fs, "f", 100, 0) }
  before = fs.activity()
  fs.repack(1)
  expect fs.activity().mounts - before.mounts == if is_damaged { 2 } else { 1 }
  expect used_bytes(fs) == [280, 0, 280]
  expect stale_places(fs) == if is_damaged { [(100, 0, :damaged)] } else { [] }
  expect places(fs, "f").has((100, 0)) == not is_damaged
  expect read_whole(edit fs, "f") == pattern(280, 280)
}

test "a segment with no sound copy stops a repack of either tape" {
  var fs = stub()
  for tape in 0..2 { damage_copy(edit fs, "f", 100, tape) }
  tape = each(0, 1)
  expect fs.repack(tape) fails error and error == Error { path: "f", reason: :damaged(tape) }
  expect used_bytes(fs) == [280, 280, 0] and fs.stale_copies() == []
}

// Tape 2 has x/a, whose twin is on tape 0, and y/b, whose twin is on tape 1.
fn twins_on_two_tapes(config: Config) -> FileSystem {
  var fs = FileSystem.new(config)
  add_file(edit fs, "x/a", 100, day(0))
  add_file(edit fs, "x/filler", 750, day(0))
  _ = migrate_all(edit fs)
  fs.remove("x/filler")
  fs.repack(1)
  add_file(edit fs, "y/b", 200, day(0))
  _ = migrate_all(edit fs)
  expect tapes_of(fs, "x/a") == [0, 2] and tapes_of(fs, "y/b") == [1, 2]
  fs
}

test "copies whose twins are on several tapes all go to the spare" {
  var fs = twins_on_two_tapes(Config { ..twofold, tape_count: 4 })
  fs.repack(2)
  expect used_bytes(fs) == [850, 200, 0, 300] and blank_tapes(fs) == 1
}

test "with no spare they're split, or none is moved if some only have room beside their twins" {
  var fs = twins_on_two_tapes(Config { ..twofold, spare_tapes: 0 })
  if each(true, false) {
    fs.resize("y/b", 100, day(0))
    fs.repack(2)
    expect tapes_of(fs, "x/a") == [0, 1] and tapes_of(fs, "y/b") == [0, 1]
  } else {
    expect fs.repack(2) fails Error { reason: :tapes_full, .. }
    expect used_bytes(fs) == [850, 200, 300]
  }
}
