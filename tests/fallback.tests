// Which of a segment's two copies is read, and what happens when it's damaged.
import hsm { Config, Error, FileSystem, Request }
import ./helpers {
  add_file, damage_copy, day, migrate_all, pattern, read_whole, stale_places, stub, twofold,
  used_bytes,
}

// The stub, with this one of its tapes mounted.
fn stub_with_mounted(tape: Size) -> FileSystem {
  var fs = stub()
  if tape == 1 {
    add_file(edit fs, "g", 20, day(0))
    _ = migrate_all(edit fs)
    damage_copy(edit fs, "g", 10, 0)
    _ = read_whole(edit fs, "g")
  }

  expect fs.tapes()[tape].is_mounted
  fs
}

test "one copy is read, from the tape that's mounted" {
  tape = each(0, 1)
  var fs = stub_with_mounted(tape)
  damage_copy(edit fs, "f", 100, 1 - tape)
  was = copy fs
  match each(0..3) {
    0 => { _ = fs.read("f", 100, 1, day(0)) }
    1 => fs.write("f", 100, "x", day(0))
    else => fs.resize("f", 101, day(0))
  }

  expect fs.activity().mounts == was.activity().mounts
  expect fs.activity().bytes_read == was.activity().bytes_read + 90
  expect fs.stale_copies().all(entry => entry.label.path == "g" or entry.staleness != :damaged)
}

test "a read gets past damage on both tapes, and the next migration makes it good" {
  var fs = stub()
  damage_copy(edit fs, "f", 10, 0)
  damage_copy(edit fs, "f", 100, 1)
  before = fs.activity()
  expect read_whole(edit fs, "f") == pattern(280, 280)
  expect fs.activity().mounts - before.mounts == 1
  expect fs.activity().bytes_written == before.bytes_written
  expect stale_places(fs) == [(10, 0, :damaged)]

  expect migrate_all(edit fs).migrated == ["f"] and fs.copies_of("f").size == 8
  expect stale_places(fs) == [(10, 0, :damaged), (100, 1, :damaged)]
  expect used_bytes(fs) == [370, 370, 0]
}

test "a write or a resize turns to the other copy" {
  var fs = stub()
  damage_copy(edit fs, "f", 100, 0)
  if each(true, false) {
    fs.write("f", 100, "x", day(0))
    expect read_whole(edit fs, "f") == pattern(280, 100) + ['x'] + pattern(280, 280)[101..]
  } else {
    fs.resize("f", 150, day(0))
    expect read_whole(edit fs, "f") == pattern(280, 150)
  }

  expect stale_places(fs).filter(place => place.0 == 100)
    == [(100, 0, :damaged), (100, 1, :changed)]
}

test "requests that share a damaged copy all get the other, even if the disk is full" {
  var fs = stub()
  add_file(edit fs, "filler", fs.free_bytes(), day(0))
  damage_copy(edit fs, "f", 10, 0)
  before = fs.activity()
  offsets: List<Size> = [50, 150, 10, 51]
  expect fs.read_many(offsets.map(offset => Request { path: "f", offset, size: 2 }), day(0))
    == offsets.map(offset => copy pattern(280, 280)[offset..][..2])
  expect fs.activity().bytes_read - before.bytes_read == 3 * 90
}

test "if both copies are damaged, both stay current" {
  var fs = stub(Config { ..twofold, drive_count: each(1, 2) })
  for tape in 0..2 { damage_copy(edit fs, "f", 100, tape) }
  expect fs.read("f", 100, 1, day(0)) fails Error { path: "f", reason: :damaged(1) }
  expect fs.write("f", 100, "x", day(0)) fails Error { path: "f", reason: :damaged(_) }
  expect fs.resize("f", 101, day(0)) fails Error { path: "f", reason: :damaged(_) }
  expect fs.copies_of("f").size == 8 and fs.stale_copies() == []
}

test "damage that a failed read found goes stale when a later one finds the other copy sound" {
  var fs = stub()
  for (offset, tape) in [(10, 0), (10, 1), (100, 0)] { damage_copy(edit fs, "f", offset, tape) }
  expect read_whole(edit fs, "f") fails Error { reason: :damaged(1), .. }
  expect fs.stale_copies() == []
  expect fs.read("f", 100, 90, day(0)) == pattern(280, 280)[100..190]
  expect stale_places(fs) == [(100, 0, :damaged)]
}
