import hsm { Config, Error, FileSystem }
import ./helpers {
  add_file, archive, day, make_room, pattern, read_whole, small, small_system, tapes_of,
}

test "repacking moves what's current to another tape, and leaves this one blank" {
  var fs = archive()
  fs.resize("a", 28, day(0))
  before = fs.activity()
  fs.repack(0)
  expect fs.tapes()[0].used_bytes == 0 and fs.stale_copies() == [] and tapes_of(fs, "a") == [2]
  expect fs.activity().mounts - before.mounts == 2 and fs.info("a").disk_bytes == 4
  expect read_whole(edit fs, "a") == pattern(60, 28)
}

test "repacked copies keep their order, which isn't that of the files or of their offsets" {
  var fs = small_system()
  for path in ["run/c", "run/a", "run/b"] { add_file(edit fs, path, 20, day(0)) }
  _ = make_room(edit fs, 200)
  fs.write("run/a", 4, "x", day(0))
  _ = make_room(edit fs, 200)
  before = fs.activity()
  fs.repack(0)
  expect ["a", "b", "c"].map(name => fs.copies_of("run/{name}").map(entry => entry.position))
    == [[0, 52, 4], [12, 16, 24], [32, 36, 44]]

  // The one rewind takes tape 0 back from its end.
  expect fs.activity().rewinds - before.rewinds == 1
}

test "a damaged position is still damaged after its tape has been erased" {
  var fs = FileSystem.new(Config { ..small, tape_count: 1 })
  fs.damage_tape(0, 5)
  for _ in 0..3 {
    add_file(edit fs, "a", 12, day(0))
    _ = make_room(edit fs, 200)
    expect fs.stale_copies().map(entry => (entry.position, entry.staleness)) == [(4, :damaged)]
    expect read_whole(edit fs, "a") == pattern(12, 12)
    fs.remove("a")
    fs.repack(0)
  }
}

test "a tape that's all stale is erased with no mount, and used again" {
  var fs = archive(Config { ..small, tape_count: 3, spare_tapes: 0 })
  fs.write("a", 0, pattern(1, 60), day(0))
  before = fs.activity()
  fs.repack(0)
  expect fs.activity() == before
  expect make_room(edit fs, 200).migrated == ["a"] and tapes_of(fs, "a") == [0]
}

test "a tape isn't erased while it has a copy that can't be moved" {
  // The other two tapes have 20, 60 or 62 bytes left, and a segment can't be split between them.
  var fs = archive(Config { ..small, tape_count: 3, spare_tapes: 0, tape_size: each(70, 90, 91) })
  expect fs.repack(0) fails Error { path: "a", reason: :tapes_full }
  expect fs.tapes()[0].used_bytes == 60 and read_whole(edit fs, "a") == pattern(60, 60)
}

test "a repack can use the last byte of room, and with one byte less it moves nothing" {
  tape_size = each(39, 40)
  var fs = FileSystem.new(Config { ..small, tape_count: 2, spare_tapes: 0, tape_size })
  for (path, size) in [("a", 28), ("b", 20)] {
    add_file(edit fs, path, size, day(0))
    _ = make_room(edit fs, 200)
  }

  fs.resize("a", 20, day(0))
  before = fs.tapes()
  if tape_size == 40 {
    fs.repack(0)
    expect fs.tapes().map(usage => usage.used_bytes) == [0, 40]
  } else {
    expect fs.repack(0) fails Error { path: "a", reason: :tapes_full }
    expect fs.tapes() == before
  }
}

test "repacked copies stay on one tape if any has room for them all" {
  var fs = archive()
  fs.repack(1)
  expect tapes_of(fs, "b") == [3]
}

test "a damaged copy stops a repack, unless the disk still has its bytes" {
  var fs = archive()
  _ = fs.read("a", 20, 1, day(0))
  fs.damage_tape(0, 20)
  fs.damage_tape(1, 20)
  expect fs.repack(1) fails Error { path: "b", reason: :damaged(1) }
  expect fs.tapes()[1].used_bytes == 60 and fs.stale_copies() == []

  fs.repack(0)
  _ = make_room(edit fs, 200)
  expect read_whole(edit fs, "a") == pattern(60, 60)
}

test "tapes with more room between them than an Int can count are written and repacked" {
  var fs = archive(Config { ..small, tape_count: 200, tape_size: 1 << 56 })
  fs.repack(0)
  expect tapes_of(fs, "a") == [1] and read_whole(edit fs, "a") == pattern(60, 60)
}
