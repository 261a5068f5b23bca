// Migration when each segment gets two copies.
import hsm { Config, FileSystem, Migration, Staleness }
import ./helpers {
  add_file, damage_copy, day, fifty_files, make_room, migrate_all, names, pattern, places,
  read_whole, stale_places, stub, tapes_of, twofold, used_bytes,
}

test "a stub has two copies of each segment, which go stale together" {
  var fs = stub()
  expect places(fs, "f")
    == [(0, 0), (0, 1), (10, 0), (10, 1), (100, 0), (100, 1), (190, 0), (190, 1)]
  expect used_bytes(fs) == [280, 280, 0] and fs.activity().mounts == 3
  expect fs.info("f").disk_bytes == 10 and fs.activity().bytes_read == 2 * 270

  fs.write("f", 100, "x", day(0))
  expect stale_places(fs) == [(100, 0, :changed), (100, 1, :changed)]
  fs.remove("f")
  expect fs.stale_copies().size == 8
}

test "any number of copies but 1 or 2 is refused" {
  expect FileSystem.new(Config { ..twofold, copies: each(-1, 0, 3) }) fails :not_one_or_two_copies
}

test "two copies need two tapes besides the spares" {
  (tape_count, spare_tapes): (Size, Size?) = each((2, none), (0, none), (1, some(0)), (5, some(4)))
  expect FileSystem.new(Config { ..twofold, tape_count, spare_tapes }) fails :too_few_tapes
  expect used_bytes(stub(Config { ..twofold, tape_count: 2, spare_tapes: 0 })) == [280, 280]
}

test "no first copy is written where there's no room for a second" {
  // A third tape is no use without a fourth.
  tape_count = each(3, 4)
  var fs = fifty_files(Config { ..twofold, tape_count })
  expect migrate_all(edit fs)
    == Migration { migrated: names(0, 10), unfinished: names(10, 50), shortfall: 4100 }
  expect names(10, 50).all(path => fs.copies_of(path) == [])
  expect used_bytes(fs) == [1000, 1000] + List.filled(tape_count - 2, Size(0))
}

test "a thousand folders are written to two tapes with two mounts of each at most" {
  set_time_limit(120s)
  var fs = FileSystem.new(Config { ..twofold, disk_size: 1_000_000, tape_size: 300_000 })
  for round in 1..=2 {
    paths = List.filled_by(1000, n => "d{n}/{round}")
    for path in paths { add_file(edit fs, path, 100, day(0)) }
    before = fs.activity()
    expect make_room(edit fs, 1_000_000).migrated == paths
    expect used_bytes(fs) == [100_000 * round, 100_000 * round, 0]
    expect fs.activity().mounts - before.mounts <= 4
  }
}

test "a folder rejoins both its tapes, even to the last byte and behind a new folder in rank" {
  var fs = stub(Config { ..twofold, tape_count: 7 })
  add_file(edit fs, "other/a", 800, day(0))
  _ = migrate_all(edit fs)
  for (path, size) in [("new/a", 700), ("g", 620), ("h", 100), ("other/b", 200)] {
    add_file(edit fs, path, size, day(0))
  }

  expect migrate_all(edit fs).unfinished == []
  expect used_bytes(fs) == [1000, 1000, 1000, 1000, 700, 700, 0]
  expect tapes_of(fs, "g") == [0, 1] and tapes_of(fs, "other/b") == [2, 3]
}

test "without room for all, tape goes by rank, and not to the folder that rejoins" {
  var fs = FileSystem.new(twofold)
  add_file(edit fs, "a/f", 900, day(0))
  _ = migrate_all(edit fs)
  for path in ["b/f", "a/g"] { add_file(edit fs, path, 100, day(0)) }
  expect migrate_all(edit fs)
    == Migration { migrated: ["b/f"], unfinished: ["a/g"], shortfall: 120 }
  expect fs.copies_of("a/g") == []
}

test "a companion gets two copies, or none if the chosen files may need the room" {
  var fs = FileSystem.new(Config { ..twofold, tape_count: each(3, 4) })
  for (path, size) in [("a", 600), ("b", 500), ("c", 100)] { add_file(edit fs, path, size, day(0)) }
  expect make_room(edit fs, 9000) == Migration { migrated: ["a"], companions: ["c"] }
  expect places(fs, "c") == [(0, 0), (0, 1), (10, 0), (10, 1)] and fs.copies_of("b") == []
}

test "both copies are compared before the blocks go, and a bad one is written afresh" {
  var fs = stub()
  _ = read_whole(edit fs, "f")
  tapes: List<Size> = each([0], [1], [0, 1])
  for tape in tapes { damage_copy(edit fs, "f", 100, tape) }
  expect migrate_all(edit fs).migrated == ["f"] and fs.copies_of("f").size == 8
  expect stale_places(fs) == tapes.map(tape => (Size(100), tape, Staleness.damaged))
  expect read_whole(edit fs, "f") == pattern(280, 280)
}

test "a segment keeps its blocks if its bad copy can't be replaced" {
  var fs = stub(Config { ..twofold, tape_size: 300 })
  _ = read_whole(edit fs, "f")
  damage_copy(edit fs, "f", 100, each(0, 1))
  expect migrate_all(edit fs).unfinished == ["f"]
  expect fs.info("f").disk_bytes == 100 and fs.copies_of("f").size == 7
}

test "a copy whose room is taken by damage goes to another tape, but not to its twin's" {
  var fs = FileSystem.new(Config { ..twofold, tape_count: 4 })
  for position in 150..1000 { fs.damage_tape(0, position) }
  for (path, size) in [("a", 190), ("b", 100)] { add_file(edit fs, path, size, day(0)) }
  expect make_room(edit fs, 9800) == Migration { migrated: ["a"], companions: ["b"] }
  expect places(fs, "a") == [(0, 0), (0, 1), (10, 0), (10, 1), (100, 1), (100, 2)]
  expect tapes_of(fs, "b") == [1, 2] and fs.copies_of("b").size == 4
}
