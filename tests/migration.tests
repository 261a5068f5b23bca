import hsm { Config, Error, FileSystem, Migration, Policy }
import ./helpers { add_file, archive, day, make_room, pattern, read_whole, small, small_system }

// These rank as old, big, mid. They leave 72 bytes free, and would free 16, 56 and 20 more.
fn sample(config: Config = small) -> FileSystem {
  var fs = FileSystem.new(config)
  add_file(edit fs, "m/mid", 24, day(60))
  add_file(edit fs, "b/big", 60, day(70))
  add_file(edit fs, "o/old", 20, day(0))
  add_file(edit fs, "w/warm", 20, day(70) + 1us)
  add_file(edit fs, "t/tiny", 4, day(0))
  fs
}

test "files go in rank order, and only until the target is met" {
  (target, migrated) = each(
    (72, List<Text>()),
    (73, ["o/old"]),
    (88, ["o/old"]),
    (89, ["o/old", "b/big"]),
    (164, ["o/old", "b/big", "m/mid"]),
  )

  var fs = sample()
  expect make_room(edit fs, target) == Migration { migrated }
  expect (fs.activity().mounts == 0) == migrated.is_empty()
}

test "a warm file stays, and the report says how far short that leaves the disk" {
  var fs = sample()
  expect make_room(edit fs, 200)
    == Migration { migrated: ["o/old", "b/big", "m/mid"], shortfall: 36 }
  expect fs.info("w/warm").disk_bytes == 20
  expect fs.info("b/big").disk_bytes == 4 and fs.info("b/big").size == 60
  expect read_whole(edit fs, "b/big") == pattern(60, 60)
}

test "a file that was last used in the future isn't cold" {
  var fs = small_system()
  add_file(edit fs, "a", 20, day(1_000_000))
  expect fs.migrate(Policy { free_target: 200, min_idle: 0s }, day(5)).migrated == []
}

test "a recalled file is released again without being copied again" {
  var fs = sample()
  _ = make_room(edit fs, 73)
  _ = read_whole(edit fs, "o/old")
  expect make_room(edit fs, 73).migrated == ["o/old"] and fs.activity().bytes_written == 20
}

test "copies are checked in one pass along each tape, beginning with the one that's mounted" {
  var fs = archive()
  mounted = each("a", "b", "c")
  for path in ["a", "b", "c"] { _ = fs.read(path, 0, 52, day(0)) }
  _ = fs.read(mounted, 52, 8, day(0))
  before = fs.activity()
  expect make_room(edit fs, 200).migrated == ["a", "b", "c"]
  expect fs.activity().mounts - before.mounts == 2 and fs.activity().rewinds - before.rewinds == 1
}

test "a copy that decayed while its file was on disk is replaced before the blocks go" {
  var fs = sample()
  _ = make_room(edit fs, 73)
  _ = read_whole(edit fs, "o/old")
  fs.damage_tape(0, each(4..20))
  expect make_room(edit fs, 73).migrated == ["o/old"] and fs.activity().bytes_written == 28
  expect read_whole(edit fs, "o/old") == pattern(20, 20)
}

test "nothing is released to tapes that can't hold a byte" {
  tape_count = each(0, 2)
  var fs = sample(Config { ..small, tape_count, spare_tapes: 0 })
  for tape in 0..tape_count {
    for position in 0..100 { fs.damage_tape(tape, position) }
  }

  expect make_room(edit fs, 80)
    == Migration { unfinished: ["o/old", "b/big", "m/mid"], shortfall: 8 }
  expect read_whole(edit fs, "o/old") == pattern(20, 20)
}

test "when the tapes run out, the segments that fitted are released" {
  var fs = sample(Config { ..small, tape_count: 1, tape_size: 40 })
  expect make_room(edit fs, 110)
    == Migration { migrated: ["o/old"], unfinished: ["b/big", "m/mid"], shortfall: 6 }
  expect read_whole(edit fs, "b/big") == pattern(60, 60)
}

test "a file's copying stops at the first segment that has no room" {
  var fs = FileSystem.new(Config { ..small, tape_count: 1, tape_size: 16 })
  add_file(edit fs, "a", 21, day(0))
  expect make_room(edit fs, 200).unfinished == ["a"]
  expect fs.copies_of("a").map(entry => entry.label.offset) == [0, 4]
}

test "a write to a stub recalls only the segments that it covers in part" {
  var fs = sample()
  _ = make_room(edit fs, 89)
  before = fs.activity()
  fs.write("b/big", 10, pattern(0, 26), day(100))
  expect fs.activity().bytes_read - before.bytes_read == 8
  expect read_whole(edit fs, "b/big") == pattern(60, 10) + pattern(0, 26) + pattern(60, 60)[36..]
}

test "a damaged segment is an error, and the rest of its file still works" {
  var fs = sample()
  _ = make_room(edit fs, 73)
  fs.damage_tape(0, 5)
  expect fs.read("o/old", 11, 1, day(0)) fails Error { path: "o/old", reason: :damaged(0) }
  expect fs.write("o/old", 0, "abcde", day(0)) fails Error { reason: :damaged(0), .. }
  expect fs.resize("o/old", 5, day(0)) fails Error { reason: :damaged(0), .. }
  expect fs.read("o/old", 12, 8, day(0)) == pattern(20, 20)[12..]
  fs.write("o/old", 4, pattern(20, 20)[4..12], day(0))
  expect read_whole(edit fs, "o/old") == pattern(20, 20)
}

// This runs out of time if each file's turn goes through its whole folder.
test "a large folder is soon found not to fit on full tapes" {
  count = 20_000
  var fs = FileSystem.new(Config { ..small, disk_size: 8 * count, tape_count: 1, tape_size: 8 })
  for n in 0..count { add_file(edit fs, "run/{n}", 8, day(0)) }
  expect make_room(edit fs, 4).migrated == ["run/0"]
  report = make_room(edit fs, 8)
  expect report.unfinished.size == count - 1 and report.shortfall == 4
}

test "the last of the tape isn't spent on the headers of files that can't follow them" {
  var fs = FileSystem.new(Config {
    ..small,
    segment_size: 16,
    tape_count: 2,
    spare_tapes: 0,
    tape_size: 32,
  })

  for n in 0..8 { add_file(edit fs, "big/{n}", 20, day(0)) }
  add_file(edit fs, "small", 8, day(0))

  // Each tape takes one big file, and then has 12 bytes left.
  expect make_room(edit fs, 200).migrated == ["big/0", "big/1", "small"]
  expect fs.activity().bytes_written == 20 + 20 + 8
}
