import hsm { Config, Error, FileSystem }
import ./helpers { add_file, day, pattern, small, small_system }

test "any range of a file reads back, and a read stops at the end" {
  var fs = small_system()
  add_file(edit fs, "a", 22, day(0))
  for offset in 0..25 {
    for size in 0..25 {
      expect fs.read("a", offset, size, day(1))
        == pattern(22, 22)[min(offset, 22)..min(offset + size, 22)]
    }
  }

  expect fs.info("a") == hsm.FileInfo { size: 22, last_used: day(1), disk_bytes: 24 }
}

test "what was cut off doesn't come back when the file grows" {
  var fs = small_system()
  add_file(edit fs, "a", 22, day(0))
  fs.resize("a", 2, day(0))
  fs.resize("a", 6, day(0))
  fs.write("a", 21, [7], day(0))
  expect fs.read("a", 0, 99, day(0)) == pattern(22, 2) + List.filled(19, u8(0)) + [7]
  fs.remove("a")
  expect fs.free_bytes() == 200
}

test "a write that doesn't fit changes nothing, and says how much space it needs" {
  var fs = small_system()
  add_file(edit fs, "a", 190, day(0))
  expect fs.write("a", 180, pattern(0, 21), day(1)) fails Error {
    path: "a",
    reason: :disk_full(12),
  }

  expect fs.info("a").last_used == day(0) and fs.read("a", 0, 999, day(1)) == pattern(190, 190)
  fs.write("a", 180, pattern(0, 20), day(1))
  expect fs.free_bytes() == 0
}

test "a file's idle time runs from its latest use, even if an earlier one gave a later time" {
  var fs = small_system()
  add_file(edit fs, "a", 22, day(50))
  match each(0..3) {
    0 => _ = fs.read("a", 0, 1, day(7))
    1 => fs.write("a", 0, "x", day(7))
    else => fs.resize("a", 22, day(7))
  }

  // An empty write isn't a use.
  fs.write("a", 0, [], day(9))
  expect fs.info("a").last_used == day(7)
}

test "the largest offsets are safe" {
  var fs = small_system()
  add_file(edit fs, "a", 5, day(0))
  expect fs.read("a", 1 << 56, 1 << 56, day(0)) == []
  expect fs.write("a", 1 << 56, [1], day(0)) fails Error { reason: :disk_full(_), .. }
  expect fs.resize("a", 1 << 56, day(0)) fails Error { reason: :disk_full(_), .. }
  fs.write("a", 1 << 56, [], day(0))
  expect fs.info("a").size == 5
}

test "a config that can't work is refused" {
  expect FileSystem.new(Config { ..small, disk_size: 201 }) fails :not_whole_blocks
  expect FileSystem.new(Config { ..small, header_size: 5 }) fails :not_whole_blocks
  expect FileSystem.new(Config { ..small, segment_size: 2 }) fails :not_whole_blocks
  expect FileSystem.new(Config { ..small, disk_size: (4 << 32) + 4 }) fails :too_many_blocks
  expect FileSystem.new(Config { ..small, tape_size: 7 }) fails :tape_too_small
  expect FileSystem.new(Config { ..small, header_size: 104 }) fails :tape_too_small
  expect FileSystem.new(Config { ..small, header_size: 100 }).header_size() == 100
  expect FileSystem.new(Config { ..small, disk_size: 4 << 32 }).free_bytes() == 4 << 32
}
